// What a supervisor needs at a glance, and the requests that are waiting for them.
import ../../share/allowance { BreakKind }
import ../../src/board { Board, BoardBreak, BoardLane }
import ./break_dialog
import ./picking { held_by }

pub view SupervisorPanel(board: Board) {
  live staffed = board.lanes.filter(lane => lane.collector is not none)
  live claimed = @staffed.sum(lane => claimed_in(board, lane))
  live without_any = @staffed.filter(lane => claimed_in(board, lane) == 0)

  <dl class="stats">
    if board.stage is :under_way { <AwayNow board={board}/> }
    <div>
      <dt>"Lanes staffed"</dt>
      <dd>"{@staffed.size} of {board.lanes.size}"</dd>
      <dd>"{board.rounds.size.with_noun("relief", "reliefs")} signed up"</dd>
    </div>
    <div>
      <dt>"Breaks claimed"</dt>
      <dd>"{@claimed} of {@staffed.size * BreakKind.all.size}"</dd>
      if not @without_any.is_empty() {
        <dd class="warning">"None yet in {lane_list(@without_any.map(lane => lane.number))}"</dd>
      }
    </div>
    <div>
      <dt>"Relief walking"</dt>
      <dd>"{board.rounds.sum(round => round.walking)} min"</dd>
      <dd>"For {board.breaks.size.with_noun("break", "breaks")}"</dd>
    </div>
  </dl>
  for shown in board.breaks if shown.is_handover_asked key shown.booking.id {
    <Request board={board} shown={shown}/>
  }
}

fn claimed_in(board: Board, lane: BoardLane) -> Int {
  collector = lane.collector else return 0
  BreakKind.all.count(kind => held_by(board, collector.id, kind) is not none)
}

fn lane_list(numbers: [Int]) -> Text {
  noun = if numbers.size == 1 { "lane" } else { "lanes" }
  "{noun} {numbers.map(number => "{number}").join(", ")}"
}

view AwayNow(board: Board) {
  live away = board.breaks.filter(shown => shown.booking.span.has(board.now))
  live cap = board.caps.filter(cap => cap.span.has(board.now)).min_by(cap => cap.limit)

  <div>
    <dt>"Away now"</dt>
    <dd>
      "{@away.size}"
      if @cap is some(cap) { " of {cap.limit} allowed" }
    </dd>
    <dd>
      if @away.is_empty() {
        "Everyone is in their booth"
      } else {
        "From {lane_list(@away.map(shown => Int(shown.booking.lane)).sorted())}"
      }
    </dd>
  </div>
}

view Request(board: Board, shown: BoardBreak) {
  live what = "{shown.collector}'s {board.timeline.clock(shown.booking.span.from)} break"

  <div class="callout request">
    <p>"{shown.relief} asks to hand over {@what} in lane {shown.booking.lane}."</p>
    <button
      class="small"
      aria-label="Find cover for {@what}"
      on.click={break_dialog.open(board, shown.booking.id)}
    >
      "Find cover"
    </button>
  </div>
}
