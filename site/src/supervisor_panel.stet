// What a supervisor needs at a glance, and the requests that are waiting for them.
import ../../share/allowance { BreakKind }
import ../../src/board { Board, BoardBreak, BoardLane }
import ./break_dialog
import ./late_mark { late_mark }
import ./picking { held_by }
import ./short_list { ShortList }

pub view SupervisorPanel(board: Board) {
  live staffed = board.lanes.filter(lane => lane.collector is not none)
  live claimed = @staffed.sum(lane => claimed_in(board, lane))
  live without_any = @staffed.filter(lane => claimed_in(board, lane) == 0)
  live late = board.breaks.filter(shown => shown.may_be_late)

  <dl class="stats">
    if board.stage is :under_way { <AwayNow board={board}/> }
    <div>
      <dt>"Lanes staffed"</dt>
      <dd>"{@staffed.size} of {board.lanes.size}"</dd>
      <dd>"{board.rounds.size.with_noun("relief", "reliefs")} signed up"</dd>
    </div>
    <div>
      <dt>"Breaks claimed"</dt>
      <dd>"{@claimed} of {@staffed.size * BreakKind.all.size}"</dd>
      if not @without_any.is_empty() {
        <dd class="warning">"None yet in {lane_list(@without_any.map(lane => lane.number))}"</dd>
      }
    </div>
    <div>
      <dt>"Relief walking"</dt>
      <dd>"{board.rounds.sum(round => round.walking)} min"</dd>
      <dd>"For {board.breaks.size.with_noun("break", "breaks")}"</dd>
    </div>
  </dl>
  if not @late.is_empty() { <LateList board={board} late={@late}/> }
  for shown in board.breaks if shown.is_handover_asked key shown.booking.id {
    <Request board={board} shown={shown}/>
  }
  <ShortList board={board}/>
}

fn claimed_in(board: Board, lane: BoardLane) -> Int {
  collector = lane.collector else return 0
  BreakKind.all.count(kind => held_by(board, collector.id, kind) is not none)
}

fn lane_list(numbers: [Int]) -> Text {
  noun = if numbers.size == 1 { "lane" } else { "lanes" }
  "{noun} {numbers.map(number => "{number}").join(", ")}"
}

view AwayNow(board: Board) {
  live away = board.breaks.filter(shown => shown.booking.span.has(board.now))
  live cap = board.caps.filter(cap => cap.span.has(board.now)).min_by(cap => cap.limit)

  <div>
    <dt>"Away now"</dt>
    <dd>
      "{@away.size}"
      if @cap is some(cap) { " of {cap.limit} allowed" }
    </dd>
    <dd>
      if @away.is_empty() {
        "Everyone is in their booth"
      } else {
        "From {lane_list(@away.map(shown => Int(shown.booking.lane)).sorted())}"
      }
    </dd>
  </div>
}

view LateList(board: Board, late: [BoardBreak]) {
  <section class="card panel late" aria-label={late_mark}>
    <h2 class="danger">{late_mark}</h2>
    <ul class="list">
      for shown in late key shown.booking.id {
        <li>
          <div>
            "{name_of(board, shown)} in lane {shown.booking.lane}, covered by {shown.relief}"
          </div>
          <FindCover board={board} shown={shown}/>
        </li>
      }
    </ul>
  </section>
}

view Request(board: Board, shown: BoardBreak) {
  <div class="callout request">
    <p>"{shown.relief} asks to hand over {name_of(board, shown)} in lane {shown.booking.lane}."</p>
    <FindCover board={board} shown={shown}/>
  </div>
}

view FindCover(board: Board, shown: BoardBreak) {
  <button
    class="small"
    aria-label="Find cover for {name_of(board, shown)}"
    on.click={break_dialog.open(board, shown.booking.id)}
  >
    "Find cover"
  </button>
}

fn name_of(board: Board, shown: BoardBreak) -> Text {
  "{shown.collector}'s {board.timeline.clock(shown.booking.span.from)} break"
}
