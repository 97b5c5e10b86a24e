// The collectors who are short of breaks, for the supervisor.
import ../../share/allowance { BreakKind }
import ../../share/spacing { longest_fair_stretch, longest_stretch }
import ../../src/board { Board, BoardLane }
import ./fill_dialog { FillButton }
import ./picking { held_by }

data Shortage { key lane: Int, name: Text, unclaimed: List<BreakKind>, stretch: Int }

pub view ShortList(board: Board) {
  live short =
    board.lanes.filter_map(lane => shortage_in(board, lane)).sorted_by(it => (-it.stretch, it.lane))

  <section class="card panel short" aria-label="Short of breaks">
    <div class="row">
      <h2>"Short of breaks"</h2>
      <p class="muted" class.wide-only={not @short.is_empty()}>
        if @short.is_empty() {
          "Nobody is short."
        } else {
          "{@short.size.with_noun("collector", "collectors")}, by their longest stretch without one"
        }
      </p>
      <FillButton board={board}/>
    </div>
    if not @short.is_empty() {
      <ol tabindex="0" aria-label="Longest stretch first">
        for it in @short {
          <li>
            <span class="facts">
              <b>"Lane {it.lane}, {it.name}"</b> <small>{unclaimed_text(it.unclaimed)}</small>
            </span>
            <span class="stretch" class.danger={it.stretch > longest_fair_stretch}>
              {hours_text(it.stretch)}
            </span>
          </li>
        }
      </ol>
    }
  </section>
}

fn shortage_in(board: Board, lane: BoardLane) -> Shortage? {
  collector = try lane.collector
  unclaimed = BreakKind.all.filter(kind => held_by(board, collector.id, kind) is none)
  spans = BreakKind.all.filter_map(kind => held_by(board, collector.id, kind)?.booking.span)
  stretch = longest_stretch(spans, board.timeline.length)
  if unclaimed.is_empty() and stretch <= longest_fair_stretch { return none }
  Shortage { lane: lane.number, name: collector.name, unclaimed, stretch }
}

fn unclaimed_text(kinds: [BreakKind]) -> Text {
  if kinds.is_empty() { return "None unclaimed" }
  if kinds.size == BreakKind.all.size { return "All three unclaimed" }
  "{kinds.map(kind => kind.title).join(" and ")} unclaimed"
}

fn hours_text(minutes: Int) -> Text {
  if minutes % 60 == 0 { "{minutes / 60} h" } else { "{minutes / 60} h {minutes % 60} min" }
}
