// What a collector does on a sheet.
import calls
import icons { Icon }
import widgets/dialog
import ../../share/allowance { BreakKind }
import ../../src/board { Board, BoardBreak }
import ../../src/breaks
import ./claim_bar { ClaimBar }
import ./grid_rounds { color_of }
import ./lane_choice { LaneButtons, LaneMenu }
import ./late_mark { LateBadge }
import ./picking { held_by, picker }

pub view CollectorPanel(board: Board, collector: Str, picker: picker) {
  <section class="card panel" aria-label="Breaks">
    if picker.lane is some(lane) {
      <div class="tickets">
        <LaneMenu board={board} collector={collector} lane={lane}/>
        for kind in BreakKind.all key kind {
          <Ticket board={board} kind={kind} held={held_by(board, collector, kind)} picker={picker}/>
        }
      </div>
      if picker.id is some(id) {
        <ClaimBar key={id} board={board} id={id} picker={picker}/>
      }
    } else {
      <h2>"Pick a lane for this shift"</h2>
      <LaneButtons board={board} collector={collector}/>
    }
    if picker.news is some(news) {
      <p class="alert warning" role="alert">"{news} Pick a break to go on."</p>
    }
  </section>
}

view Ticket(board: Board, kind: BreakKind, held: BoardBreak?, picker: picker) {
  live is_picking = picker.kind == kind

  <div class="ticket" class.picking={@is_picking}>
    <Icon name={if kind is :meal { icons.sandwich } else { icons.coffee }}/>
    <div class="facts">
      if held is some(shown) {
        <b>"{kind.title}, {board.timeline.times(shown.booking.span)}"</b>
        <small class="relief relief-{color_of(board, shown.booking.relief)}">
          "Covered by {shown.relief}"
        </small>
        <LateBadge shown={shown}/>
      } else {
        <b>"{kind.title}, {kind.minutes} min"</b>
        <small>"Not claimed"</small>
      }
    </div>
    if held is some(shown) {
      <HeldButtons board={board} shown={shown} picker={picker}/>
    } else if not @is_picking {
      <button
        class="small"
        aria-label="Pick a time for {kind.title}"
        on.click={picker.ask_for(kind)}
      >
        "Pick a time"
      </button>
    }
  </div>
}

view HeldButtons(board: Board, shown: BoardBreak, picker: picker) {
  live kind = shown.booking.id.kind
  live decision = calls.deciding_on(shown.booking)

  action give_back() {
    skip if running

    question = "Give back {@kind.title} at {board.timeline.clock(shown.booking.span.from)}?"
    if await dialog.confirm(
      question,
      detail: "Someone else may then take that time.",
      accept: "Give it back",
    ) {
      await Server.breaks.cancel(board.id, @decision.seen)
    }
  }

  match shown.progress {
    :over => <span class="badge">"Taken"</span>
    :under_way => <span class="badge success">"Now"</span>
    :ahead if picker.kind == @kind => <button class="small" on.click={picker.finish()}>
      "Keep it"
    </button>
    :ahead => {
      <button class="small" aria-label="Move {@kind.title}" on.click={picker.ask_for(@kind)}>
        "Move"
      </button>
      <button
        class="ghost icon small"
        aria-label="Give back {@kind.title}"
        data-tip="Give it back"
        on.click={give_back()}
      >
        <Icon name={icons.x}/>
      </button>
    }
  }
}
