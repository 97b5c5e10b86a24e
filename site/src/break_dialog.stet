// One break's details, and what its relief or a supervisor can do about it.
import calls
import widgets/dialog
import widgets/toasts
import ../../share/allowance { BreakId }
import ../../share/shifts { SheetId }
import ../../src/account { Me }
import ../../src/board { Board, BoardBreak }
import ../../src/breaks
import ../../src/handovers { Candidate }
import ./late_mark { late_mark }
import ./picking { cost_of }

var opened: (SheetId, BreakId)? = none

pub fn open(board: Board, id: BreakId) { @opened = (board.id, id) }
fn close() { @opened = none }

pub view BreakDialog(board: Board, me: Me) {
  live shown = board.breaks.first_where(it => @opened == (board.id, it.booking.id))

  // Otherwise a break that's canceled and then claimed again would reopen it.
  task close_if_gone {
    run while @opened is not none and @shown is none

    close()
  }

  if @shown is some(shown) {
    <dialog.Dialog aria-label="{shown.collector}'s break" on.close={close()}>
      <Details board={board} me={me} shown={shown}/>
    </dialog.Dialog>
  }
}

view Details(board: Board, me: Me, shown: BoardBreak) {
  live booking = shown.booking
  live decision = calls.deciding_on(@booking)
  live is_coming = board.is_open and shown.progress is :ahead

  action cancel() {
    skip if running

    detail = "They'll be told, and can claim another time."
    if await dialog.confirm(
      "Cancel {shown.collector}'s break?",
      detail: detail,
      accept: "Cancel it",
      decline: "Keep it",
      is_destructive: true,
    ) {
      await Server.breaks.cancel(board.id, @decision.seen)
    }
  }

  <div class="stack">
    <hgroup>
      <h2>"{shown.collector}, lane {@booking.lane}"</h2>
      <p>"{@booking.id.kind.title}, {board.timeline.times(@booking.span)}"</p>
    </hgroup>
    <p>
      "{shown.relief} is in the booth from {board.timeline.clock(@booking.span.from - board.swap)} "
      "to {board.timeline.clock(@booking.span.to + board.swap)}, counting the drawer swaps."
    </p>
    if shown.may_be_late {
      <p class="alert danger">
        "{late_mark}. A walk or a drawer swap takes longer than when this was confirmed."
      </p>
    }
    if shown.is_handover_asked {
      <p class="alert warning">
        "{shown.relief} has asked to hand this over, and covers it until it's reassigned."
      </p>
    }
    if @is_coming and me.is_supervisor { <Candidates board={board} shown={shown}/> }
    <div class="row">
      if board.is_open and me.is_supervisor {
        <button class="danger" on.click={cancel()}>"Cancel the break"</button>
      }
      if @is_coming and shown.is_handover_asked and me.is_supervisor {
        <button on.click={await Server.handovers.set_asked(board.id, @decision.seen, false)}>
          "Decline the request"
        </button>
      }
      if @is_coming and @booking.relief == me.id { <HandoverButton board={board} shown={shown}/> }
      <button class="end" autofocus on.click={close()}>"Close"</button>
    </div>
  </div>
}

pub view HandoverButton(board: Board, shown: BoardBreak, ...button) {
  live decision = calls.deciding_on(shown.booking)
  live is_asked = shown.is_handover_asked

  <button on.click={await Server.handovers.set_asked(board.id, @decision.seen, not @is_asked)} ...>
    if @is_asked { "Keep it after all" } else { "Ask to hand over" }
  </button>
}

view Candidates(board: Board, shown: BoardBreak) {
  live candidates = Server.handovers.candidates(board.id, shown.booking.id)
  live decision = calls.deciding_on(shown.booking)

  fn reassign(candidate: Candidate) {
    await Server.handovers.reassign(board.id, @decision.seen, candidate.relief.id)
    toasts.show("{candidate.relief.name} now covers that break.", kind: :success)
    close()
  }

  <h3>"Who else could cover it?"</h3>
  <ul class="list candidates">
    for candidate in @candidates else [] key candidate.relief.id {
      <li>
        <div>
          {candidate.relief.name}
          <small>
            if candidate.extra_walk is some(minutes) {
              "Can get there, with {cost_of(minutes)}"
            } else {
              {candidate.reason}
            }
          </small>
        </div>
        if candidate.extra_walk is not none {
          <button
            aria-label="Reassign to {candidate.relief.name}"
            on.click={await reassign(candidate)}
          >
            "Reassign"
          </button>
        }
      </li>
    }
  </ul>
  if @candidates?.is_empty() == true {
    <p class="muted">"No other relief has signed up for this shift."</p>
  }
}
