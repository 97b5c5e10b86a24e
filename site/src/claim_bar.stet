// Says who would cover the selected time, or why nobody can, and claims it.
import calls
import widgets/toasts
import ../../share/allowance { BreakId }
import ../../share/shifts { Minute }
import ../../src/board { Board }
import ../../src/breaks { Opening }
import ./picking { cost_of, label_of, picker }

pub view ClaimBar(board: Board, id: BreakId, picker: picker) {
  <div class="row bar">
    if picker.openings is some(openings) {
      <TimeSelect board={board} picker={picker} openings={openings}/>
    }
    if picker.openings is not none and picker.suggestion is none {
      <p role="status">
        if picker.held is none { "No time" } else { "No other time" }
        " is open for this break. The list of times says why each is closed."
      </p>
    }
    if picker.selected is some(selected) {
      <Verdict board={board} id={id} picker={picker} selected={selected}/>
    }
  </div>
}

// This is the keyboard's way to the times that the grid has for a pointer.
view TimeSelect(board: Board, picker: picker, openings: [Opening]) {
  live closed =
    openings.filter(it => it.offer is none and (it.start > board.now or picker.start == it.start))

  <select aria-label="Start time" value={picker.start} on.change={picker.go_to(value)}>
    if picker.start is none { <option value="">"See why a time is closed"</option> }
    for opening in openings if opening.offer is not none {
      star = if opening.offer?.is_best == true { " ★" } else { "" }
      <option value={opening.start}>"{label_of(board, opening)}{star}"</option>
    }
    if not @closed.is_empty() {
      <optgroup label="Closed">
        for opening in @closed {
          <option value={opening.start}>{label_of(board, opening)}</option>
        }
      </optgroup>
    }
  </select>
}

view Verdict(board: Board, id: BreakId, picker: picker, selected: Opening) {
  live held = picker.held?.booking.span
  live decision = calls.deciding_on(@held)
  live clock = board.timeline.clock(selected.start)

  fn book(start: Minute) {
    (title, time) = (id.kind.title, board.timeline.clock(start))
    relief = await Server.breaks.book(board.id, id, @decision.seen, start)
    toasts.show("{title} is confirmed for {time}. {relief} will cover it.", kind: :success)
    if picker.id?.collector == id.collector { picker.finish() }
  }

  if selected.offer is some(offer) and @held?.from != selected.start {
    <p role="status">
      "{offer.relief} can cover {@clock}–{board.timeline.clock(selected.start + id.kind.minutes)}. "
      if offer.is_best {
        <span class="badge success">"Least walking"</span>
      } else {
        <span class="muted">"A solid green time would waste less walking."</span>
      }
    </p>
    <button class="primary" on.click={await book(selected.start)}>
      if @held is none { "Claim {@clock}" } else { "Move to {@clock}" }
    </button>
  } else {
    <p role="status">
      if @held?.from == selected.start { "That's when it is now." } else { {selected.reason} }
    </p>
    <button disabled={picker.suggestion is none} on.click={picker.go_to(picker.suggestion)}>
      "Suggest a time"
    </button>
  }
}
