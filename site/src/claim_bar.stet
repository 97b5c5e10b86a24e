// Says who would cover the selected time, or why nobody can, and claims it.
import calls
import locale
import widgets/toasts
import ../../share/allowance { BreakId }
import ../../share/shifts { Minute }
import ../../share/spacing { Window }
import ../../src/board { Board }
import ../../src/breaks { Opening }
import ./picking { cost_of, label_of, picker, window_times }

pub view ClaimBar(board: Board, id: BreakId, picker: picker) {
  <div class="row bar">
    if picker.openings is some(openings) {
      <TimeSelect board={board} picker={picker} openings={openings}/>
    }
    if picker.openings is not none and picker.suggestion is none {
      <p role="status">
        if picker.held is none { "No time" } else { "No other time" }
        " is open for this break. The list of times says why each is closed."
      </p>
    }
    if picker.selected is some(selected) {
      <Verdict board={board} id={id} picker={picker} selected={selected}/>
    }
  </div>
  if picker.suggestion is not none and picker.window is some(window) {
    <Shortfall board={board} window={window} picker={picker}/>
  }
}

// Says why the highlights aren't in the window or don't keep the gap, if that's so.
view Shortfall(board: Board, window: Window, picker: picker) {
  live is_window_open =
    (picker.openings else []).any(it => it.offer is not none and window.distance(it.start) == 0)
  live gap = "the {board.spacing.gap}-minute gap"

  if picker.best_spread != some(:ideal) {
    <p class="shortfall warning" role="status">
      if not @is_window_open { "No time in its window is open. " }
      if picker.best_spread == some(:crowded) {
        "No open time keeps {@gap}, so the highlights go by walking alone."
      } else {
        if @is_window_open { "No open time in its window keeps {@gap}. " }
        "The highlights are outside the window."
      }
    </p>
  }
}

// This is the keyboard's way to the times that the grid has for a pointer.
view TimeSelect(board: Board, picker: picker, openings: [Opening]) {
  live closed =
    openings.filter(it => it.offer is none and (it.start > board.now or picker.start == it.start))

  <select aria-label="Start time" value={picker.start} on.change={picker.go_to(value)}>
    if picker.start is none { <option value="">"See why a time is closed"</option> }
    for opening in openings if opening.offer is not none {
      star = if opening.offer?.is_best == true { " ★" } else { "" }
      <option value={opening.start}>"{label_of(board, opening)}{star}"</option>
    }
    if not @closed.is_empty() {
      <optgroup label="Closed">
        for opening in @closed {
          <option value={opening.start}>{label_of(board, opening)}</option>
        }
      </optgroup>
    }
  </select>
}

view Verdict(board: Board, id: BreakId, picker: picker, selected: Opening) {
  live held = picker.held?.booking.span
  live decision = calls.deciding_on(@held)
  live window = board.spacing.window(id.kind)
  live clock = board.timeline.clock(selected.start)

  fn book(start: Minute) {
    (title, time) = (id.kind.title, board.timeline.clock(start))
    relief = await Server.breaks.book(board.id, id, @decision.seen, start)
    toasts.show("{title} is confirmed for {time}. {relief} will cover it.", kind: :success)
    picker.finish_claim(id)
  }

  if selected.offer is some(offer) and @held?.from != selected.start {
    <p role="status">
      "{offer.relief} can cover {@clock}–{board.timeline.clock(selected.start + id.kind.minutes)}. "
      if @window.distance(selected.start) > 0 {
        <span class="warning">"That's outside its window, {window_times(board, @window)}. "</span>
      }
      if not offer.too_close_to.is_empty() {
        others = locale.list(offer.too_close_to.map(kind => Text(kind.title)))
        <span class="warning">
          "That's close to {others}, inside the {board.spacing.gap}-minute gap. "
        </span>
      }
      if offer.is_best {
        <span class="badge success">"Least walking"</span>
      } else if offer.spread == picker.best_spread {
        <span class="muted">"A solid green time would waste less walking."</span>
      } else if picker.suggestion is some(better) and better != selected.start {
        <button class="link" on.click={picker.go_to(better)}>
          "{board.timeline.clock(better)} is suggested"
        </button>
      }
    </p>
    <button class="primary" on.click={await book(selected.start)}>
      if @held is none { "Claim {@clock}" } else { "Move to {@clock}" }
    </button>
  } else {
    <p role="status">
      if @held?.from == selected.start { "That's when it is now." } else { {selected.reason} }
    </p>
    <button disabled={picker.suggestion is none} on.click={picker.go_to(picker.suggestion)}>
      "Suggest a time"
    </button>
  }
}
