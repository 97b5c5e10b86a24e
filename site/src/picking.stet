// Choosing a time for a break. The collector's panel and the grid share one of these.
import ../../share/allowance { BreakId, BreakKind }
import ../../share/shifts { Minute }
import ../../share/spacing { Window }
import ../../src/board { Board, BoardBreak }
import ../../src/breaks { Opening }

pub fn held_by(board: Board, collector: Str, kind: BreakKind) -> BoardBreak? {
  board.breaks.first_where(it => it.booking.id == BreakId { collector, kind })
}

// `collector` is whose breaks are being chosen.
pub helper picker(board: Board, collector: Text) {
  var asked_for: BreakKind? = none

  // After a claim, the next break isn't offered until it's asked for, or a double click would
  // claim that too.
  var is_finished = false

  // The time that's selected. It never changes by itself, so a press claims the time that was read.
  pub var start: Minute? = none

  // The last time that was chosen from outside the grid, which then scrolls to it.
  pub var scroll_target: Minute? = none

  pub live lane = board.lanes.first_where(lane => lane.collector?.id == collector)

  // Unless they ask for another, it's the first break that they haven't claimed.
  pub live kind: BreakKind? = if board.is_open and @lane is not none and not @is_finished {
    movable(board, collector, @asked_for)
      else BreakKind.all.first_where(kind => held_by(board, collector, kind) is none)
  } else {
    none
  }

  pub live id = @kind.map(kind => BreakId { collector, kind })
  pub live held = if @kind is some(kind) { held_by(board, collector, kind) } else { none }

  // This is none while it loads.
  pub live openings = Server.breaks.openings(board.id, @id)
  pub live selected = (@openings else []).first_where(it => @start == it.start)

  pub live best_spread =
    (@openings else []).filter_map(it => it.offer?.spread).min_by(it => Int(it))

  pub live window = @kind.map(kind => board.spacing.window(kind))
  pub live suggestion = suggested(@openings else [], @window, @held?.booking.span.from)

  task forget_the_break {
    restart on collector

    (@asked_for, @is_finished) = (none, false)
  }

  task forget_the_time {
    restart on @id

    @start = none
  }

  task suggest {
    run while @start is none and @suggestion is not none

    go_to(@suggestion)
  }

  pub fn ask_for(kind: BreakKind) { (@asked_for, @is_finished) = (kind, false) }
  pub fn finish() { @is_finished = true }
  pub fn select(start: Minute) { @start = start }
  pub fn go_to(start: Minute?) { (@start, @scroll_target) = (start, start) }
}

// Finds the highlighted time that's nearest the window's middle. A break isn't sent to where it is
// now, so if that's the only one, this finds the next best.
fn suggested(openings: [Opening], window: Window?, held: Minute?) -> Minute? {
  around = try window
  ranked = openings.filter(it => held != it.start).filter_map(it => {
    offer = try it.offer
    some((Int(offer.spread), offer.extra_walk, around.distance_from_middle(it.start), it.start))
  })

  (try ranked.min()).3
}

fn movable(board: Board, collector: Str, asked_for: BreakKind?) -> BreakKind? {
  kind = try asked_for
  if held_by(board, collector, kind)?.progress is some(:under_way | :over) { none } else { kind }
}

pub fn cost_of(extra_walk: Int) -> Text {
  if extra_walk == 0 { "no extra walking" } else { "{extra_walk} min of extra walking" }
}

pub fn window_times(board: Board, window: Window) -> Text {
  "{board.timeline.clock(window.from)}–{board.timeline.clock(window.to)}"
}

// As in "10:15, no extra walking".
pub fn label_of(board: Board, opening: Opening) -> Text {
  clock = board.timeline.clock(opening.start)
  offer = opening.offer else return "{clock}, not open"
  "{clock}, {cost_of(offer.extra_walk)}"
}
