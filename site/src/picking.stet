// Choosing a time for a break. The collector's panel and the grid share one of these.
import ../../share/allowance { BreakId, BreakKind }
import ../../share/shifts { Minute }
import ../../share/spacing { Window }
import ../../src/board { Board, BoardBreak }
import ../../src/breaks { Opening }

pub fn held_by(board: Board, collector: Str, kind: BreakKind) -> BoardBreak? {
  board.breaks.first_where(it => it.booking.id == BreakId { collector, kind })
}

// A break, with the time that it had on the sheet when it was picked.
data Pick { id: BreakId, held: Minute? }

// The page offers a break by itself only at first. After a claim, a double click would claim the
// next one too, and after a change elsewhere, a press that was meant for the last one would.
type Stage = unasked | picked(Pick) | interrupted(news: Text) | finished

// `collector` is whose breaks are being chosen.
pub helper picker(board: Board, collector: Text) {
  var stage = Stage.unasked

  // The time that's selected. It never changes by itself, so a press claims the time that was read.
  pub var start: Minute? = none

  // The last time that was chosen from outside the grid, which then scrolls to it.
  pub var scroll_target: Minute? = none

  pub live lane = board.lanes.first_where(lane => lane.collector?.id == collector)

  // Until they ask for a break or a time is selected, it's the first that they haven't claimed.
  live pick: Pick? = match @stage {
    :unasked =>
      BreakKind.all.map(kind => pick_of(board, collector, kind)).first_where(it => it.held is none)
    :picked(pick) if pick.id.collector == collector => pick
    else => none
  }

  live change = if @pick is some(pick) { change_to(board, pick) } else { none }

  // Says why the break that was being picked no longer is.
  pub live news: Text? = if @stage is :interrupted(news) { news } else { none }

  pub live kind: BreakKind? = if board.is_open and @lane is not none and @change is none {
    @pick?.id.kind
  } else {
    none
  }

  pub live id = @kind.map(kind => BreakId { collector, kind })
  pub live held = if @kind is some(kind) { held_by(board, collector, kind) } else { none }

  // This is none while it loads.
  pub live openings = Server.breaks.openings(board.id, @id)
  pub live selected = (@openings else []).first_where(it => @start == it.start)

  pub live best_spread =
    (@openings else []).filter_map(it => it.offer?.spread).min_by(it => Int(it))

  pub live window = @kind.map(kind => board.spacing.window(kind))
  pub live suggestion = suggested(@openings else [], @window, @held?.booking.span.from)

  task forget_the_break {
    restart on collector

    @stage = :unasked
  }

  // The break has to be picked again, even if it goes back to how it was.
  task interrupt {
    run while @change is not none

    @stage = :interrupted(@change else return)
  }

  task forget_the_time {
    restart on @id

    @start = none
  }

  task suggest {
    run while @start is none and @suggestion is not none

    go_to(@suggestion)
  }

  pub fn ask_for(kind: BreakKind) { @stage = :picked(pick_of(board, collector, kind)) }
  pub fn finish() { @stage = :finished }

  // They may have gone on to another break or collector while the claim was on its way.
  pub fn finish_claim(id: BreakId) {
    if id.collector == collector and (@id is none or @id == id) { finish() }
  }

  pub fn select(start: Minute?) {
    if @pick is some(pick) { (@stage, @start) = (:picked(pick), start) }
  }

  pub fn go_to(start: Minute?) {
    select(start)
    @scroll_target = start
  }
}

fn pick_of(board: Board, collector: Str, kind: BreakKind) -> Pick {
  Pick { id: BreakId { collector, kind }, held: held_by(board, collector, kind)?.booking.span.from }
}

// Says what has become of a break since it was picked, if anything has.
fn change_to(board: Board, pick: Pick) -> Text? {
  (title, shown) = (pick.id.kind.title, held_by(board, pick.id.collector, pick.id.kind))
  if shown?.progress is some(:under_way | :over) {
    return "{title} has begun, so it can't be moved."
  }

  if shown?.booking.span.from == pick.held { return none }
  start = shown?.booking.span.from else return "{title} has changed. It was given back or canceled."
  how = if pick.held is none { "claimed for" } else { "moved to" }
  "{title} has changed. It was {how} {board.timeline.clock(start)}."
}

// Finds the highlighted time that's nearest the window's middle. A break isn't sent to where it is
// now, so if that's the only one, this finds the next best.
fn suggested(openings: [Opening], window: Window?, held: Minute?) -> Minute? {
  around = try window
  ranked = openings.filter(it => held != it.start).filter_map(it => {
    offer = try it.offer
    some((Int(offer.spread), offer.extra_walk, around.distance_from_middle(it.start), it.start))
  })

  (try ranked.min()).3
}

pub fn cost_of(extra_walk: Int) -> Text {
  if extra_walk == 0 { "no extra walking" } else { "{extra_walk} min of extra walking" }
}

pub fn window_times(board: Board, window: Window) -> Text {
  "{board.timeline.clock(window.from)}–{board.timeline.clock(window.to)}"
}

// As in "10:15, no extra walking".
pub fn label_of(board: Board, opening: Opening) -> Text {
  clock = board.timeline.clock(opening.start)
  offer = opening.offer else return "{clock}, not open"
  "{clock}, {cost_of(offer.extra_walk)}"
}
