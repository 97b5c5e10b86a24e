// What a relief does on a sheet, and where they have to be next.
import icons { Icon }
import ../../src/board { Board, BoardBreak, Round }
import ../../src/rounds { Leg }
import ./grid_rounds { color_of }
import ./hours_form { HoursForm }
import ./late_mark { LateBadge }

pub fn round_of(board: Board, relief: Str) -> Round? {
  board.rounds.first_where(round => round.relief.id == relief)
}

// Pairs each break on a route with the walk that leads to it.
pub fn stops_of(board: Board, round: Round) -> List<(Leg, BoardBreak)> {
  round.legs.filter_map(leg => (leg, try board.breaks.first_where(it => leg.stop == it.booking.id)))
}

// The minute by which the relief is wanted at the booth.
fn due(leg: Leg) -> Int { leg.arrives - leg.late }

// A route joins each stop to the one before. But if that was over before this one was claimed, the
// relief has already been sent back to the office, so they need the time to leave there too.
pub fn leaves_office(board: Board, round: Round, leg: Leg) -> Text? {
  stops = stops_of(board, round)
  next = try stops.find_where(((_, shown)) => shown.progress is not :over)
  if stops[next].0 != leg or stops[next].1.progress is :under_way or leg.from == 0 { return none }
  board.timeline.clock(due(leg) - board.lanes[leg.to - 1].from_office)
}

fn directions(board: Board, round: Round, leg: Leg) -> Text {
  is_staying = leg.from == leg.to
  planned = if is_staying {
    "Stay in the lane"
  } else {
    arrival = if leg.late > 0 { " to get there at {board.timeline.clock(leg.arrives)}" } else { "" }
    "Leave {place_name(leg.from)} by {board.timeline.clock(leg.leaves)}{arrival}"
  }

  clock = leaves_office(board, round, leg) else return "{planned}."
  "{planned}, or {if is_staying { "leave " } else { "" }}the office by {clock}."
}

fn place_name(place: Int) -> Text {
  if place == 0 { "the office" } else { "lane {place}" }
}

pub view ReliefPanel(board: Board, relief: Str) {
  <section class="card panel" aria-label="Cover">
    if round_of(board, relief) is some(round) {
      <NextStop board={board} round={round}/>
      <HoursForm board={board} relief={relief} hours={round.hours}/>
    } else {
      <h2>"Sign up for hours to cover"</h2>
      <HoursForm board={board} relief={relief} hours={[]}/>
    }
  </section>
}

view NextStop(board: Board, round: Round) {
  live coming = stops_of(board, round).filter(((_, shown)) => shown.progress is not :over)
  live timeline = board.timeline

  <div class="next relief-{color_of(board, round.relief.id)}">
    for (leg, shown) in @coming[..min(2, @coming.size)] key shown.booking.id {
      <div class="stop">
        if shown.progress is :under_way {
          <Icon name={icons.map_pin}/>
          <div>
            <b>"In lane {leg.to} until {@timeline.clock(shown.booking.span.to + board.swap)}"</b>
            <small>"{shown.collector} is back at {@timeline.clock(shown.booking.span.to)}"</small>
          </div>
        } else {
          <Icon name={icons.footprints}/>
          <div>
            <b>"Lane {leg.to} by {@timeline.clock(due(leg))}"</b>
            <small>"For {shown.collector}. {directions(board, round, leg)}"</small>
            <LateBadge shown={shown}/>
          </div>
        }
      </div>
    }
    if @coming.is_empty() {
      <div class="stop">
        <Icon name={icons.armchair}/>
        <div>
          <b>"Nothing to cover for now"</b><small>"Breaks show here as they're claimed."</small>
        </div>
      </div>
    }
  </div>
}
