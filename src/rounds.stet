// A relief's route: out from the office, from booth to booth, and back before their hours end.
import ../share/allowance { BreakId }
import ../share/shifts { Span }
import ./layout { office, Place }
import ./sheet { Break, Sheet }

pub data Stop { id: BreakId, held: Break }

// One walk, which `stop` follows unless it ends at the office. It leaves as late as it can.
pub data Leg { from: Place, to: Place, leaves: Int, arrives: Int, stop: BreakId? }

// Returns the last break that this one's relief covers before it, in any of their hours.
pub fn stop_before(sheet: Sheet, id: BreakId, wanted: Break) -> Stop? {
  earlier = sheet.breaks.filter(
    (other, held) => held.relief == wanted.relief
      and held.span.from < wanted.span.from
      and other != id
  )

  earlier.map((other, held) => Stop { id: other, held }).max_by(stop => stop.held.span.from)
}

pub fn stop_after(sheet: Sheet, id: BreakId, wanted: Break) -> Stop? {
  later = sheet.breaks.filter(
    (other, held) => held.relief == wanted.relief
      and held.span.from > wanted.span.from
      and other != id
  )

  later.map((other, held) => Stop { id: other, held }).min_by(stop => stop.held.span.from)
}

// Returns the breaks that a relief covers during one span of their hours, earliest first.
fn stops(sheet: Sheet, relief: Str, hours: Span) -> List<Stop> {
  covered = sheet.breaks.map((id, held) => Stop { id, held })
  covered
    .filter(stop => stop.held.relief == relief and hours.has(stop.held.span.from))
    .sorted_by(stop => stop.held.span.from)
}

pub fn legs(sheet: Sheet, relief: Str) -> List<Leg> {
  sheet.hours_of(relief).flat_map(hours => legs_during(sheet, relief, hours))
}

fn legs_during(sheet: Sheet, relief: Str, hours: Span) -> List<Leg> {
  layout = sheet.layout
  var route = List<Leg>(), place = office, is_free = 0
  for stop in stops(sheet, relief, hours) {
    (lane, arrives) = (stop.held.lane, stop.held.arrival(layout))
    leaves = arrives - layout.walk(place, lane)
    route.push(Leg { from: place, to: lane, leaves, arrives, stop: stop.id })
    (place, is_free) = (lane, stop.held.release(layout))
  }

  if place != office {
    arrives = is_free + layout.walk(place, office)
    route.push(Leg { from: place, to: office, leaves: is_free, arrives, stop: none })
  }

  route
}

// The minutes that a relief spends walking in the whole shift.
pub fn walking(sheet: Sheet, relief: Str) -> Int {
  legs(sheet, relief).sum(leg => leg.arrives - leg.leaves)
}
