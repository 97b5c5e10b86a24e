// A relief's route: out from the office, from booth to booth, and back before their hours end.
import ../share/allowance { BreakId }
import ../share/shifts { Span }
import ./layout { Layout, office, Place }
import ./sheet { Break, Sheet }

pub data Stop { id: BreakId, held: Break }

// One walk, which `stop` follows unless it ends at the office. It leaves as late as it can, but
// never before the relief is free. If that's not soon enough, it arrives `late` by so many minutes.
pub data Leg { from: Place, to: Place, leaves: Int, arrives: Int, late: Int = 0, stop: BreakId? }

// Lists the breaks that this one's relief covers before it, in any of their hours.
pub fn stops_before(sheet: Sheet, id: BreakId, wanted: Break) -> List<Stop> {
  claim every stop in result { is_before(sheet, stop, id, wanted) }
  claim every other, held in sheet.breaks {
    if is_before(sheet, Stop { id: other, held }, id, wanted) {
      result.has(Stop { id: other, held })
    }
  }

  earlier = sheet.breaks.filter(
    (other, held) => held.relief == wanted.relief
      and held.span.from < wanted.span.from
      and other != id
  )

  earlier.map((other, held) => Stop { id: other, held })
}

pub fn stop_before(sheet: Sheet, id: BreakId, wanted: Break) -> Stop? {
  claim if result is some(stop) { is_before(sheet, stop, id, wanted) }
  claim every other, held in sheet.breaks {
    if other != id and held.relief == wanted.relief and held.span.from < wanted.span.from {
      result is some(stop) and held.span.from <= stop.held.span.from
    }
  }

  stops_before(sheet, id, wanted).max_by(stop => stop.held.span.from)
}

spec fn is_before(sheet: Sheet, stop: Stop, id: BreakId, wanted: Break) -> Bool {
  sheet.breaks.get(stop.id) == stop.held
    and stop.id != id
    and stop.held.relief == wanted.relief
    and stop.held.span.from < wanted.span.from
}

pub fn stop_after(sheet: Sheet, id: BreakId, wanted: Break) -> Stop? {
  claim if result is some(stop) {
    sheet.breaks.get(stop.id) == stop.held
      and stop.id != id
      and stop.held.relief == wanted.relief
      and stop.held.span.from > wanted.span.from
  }

  claim every other, held in sheet.breaks {
    if other != id and held.relief == wanted.relief and held.span.from > wanted.span.from {
      result is some(stop) and held.span.from >= stop.held.span.from
    }
  }

  later = sheet.breaks.filter(
    (other, held) => held.relief == wanted.relief
      and held.span.from > wanted.span.from
      and other != id
  )

  later.map((other, held) => Stop { id: other, held }).min_by(stop => stop.held.span.from)
}

// Returns the breaks that a relief covers during one span of their hours, earliest first.
fn stops(sheet: Sheet, relief: Str, hours: Span) -> List<Stop> {
  covered = sheet.breaks.map((id, held) => Stop { id, held })
  covered
    .filter(stop => stop.held.relief == relief and hours.has(stop.held.span.from))
    .sorted_by(stop => stop.held.span.from)
}

// `is_back` is when they can be at the office from the shift before.
pub fn legs(sheet: Sheet, slower: Layout, relief: Str, is_back: Int = 0) -> List<Leg> {
  sheet.hours_of(relief).flat_map(hours => legs_during(sheet, slower, relief, hours, is_back))
}

fn legs_during(sheet: Sheet, slower: Layout, relief: Str, hours: Span, is_back: Int) -> List<Leg> {
  var route = List<Leg>(), place = office, is_free: Int = max(hours.from, is_back)
  for stop in stops(sheet, relief, hours) {
    (lane, due) = (stop.held.lane, stop.held.arrival(slower))
    walk = slower.walk(place, lane)
    leaves = max(due - walk, is_free)
    arrives = leaves + walk
    route.push(Leg { from: place, to: lane, leaves, arrives, late: arrives - due, stop: stop.id })
    (place, is_free) = (lane, stop.held.release(slower))
  }

  if place != office {
    arrives = is_free + slower.walk(place, office)
    route.push(Leg { from: place, to: office, leaves: is_free, arrives, stop: none })
  }

  route
}

// The minutes that a relief spends walking in the whole shift.
pub fn walking(sheet: Sheet, slower: Layout, relief: Str) -> Int {
  legs(sheet, slower, relief).sum(leg => leg.arrives - leg.leaves)
}
