// Whether a relief can still get to a new break from wherever they are right now. Claims and rules
// are made of this. The code that offers times doesn't call it, so that one slip can't change both.
import ../share/allowance { BreakId }
import ./layout { Layout, no_walk_is_quicker, office, Place }
import ./rounds
import ./sheet { Break, has_cover, Sheet }
import ./slower_rules { fits, has_made_stop }

// A relief sets out from the office when their first hours begin, and from a booth when a break
// there is over. At any other time they could be anywhere. Part of the minute `now` has passed.
pub fn has_lead_time(sheet: Sheet, slower: Layout, id: BreakId, wanted: Break, now: Int) -> Bool {
  claim never panics

  layout = sheet.layout
  is_yet_to_start = sheet.hours_of(wanted.relief).all(span => now < span.from)
  has_earlier_stop = any other, held in sheet.breaks {
    other != id
      and held.relief == wanted.relief
      and held.span.from < wanted.span.from
      and now < held.span.to + layout.swap
  }

  is_yet_to_start or has_earlier_stop or every place in 0..=layout.lanes.size {
    now < wanted.span.from - slower.swap - slower.walk(place, wanted.lane)
  }
}

// The harm that lead time is there to prevent: a collector waits for a relief who was too far off
// when the break was confirmed. `place` is where that relief really is as the minute `now` ends.
// It's ruled out whether they walk at the sheet's own times or at the slower ones.
pub proof fn no_relief_is_caught_out(
  sheet: Sheet,
  plaza: Layout,
  id: BreakId,
  wanted: Break,
  now: Int,
  place: Place,
) {
  slower = sheet.layout.slowed_to(plaza)

  require place <= sheet.layout.lanes.size
  require has_cover(sheet, id, wanted) and fits(sheet, slower, id, wanted, now)
  require has_lead_time(sheet, slower, id, wanted, now)

  claim if is_on_course(sheet, sheet.layout, wanted.relief, place, now) {
    is_in_time(sheet.layout, place, now, wanted)
  }

  claim if is_on_course(sheet, slower, wanted.relief, place, now) {
    is_in_time(slower, place, now, wanted)
  }

  no_walk_is_quicker(sheet.layout, plaza, place, wanted.lane)
  if rounds.stop_before(sheet, id, wanted) is some(previous) {
    (held, walk) = (previous.held, slower.walk(previous.held.lane, wanted.lane))
    prove not has_made_stop(sheet, id, wanted, held.span.from + 1, now)
    prove held.span.to + 2 * slower.swap + walk <= wanted.span.from
    prove slower.walk(place, wanted.lane) <= slower.walk(place, held.lane) + walk
    prove every other, earlier in sheet.breaks {
      if other != id and earlier.relief == wanted.relief and earlier.span.from < wanted.span.from {
        earlier.span.to <= held.span.to
      }
    }
  }
}

// They begin at the office, stay in a booth until its break is over, and otherwise go wherever
// they like that doesn't make them late for a break that they already have.
spec fn is_on_course(sheet: Sheet, times: Layout, relief: Str, place: Place, now: Int) -> Bool {
  (place == office or any span in sheet.hours_of(relief) { span.from <= now })
    and every _, held in sheet.breaks {
      if held.relief == relief and now < held.span.to + sheet.layout.swap {
        place == held.lane or is_in_time(times, place, now, held)
      }
    }
}

spec fn is_in_time(times: Layout, place: Place, now: Int, held: Break) -> Bool {
  now + 1 + times.walk(place, held.lane) + times.swap <= held.span.from
}
