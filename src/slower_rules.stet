// Whether a break fits the slower times, which are those of `Layout.slowed_to`. Confirmed breaks
// needn't fit those, so only the stops on either side of this one count. Claims and rules are made
// of these. The code doesn't call them, so that one slip can't change both.
import ../share/allowance { BreakId }
import ./layout { Layout, office }
import ./lead_time { has_lead_time }
import ./sheet { Break, Sheet }

pub fn fits(sheet: Sheet, slower: Layout, id: BreakId, wanted: Break) -> Bool {
  can_get_to(sheet, slower, id, wanted) and can_go_on(sheet, slower, id, wanted)
}

// What has to be true of a break as it's given a time, a lane or a relief.
pub spec fn is_in_reach(
  sheet: Sheet,
  slower: Layout,
  id: BreakId,
  wanted: Break,
  now: Int,
) -> Bool {
  fits(sheet, slower, id, wanted) and has_lead_time(sheet, slower, id, wanted, now)
}

// Its relief can come from their previous stop. If it's the first in a span of their hours, they
// can come from the office as those begin.
pub fn can_get_to(sheet: Sheet, slower: Layout, id: BreakId, wanted: Break) -> Bool {
  (relief, start) = (wanted.relief, wanted.span.from)
  from_previous = every other, held in sheet.breaks {
    other == id
      or held.relief != relief
      or start <= held.span.from
      or has_time_between(slower, held, wanted)
      or has_stop(sheet, id, relief, held.span.from + 1, start)
  }

  from_previous and sheet.hours_of(relief).all(hours => {
    not hours.has(start)
      or hours.from + slower.walk(office, wanted.lane) + slower.swap <= start
      or has_stop(sheet, id, relief, hours.from, start)
  })
}

// They can go on to their next stop. If it's the last in a span of their hours, they can be at the
// office as those end.
pub fn can_go_on(sheet: Sheet, slower: Layout, id: BreakId, wanted: Break) -> Bool {
  (relief, start) = (wanted.relief, wanted.span.from)
  to_next = every other, held in sheet.breaks {
    other == id
      or held.relief != relief
      or held.span.from <= start
      or has_time_between(slower, wanted, held)
      or has_stop(sheet, id, relief, start + 1, held.span.from)
  }

  to_next and sheet.hours_of(relief).all(hours => {
    not hours.has(start)
      or wanted.span.to + slower.swap + slower.walk(wanted.lane, office) <= hours.to
      or has_stop(sheet, id, relief, start + 1, hours.to)
  })
}

// None of the walks to and from this relief's coming breaks has stopped fitting.
pub spec fn keeps_what_fits(
  was: Sheet,
  sheet: Sheet,
  slower: Layout,
  relief: Str,
  now: Int,
) -> Bool {
  every id, held in sheet.breaks {
    if held.relief == relief and now < held.span.from - sheet.layout.swap {
      (can_get_to(sheet, slower, id, held) or not can_get_to(was, slower, id, held))
        and (can_go_on(sheet, slower, id, held) or not can_go_on(was, slower, id, held))
    }
  }
}

fn has_time_between(slower: Layout, first: Break, second: Break) -> Bool {
  first.span.to + slower.swap + slower.walk(first.lane, second.lane) + slower.swap
    <= second.span.from
}

// Whether the relief has a break, apart from `id`, that starts in these minutes.
fn has_stop(sheet: Sheet, id: BreakId, relief: Str, from: Int, to: Int) -> Bool {
  any other, held in sheet.breaks {
    other != id and held.relief == relief and from <= held.span.from < to
  }
}

// Apart from `id`, the relief keeps their hours and their breaks, and any that they gain fit.
pub spec fn only_gains_stops(
  was: Sheet,
  sheet: Sheet,
  slower: Layout,
  id: BreakId,
  relief: Str,
) -> Bool {
  identical(sheet.layout, was.layout)
    and sheet.hours.get(relief) == was.hours.get(relief)
    and (every other, held in was.breaks {
      other == id or held.relief != relief or sheet.breaks.get(other) == held
    })
    and every other, held in sheet.breaks {
      other == id
        or held.relief != relief
        or was.breaks.get(other) == held
        or fits(sheet, slower, other, held)
    }
}

// So a mutation may confirm several breaks in turn, and test each just once.
pub proof fn stays_in_reach(was: Sheet, sheet: Sheet, slower: Layout, id: BreakId, now: Int) {
  claim if sheet.breaks.get(id) is some(held)
      and only_gains_stops(was, sheet, slower, id, held.relief)
      and is_in_reach(was, slower, id, held, now) {
    is_in_reach(sheet, slower, id, held, now)
  }
}
