// Whether a break fits the slower times, which are those of `Layout.slowed_to`. Confirmed breaks
// needn't fit those or each other, so only the walks to and from this one count. Claims and rules
// are made of these. The code doesn't call them, so that one slip can't change both.
import ../share/allowance { BreakId }
import ../share/shifts { longest_shift }
import ./layout { Layout, office }
import ./rounds
import ./sheet { Break, Sheet }

pub fn fits(sheet: Sheet, slower: Layout, id: BreakId, wanted: Break, now: Int) -> Bool {
  can_get_to(sheet, slower, id, wanted, now) and can_go_on(sheet, slower, id, wanted)
}

// Its relief can come from each of their earlier stops, and from the office as those hours begin.
// They're taken to have made a stop that has begun by `now`, so what came before it doesn't matter.
pub fn can_get_to(sheet: Sheet, slower: Layout, id: BreakId, wanted: Break, now: Int) -> Bool {
  (relief, start) = (wanted.relief, wanted.span.from)
  from_earlier = every other, held in sheet.breaks {
    other == id or held.relief != relief or can_come_from(sheet, slower, held, id, wanted, now)
  }

  from_earlier and sheet.hours_of(relief).all(hours => {
    not hours.has(start)
      or hours.from + slower.walk(office, wanted.lane) + slower.swap <= start
      or has_made_stop(sheet, id, wanted, hours.from, now)
  })
}

fn can_come_from(
  sheet: Sheet,
  slower: Layout,
  held: Break,
  id: BreakId,
  wanted: Break,
  now: Int,
) -> Bool {
  wanted.span.from <= held.span.from
    or has_time_between(slower, held, wanted)
    or has_made_stop(sheet, id, wanted, held.span.from + 1, now)
}

// Whether an earlier break of its relief's has begun, which starts at the minute `from` or after.
pub fn has_made_stop(sheet: Sheet, id: BreakId, wanted: Break, from: Int, now: Int) -> Bool {
  any other, held in sheet.breaks {
    other != id
      and held.relief == wanted.relief
      and from <= held.span.from < wanted.span.from
      and held.span.from - sheet.layout.swap <= now
  }
}

// Its relief can come from their previous stop, which has begun by the time that this one starts.
pub spec fn can_make_last_walk(sheet: Sheet, slower: Layout, id: BreakId, held: Break) -> Bool {
  can_get_to(sheet, slower, id, held, held.span.from)
}

// They can go on to their next stop. If it's the last in a span of their hours, they can be at the
// office as those end.
pub fn can_go_on(sheet: Sheet, slower: Layout, id: BreakId, wanted: Break) -> Bool {
  (relief, start) = (wanted.relief, wanted.span.from)
  to_next = every other, held in sheet.breaks {
    other == id or held.relief != relief or can_go_to(sheet, slower, id, wanted, held)
  }

  to_next and sheet.hours_of(relief).all(hours => {
    not hours.has(start)
      or wanted.span.to + slower.swap + slower.walk(wanted.lane, office) <= hours.to
      or has_stop(sheet, id, relief, start + 1, hours.to)
  })
}

fn can_go_to(sheet: Sheet, slower: Layout, id: BreakId, wanted: Break, held: Break) -> Bool {
  held.span.from <= wanted.span.from
    or has_time_between(slower, wanted, held)
    or has_stop(sheet, id, wanted.relief, wanted.span.from + 1, held.span.from)
}

// None of the walks to and from this relief's coming breaks has stopped fitting.
pub spec fn keeps_what_fits(
  was: Sheet,
  sheet: Sheet,
  slower: Layout,
  relief: Str,
  now: Int,
) -> Bool {
  every id, held in sheet.breaks {
    if held.relief == relief and now < held.span.from - sheet.layout.swap {
      (can_get_to(sheet, slower, id, held, now) or not can_get_to(was, slower, id, held, now))
        and (can_make_last_walk(sheet, slower, id, held)
          or not can_make_last_walk(was, slower, id, held))
        and (can_go_on(sheet, slower, id, held) or not can_go_on(was, slower, id, held))
    }
  }
}

fn has_time_between(slower: Layout, first: Break, second: Break) -> Bool {
  first.span.to + slower.swap + slower.walk(first.lane, second.lane) + slower.swap
    <= second.span.from
}

// Whether the relief has a break, apart from `id`, that starts in these minutes.
fn has_stop(sheet: Sheet, id: BreakId, relief: Str, from: Int, to: Int) -> Bool {
  any other, held in sheet.breaks {
    other != id and held.relief == relief and from <= held.span.from < to
  }
}

// Apart from `id`, the relief keeps their hours and their breaks, and any that they gain fit.
pub spec fn only_gains_stops(
  was: Sheet,
  sheet: Sheet,
  slower: Layout,
  id: BreakId,
  relief: Str,
  now: Int,
) -> Bool {
  identical(sheet.layout, was.layout)
    and sheet.has_same_hours(was, relief)
    and (every other, held in was.breaks {
      other == id or held.relief != relief or sheet.breaks.get(other) == held
    })
    and every other, held in sheet.breaks {
      other == id
        or held.relief != relief
        or was.breaks.get(other) == held
        or fits(sheet, slower, other, held, now)
    }
}

// A break that fits still does when its relief gains others that fit.
pub proof fn still_fits(was: Sheet, sheet: Sheet, slower: Layout, id: BreakId, now: Int) {
  claim if sheet.breaks.get(id) is some(held)
      and only_gains_stops(was, sheet, slower, id, held.relief, now)
      and fits(was, slower, id, held, now) {
    fits(sheet, slower, id, held, now)
  }

  if sheet.breaks.get(id) is some(held)
      and only_gains_stops(was, sheet, slower, id, held.relief, now)
      and fits(was, slower, id, held, now) {
    prove every other, stop in sheet.breaks {
      other == id or stop.relief != held.relief or can_come_from(sheet, slower, stop, id, held, now)
    } by {
      if other != id and stop.relief == held.relief {
        leads_on_to(was, sheet, slower, other, stop, id, held, now)
      }
    }

    prove can_get_to(sheet, slower, id, held, now)
    prove every other, stop in sheet.breaks {
      other == id or stop.relief != held.relief or can_go_to(sheet, slower, id, held, stop)
    } by {
      if other != id and stop.relief == held.relief and was.breaks.get(other) != stop {
        prove can_come_from(sheet, slower, held, other, stop, now)
      }
    }
  }
}

// A stop that was gained leads on to the next, and so in the end to one that was there before.
proof fn leads_on_to(
  was: Sheet,
  sheet: Sheet,
  slower: Layout,
  other: BreakId,
  stop: Break,
  id: BreakId,
  held: Break,
  now: Int,
) {
  require sheet.breaks.get(other) == stop and sheet.breaks.get(id) == held
  require other != id and stop.relief == held.relief
  require only_gains_stops(was, sheet, slower, id, held.relief, now)
  require can_get_to(was, slower, id, held, now)
  decreases longest_shift - stop.span.from
  claim can_come_from(sheet, slower, stop, id, held, now)

  if stop.span.from < held.span.from
      and was.breaks.get(other) != stop
      and rounds.stop_after(sheet, other, stop) is some(next) {
    prove has_time_between(slower, stop, next.held)
    if next.id != id {
      leads_on_to(was, sheet, slower, next.id, next.held, id, held, now)
    }
  }
}
