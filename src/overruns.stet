// A crossing that gets longer during a shift can keep a relief out past its end. On the next
// shift's sheet, they can't leave the office until they're back there.
import ./calendar { ShiftTime }
import ./layout { Layout, office }
import ./reach_rules { is_back_in_time }
import ./sheet { Break, Sheet }

// By relief, the minute of a shift at which they can be back from the one before. It has only those
// who are still out as it begins.
pub type Overruns = Map<Text, Int>

// `sheet` and `time` are those of the shift before.
pub fn left_by(sheet: Sheet, time: ShiftTime, plaza: Layout) -> Overruns {
  claim never panics

  // Rules and code both call this, so only these would notice a mistake in it.
  claim every _, held in sheet.breaks { allows_for(result, sheet, time, plaza, held) }
  claim every relief, minute in result { is_due_to_a_break(sheet, time, plaza, relief, minute) }

  slower = sheet.layout.slowed_to(plaza)
  var overruns = Map<Text, Int>()
  for _, held in sheet.breaks {
    invariant every id, done in sheet.breaks {
      _rest.has(id) or allows_for(overruns, sheet, time, plaza, done)
    }

    invariant every relief, minute in overruns {
      is_due_to_a_break(sheet, time, plaza, relief, minute)
    }

    minute = held.release(slower) + slower.walk(held.lane, office) - time.timeline.length
    if minute <= (overruns.get(held.relief) else 0) { continue }
    has_gone_on = sheet.breaks.any((_, later) => {
      later.relief == held.relief
        and later.span.from > held.span.from
        and later.has_begun(sheet.layout, time.now)
    })

    if not has_gone_on { overruns[held.relief] = minute }
  }

  overruns
}

// Says when the break's relief can be back from the shift before, if that's too late for it.
pub fn held_up_until(overruns: Overruns, slower: Layout, held: Break) -> Int? {
  claim (result is none) == is_back_in_time(overruns, slower, held)

  is_back = try overruns.get(held.relief)
  if is_back + slower.walk(office, held.lane) > held.arrival(slower) { is_back } else { none }
}

spec fn allows_for(
  overruns: Overruns,
  sheet: Sheet,
  time: ShiftTime,
  plaza: Layout,
  held: Break,
) -> Bool {
  is_behind_them(sheet, held, time.now)
    or minutes_over(sheet, time, plaza, held) <= (overruns.get(held.relief) else 0)
}

spec fn is_due_to_a_break(
  sheet: Sheet,
  time: ShiftTime,
  plaza: Layout,
  relief: Str,
  minute: Int,
) -> Bool {
  minute > 0 and any _, held in sheet.breaks {
    held.relief == relief
      and not is_behind_them(sheet, held, time.now)
      and minute == minutes_over(sheet, time, plaza, held)
  }
}

// How long after the shift's end the walk back from this break ends, on the slower times.
spec fn minutes_over(sheet: Sheet, time: ShiftTime, plaza: Layout, held: Break) -> Int {
  slower = sheet.layout.slowed_to(plaza)
  held.span.to + slower.swap + slower.walk(held.lane, office) - time.timeline.length
}

// As within a shift, a relief is taken to have made a stop that has begun, but not one that's to
// come. So their last break isn't always the only one that counts.
spec fn is_behind_them(sheet: Sheet, held: Break, now: Int) -> Bool {
  any _, later in sheet.breaks {
    later.relief == held.relief
      and held.span.from < later.span.from
      and later.span.from - sheet.layout.swap <= now
  }
}

// Giving reliefs more breaks to come brings none of them back sooner, if they keep those they had.
pub proof fn grow_with_coming_breaks(
  was: Sheet,
  sheet: Sheet,
  time: ShiftTime,
  plaza: Layout,
  except: Str,
) {
  require identical(sheet.layout, was.layout)
  require every id, held in was.breaks { held.relief == except or sheet.breaks.get(id) == held }
  require every id, held in sheet.breaks {
    was.breaks.get(id) == held or not held.has_begun(sheet.layout, time.now)
  }

  claim every relief, minute in left_by(was, time, plaza) {
    relief == except or minute <= (left_by(sheet, time, plaza).get(relief) else 0)
  }

  prove every _, held in was.breaks {
    is_behind_them(was, held, time.now) or not is_behind_them(sheet, held, time.now)
  }
}
