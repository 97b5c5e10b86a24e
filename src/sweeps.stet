// For the proofs of `State.rules`. Some mutations go through every sheet that hasn't ended, and
// these say how little they do to each.
import time
import ../share/allowance { BreakId }
import ../share/shifts { SheetId }
import ./calendar
import ./open_sheet { OpenSheet }
import ./overruns { grow_with_coming_breaks }
import ./reach_rules { is_in_reach, stays_in_reach }
import ./sheet { Break, Sheet }
import ./state { id_of, key_of, SheetKey, State }

// Breaks may have been given back, and hours and caps changed. No break has lost its collector.
pub spec fn only_trims(before: State, after: State, now: Moment) -> Bool {
  keeps_the_past(before, after, now) and every key: SheetKey {
    if before.sheets.row(key) is some(was) and after.sheets.row(key) is some(sheet) {
      identical(sheet, was) or is_trimmed(was, sheet, before.time_of(key, now).now)
    }
  }
}

pub spec fn is_trimmed(was: Sheet, sheet: Sheet, minute: Int) -> Bool {
  identical(sheet.layout, was.layout) and every id, held in sheet.breaks {
    was.breaks.get(id) == held
      and (sheet.posts.get(id.collector) == was.posts.get(id.collector)
        or held.has_begun(sheet.layout, minute))
  }
}

pub spec fn only_lays_out(before: State, after: State, now: Moment) -> Bool {
  keeps_the_past(before, after, now) and every key: SheetKey {
    if before.sheets.row(key) is some(was) and after.sheets.row(key) is some(sheet) {
      identical(sheet.breaks, was.breaks) and identical(sheet.posts, was.posts)
    }
  }
}

pub spec fn only_passes_on(before: State, after: State, relief: Str, now: Moment) -> Bool {
  keeps_the_past(before, after, now)
    and every key: SheetKey { passes_on_at(before, after, key, relief, now) }
}

// The prover won't suppose that calls in a spec function return, so this says that they do.
spec fn passes_on_at(before: State, after: State, key: SheetKey, relief: Str, now: Moment) -> Bool {
  was = before.sheets.row(key) else return true
  sheet = after.sheets.row(key) else return true
  identical(sheet, was)
    or (before.overruns_into(key, now) returns _
      and opened(before, key, was, now) returns _
      and is_passed_on(opened(before, key, was, now), sheet, relief))
}

// What `open_sheet.to_read` gives for a saved sheet. Only claims call this.
fn opened(db: State, key: SheetKey, sheet: Sheet, now: Moment) -> OpenSheet {
  claim identical(result.sheet, sheet) and identical(result.time, db.time_of(key, now))
  claim identical(result.slower, sheet.layout.slowed_to(db.plaza.layout))
  claim identical(result.overruns, db.overruns_into(key, now))

  OpenSheet {
    id: id_of(key),
    time: db.time_of(key, now),
    sheet,
    slower: sheet.layout.slowed_to(db.plaza.layout),
    overruns: db.overruns_into(key, now),
  }
}

// The only breaks that have changed are this relief's coming ones. Each is gone, or has kept its
// time and lane, and has another relief who can get there. Nobody else's hours have changed.
pub spec fn is_passed_on(was: OpenSheet, sheet: Sheet, relief: Str) -> Bool {
  identical(sheet.layout, was.sheet.layout)
    and identical(sheet.posts, was.sheet.posts)
    and (every other: Text { other == relief or sheet.has_same_hours(was.sheet, other) })
    and every id: BreakId {
      sheet.breaks.get(id) == was.sheet.breaks.get(id)
        or (was.sheet.breaks.get(id) is some(held)
          and held.relief == relief
          and was.time.now < held.span.from - was.sheet.layout.swap
          and if sheet.breaks.get(id) is some(passed) {
            passed.relief != relief
              and passed == Break { lane: held.lane, span: held.span, relief: passed.relief }
              and is_in_reach(was.with_sheet(sheet), id, passed)
          })
    }
}

// Passing on some breaks and then others is the same as passing them all on.
pub proof fn passing_on_adds_up(
  first: State,
  second: State,
  third: State,
  relief: Str,
  now: Moment,
) {
  require only_passes_on(first, second, relief, now) and only_passes_on(second, third, relief, now)
  claim only_passes_on(first, third, relief, now)

  prove every key: SheetKey { passes_on_at(first, third, key, relief, now) } by {
    if first.sheets.row(key) is some(a)
        and second.sheets.row(key) is some(b)
        and third.sheets.row(key) is some(c)
        and opened(first, key, a, now) returns earlier
        and opened(second, key, b, now) returns later {
      overruns_only_grow(first, second, relief, key, now)
      adds_up_on_sheet(earlier, later, c, relief)
    }
  }
}

// The other reliefs only gain breaks, so none of them is back any sooner.
proof fn overruns_only_grow(first: State, second: State, relief: Str, key: SheetKey, now: Moment) {
  require only_passes_on(first, second, relief, now)
  claim if first.overruns_into(key, now) returns earlier
      and second.overruns_into(key, now) returns later {
    every other, is_back in earlier { other == relief or is_back <= (later.get(other) else 0) }
  }

  if first.overruns_into(key, now) returns _
      and id_of(key).previous() is some(previous)
      and first.sheets.row(key_of(previous)) is some(was)
      and second.sheets.row(key_of(previous)) is some(sheet)
      and not identical(sheet, was) {
    time = first.time_of(key_of(previous), now)
    grow_with_coming_breaks(was, sheet, time, first.plaza.layout, relief)
  }
}

proof fn adds_up_on_sheet(first: OpenSheet, second: OpenSheet, third: Sheet, relief: Str) {
  require identical(second.slower, first.slower) and second.time.now == first.time.now
  require every other, is_back in first.overruns {
    other == relief or (second.overruns.get(other) is some(until) and is_back <= until)
  }

  claim if is_passed_on(first, second.sheet, relief) and is_passed_on(second, third, relief) {
    is_passed_on(first, third, relief)
  }

  if is_passed_on(first, second.sheet, relief) and is_passed_on(second, third, relief) {
    prove every id, held in third.breaks {
      first.sheet.breaks.get(id) == held or is_in_reach(first.with_sheet(third), id, held)
    } by {
      stays_in_reach(first.with_sheet(second.sheet), third, id)
    }
  }
}

spec fn keeps_the_past(before: State, after: State, now: Moment) -> Bool {
  identical(after.plaza, before.plaza) and keeps_history(before, after) and every key: SheetKey {
    identical(after.sheets.row(key), before.sheets.row(key))
      or (before.sheets.row(key) is not none
        and after.sheets.row(key) is not none
        and before.time_of(key, now).stage() != :ended)
  }
}

pub spec fn keeps_history(before: State, after: State) -> Bool {
  every key: (time.Date, Int, Text) {
    before.history.row(key) is none or identical(after.history.row(key), before.history.row(key))
  }
}

pub spec fn is_unfinished(db: State, id: SheetId, now: Moment) -> Bool {
  db.sheets.row(key_of(id)) is not none
    and calendar.shift_time(db.plaza.zone, id, now).stage() != :ended
}
