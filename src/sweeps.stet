// For the proofs of `State.rules`. Some mutations go through every sheet that hasn't ended, and
// these say how little they do to each.
import time
import ../share/allowance { BreakId }
import ../share/shifts { SheetId }
import ./calendar
import ./layout { Layout }
import ./sheet { Break, Sheet }
import ./slower_rules { is_in_reach, stays_in_reach }
import ./state { key_of, SheetKey, State }

// Breaks may have been given back, and hours and caps changed. No break has lost its collector.
pub spec fn only_trims(before: State, after: State, now: Moment) -> Bool {
  keeps_the_past(before, after, now) and every key: SheetKey {
    if before.sheets.row(key) is some(was) and after.sheets.row(key) is some(sheet) {
      identical(sheet, was) or is_trimmed(was, sheet, before.time_of(key, now).now)
    }
  }
}

pub spec fn is_trimmed(was: Sheet, sheet: Sheet, minute: Int) -> Bool {
  identical(sheet.layout, was.layout) and every id, held in sheet.breaks {
    was.breaks.get(id) == held
      and (sheet.posts.get(id.collector) == was.posts.get(id.collector)
        or held.has_begun(sheet.layout, minute))
  }
}

pub spec fn only_lays_out(before: State, after: State, now: Moment) -> Bool {
  keeps_the_past(before, after, now) and every key: SheetKey {
    if before.sheets.row(key) is some(was) and after.sheets.row(key) is some(sheet) {
      identical(sheet.breaks, was.breaks) and identical(sheet.posts, was.posts)
    }
  }
}

pub spec fn only_passes_on(before: State, after: State, relief: Str, now: Moment) -> Bool {
  keeps_the_past(before, after, now) and every key: SheetKey {
    if before.sheets.row(key) is some(was) and after.sheets.row(key) is some(sheet) {
      identical(sheet, was)
        or is_passed_on(
          was,
          sheet,
          was.layout.slowed_to(before.plaza.layout),
          relief,
          before.time_of(key, now).now,
        )
    }
  }
}

// The only breaks that have changed are this relief's coming ones. Each is gone, or has kept its
// time and lane, and has another relief who can get there. Nobody else's hours have changed.
pub spec fn is_passed_on(
  was: Sheet,
  sheet: Sheet,
  slower: Layout,
  relief: Str,
  minute: Int,
) -> Bool {
  identical(sheet.layout, was.layout)
    and identical(sheet.posts, was.posts)
    and (every other: Text { other == relief or sheet.has_same_hours(was, other) })
    and every id: BreakId {
      sheet.breaks.get(id) == was.breaks.get(id)
        or (was.breaks.get(id) is some(held)
          and held.relief == relief
          and minute < held.span.from - was.layout.swap
          and if sheet.breaks.get(id) is some(passed) {
            passed.relief != relief
              and passed == Break { lane: held.lane, span: held.span, relief: passed.relief }
              and is_in_reach(sheet, slower, id, passed, minute)
          })
    }
}

// Passing on some breaks and then others is the same as passing them all on.
pub proof fn passing_on_adds_up(
  first: State,
  second: State,
  third: State,
  relief: Str,
  now: Moment,
) {
  require only_passes_on(first, second, relief, now) and only_passes_on(second, third, relief, now)
  claim only_passes_on(first, third, relief, now)

  prove every key: SheetKey {
    if first.sheets.row(key) is some(was) and third.sheets.row(key) is some(sheet) {
      identical(sheet, was)
        or is_passed_on(
          was,
          sheet,
          was.layout.slowed_to(first.plaza.layout),
          relief,
          first.time_of(key, now).now,
        )
    }
  } by {
    if first.sheets.row(key) is some(a)
        and second.sheets.row(key) is some(b)
        and third.sheets.row(key) is some(c) {
      adds_up_on_sheet(
        a,
        b,
        c,
        a.layout.slowed_to(first.plaza.layout),
        relief,
        first.time_of(key, now).now,
      )
    }
  }
}

proof fn adds_up_on_sheet(a: Sheet, b: Sheet, c: Sheet, slower: Layout, relief: Str, minute: Int) {
  claim if is_passed_on(a, b, slower, relief, minute)
      and is_passed_on(b, c, slower, relief, minute) {
    is_passed_on(a, c, slower, relief, minute)
  }

  if is_passed_on(a, b, slower, relief, minute) and is_passed_on(b, c, slower, relief, minute) {
    prove every id, held in c.breaks {
      a.breaks.get(id) == held or is_in_reach(c, slower, id, held, minute)
    } by {
      stays_in_reach(b, c, slower, id, minute)
    }
  }
}

spec fn keeps_the_past(before: State, after: State, now: Moment) -> Bool {
  identical(after.plaza, before.plaza) and keeps_history(before, after) and every key: SheetKey {
    identical(after.sheets.row(key), before.sheets.row(key))
      or (before.sheets.row(key) is not none
        and after.sheets.row(key) is not none
        and before.time_of(key, now).stage() != :ended)
  }
}

pub spec fn keeps_history(before: State, after: State) -> Bool {
  every key: (time.Date, Int, Text) {
    before.history.row(key) is none or identical(after.history.row(key), before.history.row(key))
  }
}

pub spec fn is_unfinished(db: State, id: SheetId, now: Moment) -> Bool {
  db.sheets.row(key_of(id)) is not none
    and calendar.shift_time(db.plaza.zone, id, now).stage() != :ended
}
