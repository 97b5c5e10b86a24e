// For the proofs of `State.rules`. Three mutations go through every sheet that hasn't ended, and
// these say how little they do to each.
import time
import ../share/shifts { SheetId }
import ./calendar
import ./sheet { Sheet }
import ./state { key_of, SheetKey, State }

// Breaks may have been given back, and hours and caps changed. No break has lost its collector.
pub spec fn only_trims(before: State, after: State, now: Moment) -> Bool {
  keeps_the_past(before, after, now) and every key: SheetKey {
    if before.sheets.row(key) is some(was) and after.sheets.row(key) is some(sheet) {
      identical(sheet, was) or is_trimmed(was, sheet, before.time_of(key, now).now)
    }
  }
}

pub spec fn is_trimmed(was: Sheet, sheet: Sheet, minute: Int) -> Bool {
  identical(sheet.layout, was.layout) and every id, held in sheet.breaks {
    was.breaks.get(id) == held
      and (sheet.posts.get(id.collector) == was.posts.get(id.collector)
        or held.has_begun(sheet.layout, minute))
  }
}

pub spec fn only_lays_out(before: State, after: State, now: Moment) -> Bool {
  keeps_the_past(before, after, now) and every key: SheetKey {
    if before.sheets.row(key) is some(was) and after.sheets.row(key) is some(sheet) {
      identical(sheet.breaks, was.breaks) and identical(sheet.posts, was.posts)
    }
  }
}

spec fn keeps_the_past(before: State, after: State, now: Moment) -> Bool {
  identical(after.plaza, before.plaza) and keeps_history(before, after) and every key: SheetKey {
    identical(after.sheets.row(key), before.sheets.row(key))
      or (before.sheets.row(key) is not none
        and after.sheets.row(key) is not none
        and before.time_of(key, now).stage() != :ended)
  }
}

pub spec fn keeps_history(before: State, after: State) -> Bool {
  every key: (time.Date, Int, Text) {
    before.history.row(key) is none or identical(after.history.row(key), before.history.row(key))
  }
}

pub spec fn is_unfinished(db: State, id: SheetId, now: Moment) -> Bool {
  db.sheets.row(key_of(id)) is not none
    and calendar.shift_time(db.plaza.zone, id, now).stage() != :ended
}
