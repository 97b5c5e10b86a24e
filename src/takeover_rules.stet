// What a takeover has to do to a sheet, in the words of NOTES.md. Claims are made of these.
import ../share/allowance { BreakId }
import ../share/shifts { longest_shift }
import ./duty_rules { has_given_up, is_needed_at }
import ./open_sheet { OpenSheet }
import ./reach_rules { is_in_reach }
import ./sheet { Break, Sheet }
import ./spans { is_on }

pub spec fn is_taken_over(was: OpenSheet, sheet: Sheet, relief: Str, stand_in: Str) -> Bool {
  sheet.differs_only_in_hours_and_breaks(was.sheet)
    and passes_breaks(was, sheet, relief, stand_in)
    and passes_hours(was, sheet, relief, stand_in)
    and has_given_up(sheet, relief, was.time.now, longest_shift)
    and can_make_new_stops(was, sheet)
}

// The stand-in has each of the relief's coming breaks, with no request. No other has changed.
pub spec fn passes_breaks(was: OpenSheet, sheet: Sheet, relief: Str, stand_in: Str) -> Bool {
  every id: BreakId {
    if was.sheet.breaks.get(id) is some(held)
        and held.relief == relief
        and was.time.now < held.span.from - was.sheet.layout.swap {
      sheet.breaks.get(id) == Break { lane: held.lane, span: held.span, relief: stand_in }
    } else {
      sheet.breaks.get(id) == was.sheet.breaks.get(id)
    }
  }
}

pub spec fn passes_hours(was: OpenSheet, sheet: Sheet, relief: Str, stand_in: Str) -> Bool {
  (given, own, now) = (was.sheet.hours_of(relief), was.sheet.hours_of(stand_in), was.time.now)
  (every minute: Int {
    is_on(sheet.hours_of(stand_in), minute)
      == (is_on(own, minute) or (is_on(given, minute) and now <= minute))
  })
    and (every minute: Int {
      is_on(sheet.hours_of(relief), minute)
        == (is_on(given, minute) and is_needed_at(was, relief, minute))
    })
    and every other: Text {
      other == relief or other == stand_in or sheet.has_same_hours(was.sheet, other)
    }
}

// Each break that has passed is held to the finished sheet, and not just to those before it.
pub spec fn can_make_new_stops(was: OpenSheet, sheet: Sheet) -> Bool {
  every id, held in sheet.breaks {
    was.sheet.breaks.get(id) == held or is_in_reach(was.with_sheet(sheet), id, held)
  }
}

// The harm that a takeover mustn't do: a collector loses a break or finds it moved, or a relief who
// had no part in it has a different day.
pub proof fn nobody_else_is_put_out(was: OpenSheet, sheet: Sheet, relief: Str, stand_in: Str) {
  require is_taken_over(was, sheet, relief, stand_in)
  claim every id, held in was.sheet.breaks {
    sheet.breaks.get(id) is some(kept) and kept.span == held.span and kept.lane == held.lane
  }

  claim every id, held in sheet.breaks {
    held.relief == stand_in or was.sheet.breaks.get(id) == held
  }

  claim every id, held in was.sheet.breaks { held.relief == relief or sheet.breaks.get(id) == held }
}
