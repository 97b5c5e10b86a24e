// What a change to a relief's hours has to do. Claims are made of these, and the code doesn't call
// them.
import ./layout { Layout, office }
import ./open_sheet { OpenSheet }
import ./sheet { Break, Sheet }
import ./spans { is_on }

// The minute has passed, or is one in which they finish a break that has begun and walk back.
pub spec fn is_needed_at(open: OpenSheet, relief: Str, minute: Int) -> Bool {
  (layout, now) = (open.sheet.layout, open.time.now)
  minute < now or any _, held in open.sheet.breaks {
    held.relief == relief and held.span.from - layout.swap <= now and minute < back_at(layout, held)
  }
}

// No new break can use any of these minutes: each is gone from their hours, or marked as withdrawn.
pub spec fn has_given_up(sheet: Sheet, relief: Str, from: Int, to: Int) -> Bool {
  every minute in from..to {
    not is_on(sheet.hours_of(relief), minute) or is_on(sheet.withdrawn_from(relief), minute)
  }
}

pub spec fn changes_only_hours(was: OpenSheet, open: OpenSheet, relief: Str) -> Bool {
  identical(open, OpenSheet { ..was, sheet: open.sheet })
    and open.sheet.differs_only_in_hours_and_breaks(was.sheet)
    and identical(open.sheet.breaks, was.sheet.breaks)
    and every other: Text {
      other == relief or open.sheet.has_same_hours(was.sheet, other)
    }
}

pub spec fn back_at(layout: Layout, held: Break) -> Int {
  held.span.to + layout.swap + layout.walk(held.lane, office)
}
