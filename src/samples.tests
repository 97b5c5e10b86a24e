// Test helpers that build times, breaks and sheets. A scene starts just after 09:00 on Monday
// 2027-03-01, three hours into the morning shift, at a plaza with the usual layout.
import time
import ../share/allowance { BreakId }
import ../share/shifts { Minute, SheetId, Shift, Span, Timeline }
import ./calendar { ShiftTime }
import ./layout { Layout, Place }
import ./open_sheet { OpenSheet }
import ./sheet { Break, Sheet }

pub fn sheet_of(day: Str, shift: Shift) -> SheetId {
  SheetId { day: time.Date.parse(day) else panic("not a date"), shift }
}

pub fn morning() -> SheetId { sheet_of("2027-03-01", :morning) }
pub fn afternoon() -> SheetId { sheet_of("2027-03-01", :afternoon) }
pub fn tomorrow() -> SheetId { sheet_of("2027-03-02", :morning) }

// The minute of the morning shift at which the clock shows this.
pub fn at(hour: Int, minute: Int = 0) -> Minute { (hour - 6) * 60 + minute }

pub fn span(from: Minute, to: Minute) -> Span { Span { from, to } }
pub fn rest_of(collector: Str) -> BreakId { BreakId { collector, kind: :first_rest } }
pub fn meal_of(collector: Str) -> BreakId { BreakId { collector, kind: :meal } }

pub fn rest(lane: Place, start: Minute, relief: Str = "raj") -> Break {
  Break { lane, span: span(start, start + 15), relief }
}

// Raj is on duty for the first four hours, and covers Ann's rest in lane 3 from minute 60 to 75.
pub fn sample_sheet() -> Sheet {
  var sheet = Sheet(layout.usual_layout())
  sheet.set_hours("raj", [span(0, 240)])
  sheet.book(rest_of("ann"), rest(3, 60))
  sheet
}

// The sheet as tomorrow morning's, at the minute `now`, when the plaza has this layout.
pub fn opened(
  sheet: Sheet,
  plaza: Layout,
  length: Minute,
  now: Int,
  overruns: Map<Text, Int> = Map(),
) -> OpenSheet {
  time = ShiftTime { timeline: Timeline { shift: :morning, length }, now }
  OpenSheet { id: tomorrow(), time, sheet, slower: sheet.layout.slowed_to(plaza), overruns }
}
