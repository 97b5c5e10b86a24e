// Shifts, and time within one. A sheet counts minutes from the start of its shift, so a night needs
// no special case at midnight, or when the clocks change.
import time

pub table Shift | title: Str  | first_hour: Int {
  morning       | "Morning"   | 6
  afternoon     | "Afternoon" | 14
  night         | "Night"     | 22
}

// A night's sheet has the date on which it begins.
pub data SheetId { day: time.Date, shift: Shift }

// Traffic peaks at other times on weekends, so they have their own usual caps.
pub fn SheetId.is_weekend(self) -> Bool { @day.weekday() >= 6 }

// As in "weekday morning".
pub fn SheetId.kind_name(self) -> Text {
  "{if @is_weekend() { "weekend" } else { "weekday" }} {@shift.name}"
}

pub fn SheetId.next(self) -> SheetId? {
  match @shift {
    :morning => SheetId { day: @day, shift: :afternoon }
    :afternoon => SheetId { day: @day, shift: :night }
    :night => SheetId { day: try @day.plus_days(1), shift: :morning }
  }
}

pub fn SheetId.previous(self) -> SheetId? {
  match @shift {
    :morning => SheetId { day: try @day.plus_days(-1), shift: :night }
    :afternoon => SheetId { day: @day, shift: :morning }
    :night => SheetId { day: @day, shift: :afternoon }
  }
}

// A shift is eight hours long, or up to ten on the night when the clocks go back.
pub const longest_shift = 600

pub type Minute = Int where 0 <= it <= longest_shift

// The width of the grid's columns, in minutes.
pub const step = 5

// It includes the minute `from`, and ends as the minute `to` begins.
pub data Span { from: Minute, to: Minute } where from < to, "The end has to come after the start."

pub fn Span.has(self, minute: Int) -> Bool { @from <= minute < @to }

// At the minute `at`, the clocks jump forward by `by` minutes, or back if that's negative.
pub data ClockChange { at: Int, by: Int }

// What the plaza's clocks show during one shift.
pub data Timeline { shift: Shift, length: Minute, change: ClockChange? = none }

// Counts from the shift's first hour as a clock would, which skips or repeats some minutes.
pub fn Timeline.by_the_clock(self, minute: Int) -> Int {
  minute + if @change is some(change) and minute >= change.at { change.by } else { 0 }
}

// Finds the times of another day's span in this shift. It's none if the clocks skip them all. If
// they come twice, it runs from the first of them to the last.
pub fn Timeline.same_times(self, span: Span, other: Timeline) -> Span? {
  times = other.marks(1).filter(minute => span.has(minute)).map(it => other.by_the_clock(it))
  (earliest, latest) = (try times.min(), try times.max())
  minutes = @marks(1).filter(minute => earliest <= @by_the_clock(minute) <= latest)
  Span { from: try minutes.first(), to: (try minutes.last()) + 1 }
}

// Once the clocks have gone back, a time that has come before is marked, as in "01:15 (2nd)".
pub fn Timeline.clock(self, minute: Int) -> Text {
  of_day = (@shift.first_hour * 60 + @by_the_clock(minute)).floor_mod(24 * 60)
  is_repeat = @change is some(change) and change.at <= minute < change.at - change.by
  "{(of_day / 60).zero_pad(2)}:{(of_day % 60).zero_pad(2)}{if is_repeat { " (2nd)" } else { "" }}"
}

pub fn Timeline.times(self, span: Span) -> Text { "{@clock(span.from)}–{@clock(span.to)}" }

// Returns the start of the shift, and a minute every `apart` after it, short of the shift's end.
pub fn Timeline.marks(self, apart: Int) -> List<Minute> {
  var marks = List<Minute>()
  for i in 0..@length.ceil_div(apart) { marks.push(i * apart) }
  marks
}
