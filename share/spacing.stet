// How breaks are spread through a shift. This closes no time, but guides the highlights and fills.
import ./allowance { BreakKind }
import ./shifts { Span, step }

pub const latest_in_window = 480

// Minutes since the shift began, whatever the clocks do meanwhile.
pub type Elapsed = Int
  where 0 <= it <= latest_in_window and it % step == 0, "Choose 0:00 to 8:00, in steps of 5."

// When a kind of break should start. Both ends are included.
pub data Window { from: Elapsed, to: Elapsed } where from <= to, "A window can't run backward."

// The minutes that there should be from the end of a collector's break to the start of their next.
pub type Gap = Int where 0 <= it <= 120 and it % step == 0, "Enter 0 to 120 minutes, in steps of 5."

pub data Spacing { first_rest: Window, meal: Window, second_rest: Window, gap: Gap }

pub fn usual_spacing() -> Spacing {
  Spacing {
    first_rest: Window { from: 60, to: 180 },
    meal: Window { from: 180, to: 300 },
    second_rest: Window { from: 315, to: 435 },
    gap: 45,
  }
}

pub fn Spacing.window(self, kind: BreakKind) -> Window {
  match kind {
    :first_rest => @first_rest
    :meal => @meal
    :second_rest => @second_rest
  }
}

// How many minutes before or after the window a break would start.
pub fn Window.distance(self, start: Int) -> Int {
  claim (result == 0) == (@from <= start <= @to)

  max(0, max(@from - start, start - @to))
}

// This is in half minutes, since the middle may fall between two.
pub fn Window.distance_from_middle(self, start: Int) -> Int { (2 * start - @from - @to).abs() }

// Whether two breaks of one collector's are far enough apart, whichever comes first.
pub fn Spacing.keeps_gap(self, a: Span, b: Span) -> Bool {
  max(b.from - a.to, a.from - b.to) >= @gap
}

// How well a time would spread its collector's breaks, best first. An ideal one keeps the gap, and
// is in its window too.
pub type Spread = ideal | keeps_gap | crowded

// In minutes. Anyone who goes longer without a break is short, even if they've claimed them all.
pub const longest_fair_stretch = 240

// The most minutes that a collector with these breaks, in any order, works without one. It counts
// from the shift's start, and to its end.
pub fn longest_stretch(breaks: [Span], shift_length: Int) -> Int {
  var longest = stretch_from(0, breaks, shift_length)
  for span in breaks {
    longest = max(longest, stretch_from(span.to, breaks, shift_length))
  }

  longest
}

fn stretch_from(minute: Int, breaks: [Span], shift_length: Int) -> Int {
  var end = shift_length
  for span in breaks {
    if minute <= span.from < end { end = span.from }
  }

  end - minute
}
