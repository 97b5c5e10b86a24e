// The breaks that each collector gets in a shift, and the caps that limit them.
import ./shifts { Span }

pub table BreakKind | title: Str | minutes: Int {
  first_rest        | "Rest 1"   | 15
  meal              | "Meal"     | 30
  second_rest       | "Rest 2"   | 15
}

// A collector has at most one break of each kind on a sheet, so this names it.
pub data BreakId { collector: Text, kind: BreakKind }

// As in "No breaks" or "3 breaks", to begin a sentence.
pub fn count_of(breaks: Int) -> Text {
  if breaks == 0 { "No breaks" } else { breaks.with_noun("break", "breaks") }
}

pub type Limit = Int where 0 <= it <= 30, "Enter a number from 0 to 30."

// No more than `limit` collectors may be away at any minute of `span`.
pub data Cap { span: Span, limit: Limit }

pub fn Cap.text(self) -> Text {
  if @limit == 0 { "Nobody away" } else { "At most {@limit} away" }
}
