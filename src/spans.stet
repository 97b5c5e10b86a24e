// Arithmetic on lists of spans that are in order, such as a relief's hours.
import ../share/shifts { Span }
import ./sheet { are_in_order }

pub fn part_from(span: Span, minute: Int) -> Span? {
  if minute < span.to { Span { from: max(span.from, minute), to: span.to } } else { none }
}

// Spans that touch become one, so that the relief needn't go back to the office between them.
pub fn joined(spans: [Span], added: Span) -> List<Span> {
  proved require are_in_order(spans)
  claim are_in_order(result)
  claim every minute: Int {
    is_on(result, minute) == (is_on(spans, minute) or added.has(minute))
  }

  var apart = List<Span>(), whole = added
  for at, span in spans {
    invariant are_in_order(apart) and come_before(apart, spans[at..])
    invariant whole.from <= added.from and added.to <= whole.to
    invariant whole.to == added.to or come_before([whole], spans[at..])
    invariant every kept in apart { kept.to < whole.from or whole.to < kept.from }

    if span.to < added.from or added.to < span.from {
      apart.push(span)
    } else {
      whole = Span { from: min(whole.from, span.from), to: max(whole.to, span.to) }
    }
  }

  apart.push(whole)
  apart.sorted_by(span => span.from)
}

pub fn without(spans: [Span], removed: Span) -> List<Span> {
  proved require are_in_order(spans)
  claim are_in_order(result)
  claim every minute: Int {
    is_on(result, minute) == (is_on(spans, minute) and not removed.has(minute))
  }

  claim every span in result { span.to <= removed.from or removed.to <= span.from }
  claim every span in spans { keeps_start(result, span, removed.from) }

  var left = List<Span>()
  for at, span in spans {
    invariant are_in_order(left) and come_before(left, spans[at..])

    invariant every done in spans[..at] { keeps_start(left, done, removed.from) }

    if span.from < removed.from {
      left.push(Span { from: span.from, to: min(span.to, removed.from) })
    }

    if part_from(span, removed.to) is some(rest) { left.push(rest) }
  }

  left
}

pub spec fn is_on(spans: [Span], minute: Int) -> Bool {
  any span in spans { span.from <= minute < span.to }
}

spec fn come_before(earlier: [Span], later: [Span]) -> Bool {
  every first in earlier {
    every second in later { first.to < second.from }
  }
}

// The part of the span that's before this minute is still in one piece.
spec fn keeps_start(spans: [Span], span: Span, minute: Int) -> Bool {
  minute <= span.from
    or any kept in spans { kept.from == span.from and kept.to == min(span.to, minute) }
}
