import ./samples { span }

type Change { is_added: Bool, from: Int, length: Int } where 0 <= from <= 12, 1 <= length <= 6

test "hours are the minutes that were added and not removed, in as few spans as can be" (
  changes: List<Change>,
) {
  var spans = List<Span>(), is_on = [false; 20]
  for change in changes {
    changed = span(change.from, change.from + change.length)
    spans = if change.is_added { joined(spans, changed) } else { without(spans, changed) }
    for minute in changed.from..changed.to { is_on[minute] = change.is_added }

    for minute in 0..20 { expect spans.any(it => it.has(minute)) == is_on[minute] }
    for i in 1..spans.size { expect spans[i - 1].to < spans[i].from }
  }
}
