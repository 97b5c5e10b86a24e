// Test helpers that read and measure a page.
import test_tabs { BoundingBox, BrowserTab, css }

// Gives the first and the last of each unbroken run of columns that the selector matches.
pub fn runs(tab: BrowserTab, selector: Str) -> List<Text> {
  var found = List<(Text, Text)>(), was_matched = false
  for column in 1..=tab.count(css(".opening")) {
    cell = css(".own .track > {selector}:nth-child({column}) button")
    is_matched = tab.count(cell) == 1
    if is_matched {
      clock = Text(tab.name_of(cell).first_bytes(5))
      first = if was_matched and found.pop() is some(run) { run.0 } else { copy clock }
      found.push((first, clock))
    }

    was_matched = is_matched
  }

  found.map(((first, last)) => "{first}–{last}")
}

pub fn is_inside(inner: BoundingBox, outer: BoundingBox) -> Bool {
  outer.x <= inner.x
    and inner.x + inner.width <= outer.x + outer.width
    and outer.y <= inner.y
    and inner.y + inner.height <= outer.y + outer.height
}
