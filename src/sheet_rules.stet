// What has to be true of every sheet, in the words of NOTES.md. The sheet's claims are made of
// these. Its code doesn't call them, so that one slip can't change both.
part of sheet

// A relief's spans of hours are earliest first, and don't even touch.
pub fn are_in_order(spans: [Span]) -> Bool {
  every later in 0..spans.size {
    every earlier in 0..later { spans[earlier].to < spans[later].from }
  }
}

// The lane exists, and the whole trip is within hours that the relief signed up for.
fn is_reachable(layout: Layout, hours: Map<Text, List<Span>>, held: Break) -> Bool {
  1 <= held.lane <= layout.lanes.size
    and hours.get(held.relief) is some(spans)
    and spans.any(span => is_within(layout, span, held))
}

// In this span, the relief can walk out from the office, swap drawers, cover the break, swap again
// and walk back.
fn is_within(layout: Layout, span: Span, held: Break) -> Bool {
  span.from + layout.walk(office, held.lane) + layout.swap <= held.span.from
    and held.span.to + layout.swap + layout.walk(held.lane, office) <= span.to
}

// If the two breaks have the same relief, there's time between them to swap, walk and swap.
fn is_walkable(layout: Layout, first: Break, second: Break) -> Bool {
  first.relief != second.relief
    or are_apart(first, second, layout.swap + layout.walk(first.lane, second.lane) + layout.swap)
}

// If they're in the same lane, or the same collector's, not even their drawer swaps overlap.
fn take_turns(layout: Layout, a: BreakId, first: Break, b: BreakId, second: Break) -> Bool {
  (first.lane != second.lane and a.collector != b.collector)
    or are_apart(first, second, layout.swap + layout.swap)
}

fn are_apart(first: Break, second: Break, minutes: Int) -> Bool {
  first.span.to + minutes <= second.span.from or second.span.to + minutes <= first.span.from
}

fn away_count(breaks: Map<BreakId, Break>, minute: Int) -> Int {
  breaks.values().count(held => held.span.from <= minute < held.span.to)
}

// The rules would all hold if every break were refused. So `book` claims to accept each one that
// has both room and cover.
pub spec fn has_room(sheet: Sheet, id: BreakId, wanted: Break) -> Bool {
  has_room_under_caps(sheet, id, wanted.span) and waits_its_turn(sheet, sheet.layout, id, wanted)
}

pub spec fn waits_its_turn(sheet: Sheet, layout: Layout, id: BreakId, wanted: Break) -> Bool {
  every other, held in sheet.breaks { other == id or take_turns(layout, other, held, id, wanted) }
}

pub spec fn has_cover(sheet: Sheet, id: BreakId, wanted: Break) -> Bool {
  is_reachable(sheet.layout, sheet.hours, wanted)
    and every other, held in sheet.breaks { other == id or is_walkable(sheet.layout, held, wanted) }
}

spec fn has_room_under_caps(sheet: Sheet, id: BreakId, span: Span) -> Bool {
  every cap in sheet.caps {
    every minute in cap.span.from..cap.span.to {
      if span.from <= minute < span.to { others_away(sheet, id, minute) < cap.limit }
    }
  }
}

spec fn others_away(sheet: Sheet, id: BreakId, minute: Int) -> Int {
  is_away = sheet.breaks.get(id) is some(held) and held.span.from <= minute < held.span.to
  away_count(sheet.breaks, minute) - (if is_away { 1 } else { 0 })
}

// The sheet's other changes make the same promise: each is refused only if a rule would be broken.
spec fn is_free_for(sheet: Sheet, collector: Str, lane: Place) -> Bool {
  1 <= lane <= sheet.layout.lanes.size
    and every other, post in sheet.posts { other == collector or post != lane }
}

spec fn keeps_promises(sheet: Sheet, relief: Str, spans: [Span]) -> Bool {
  every _, held in sheet.breaks {
    held.relief != relief or spans.any(span => is_within(sheet.layout, span, held))
  }
}

spec fn is_under_caps(breaks: Map<BreakId, Break>, caps: [Cap]) -> Bool {
  every cap in caps {
    every minute in cap.span.from..cap.span.to { away_count(breaks, minute) <= cap.limit }
  }
}

spec fn suits(sheet: Sheet, layout: Layout) -> Bool {
  (every _, lane in sheet.posts { lane <= layout.lanes.size })
    and (every _, held in sheet.breaks { is_reachable(layout, sheet.hours, held) })
    and every a, first in sheet.breaks {
      every b, second in sheet.breaks {
        a == b or (is_walkable(layout, first, second) and take_turns(layout, a, first, b, second))
      }
    }
}

pub spec fn Sheet.differs_only_in_breaks(self, other: Sheet) -> Bool {
  identical(self, Sheet { ..other, breaks: @breaks })
}

pub spec fn Sheet.differs_only_in_hours_and_breaks(self, other: Sheet) -> Bool {
  identical(self, Sheet { ..other, hours: @hours, withdrawn: @withdrawn, breaks: @breaks })
}

pub spec fn Sheet.has_same_hours(self, other: Sheet, relief: Str) -> Bool {
  @hours.get(relief) == other.hours.get(relief)
    and @withdrawn.get(relief) == other.withdrawn.get(relief)
}

// The harm that the rules are there to prevent: a collector leaves a booth whose relief is still in
// another, so that one of the two stands empty.
pub proof fn no_relief_is_in_two_booths(sheet: Sheet, a: BreakId, b: BreakId, minute: Int) {
  claim if a != b and sheet.breaks.get(a) is some(first) and sheet.breaks.get(b) is some(second) {
    first.relief != second.relief or not (first.span.has(minute) and second.span.has(minute))
  }
}

// Routes and offers find a break's span of hours by its start, so only one span may hold that.
pub proof fn no_hours_overlap(sheet: Sheet, relief: Str, i: Int, j: Int, minute: Int) {
  spans = sheet.hours_of(relief)
  claim if i != j and spans.get(i) is some(first) and spans.get(j) is some(second) {
    not (first.has(minute) and second.has(minute))
  }
}
