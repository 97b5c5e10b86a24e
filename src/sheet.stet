// One shift's sheet. Only this module can change one, and the claims under its type are proved of
// every function here, so no other code can confirm a break that its relief can't reach.
part sheet_rules

import server/store
import ../share/allowance { BreakId, Cap }
import ../share/shifts { Span }
import ./layout { Layout, office, Place }

// The collector is away for `span`. Their relief is also in the booth just before and after that,
// while they swap drawers.
pub data Break { lane: Place, span: Span, relief: Text, is_handover_asked: Bool = false }

// Why a sheet won't take a change.
pub type Refusal =
  | no_such_lane
  | lane_taken(Text)
  | too_soon
  | nobody_on_duty
  | all_busy
  | off_duty
  | relief_busy(BreakId)
  | walking_back(relief: Text, until: Int)
  | overlaps(BreakId)
  | capped(Cap)
  | too_many_at(Int)
  | promised(BreakId)
  | lane_in_use(Place)
  | stranded(BreakId)

// A sheet has at most a few hundred breaks, so testing each pair of them is cheap.
pub type Sheet {
  pub readonly layout: Layout,
  pub readonly posts: Map<Text, Place> = Map(),       // each collector's lane
  pub readonly hours: Map<Text, List<Span>> = Map(),  // by relief
  pub readonly caps: List<Cap> = [],
  pub readonly breaks: Map<BreakId, Break> = Map(),

  // By relief, the times that they've been withdrawn from, but that stay among their hours so that
  // they can finish a break. No other break may use them.
  pub readonly withdrawn: Map<Text, List<Span>> = Map(),
}
  claim every _, lane in @posts { 1 <= lane <= @layout.lanes.size }
  // allow(slow-guard): A sheet is small.
  claim every a, first in @posts {
    every b, second in @posts { a == b or first != second }
  }
  // allow(slow-guard): A sheet is small.
  claim every _, spans in @hours { are_in_order(spans) }
  // allow(slow-guard): A sheet is small.
  claim every _, spans in @withdrawn { are_in_order(spans) }
  // allow(slow-guard): A sheet is small.
  claim every _, held in @breaks { is_reachable(@layout, @hours, held) }
  // allow(slow-guard): A sheet is small.
  claim every a, first in @breaks {
    every b, second in @breaks {
      a == b or (is_walkable(@layout, first, second) and take_turns(@layout, a, first, b, second))
    }
  }
  // allow(slow-guard): A sheet is small.
  claim every cap in @caps {
    every minute in cap.span.from..cap.span.to { away_count(@breaks, minute) <= cap.limit }
  }

pub Sheet is store.Row

pub fn Sheet.new(layout: Layout) -> Sheet { Sheet { layout } }

// Any request for a handover was the old relief's, so it's dropped.
pub fn Break.given_to(self, relief: Str) -> Break { Break { lane: @lane, span: @span, relief } }

pub fn Break.is_same_stop(self, other: Break) -> Bool {
  @lane == other.lane and @span == other.span and @relief == other.relief
}

// The minute by which its relief has to be at the booth.
pub fn Break.arrival(self, layout: Layout) -> Int { @span.from - layout.swap }

// The minute at which its relief may leave the booth.
pub fn Break.release(self, layout: Layout) -> Int { @span.to + layout.swap }

// A break begins with its first drawer swap.
pub fn Break.has_begun(self, layout: Layout, now: Int) -> Bool { @arrival(layout) <= now }

pub fn Sheet.hours_of(self, relief: Str) -> List<Span> {
  // Other claims call this, so only these would notice a mistake in it.
  claim if @hours.get(relief) is some(spans) { result == spans } else { result.is_empty() }
  claim are_in_order(result)

  @hours.get(relief) else []
}

pub fn Sheet.withdrawn_from(self, relief: Str) -> List<Span> {
  claim if @withdrawn.get(relief) is some(spans) { result == spans } else { result.is_empty() }
  claim are_in_order(result)

  @withdrawn.get(relief) else []
}

// Returns the span of its relief's hours in which a break starts.
pub fn Sheet.hours_during(self, held: Break) -> Span? {
  claim every span in @hours_of(held.relief) { span.has(held.span.from) == (result == span) }
  claim if result is some(span) { @hours_of(held.relief).has(span) }

  @hours_of(held.relief).first_where(span => span.has(held.span.from))
}

pub fn Sheet.away_at(self, minute: Int) -> Int {
  claim result == away_count(@breaks, minute)

  @breaks.values().count(held => held.span.has(minute))
}

// The other breaks of this one's collector, in any lane.
pub fn Sheet.siblings(self, id: BreakId) -> Map<BreakId, Break> {
  @breaks.filter((other, _) => other.collector == id.collector and other != id)
}

pub fn Sheet.collector_in(self, lane: Place) -> Text? {
  @posts.filter_map((collector, post) => if post == lane { some(collector) } else { none }).first()
}

// Puts a collector in a lane, and takes them out of any other.
pub fn Sheet.post(edit self, collector: Str, lane: Place) {
  claim succeeds == is_free_for(old self, collector, lane)
  claim if fails { identical(self, old self) } else { @posts.get(collector) == lane }
  claim identical(self, Sheet { ..old self, posts: @posts })
  claim every other: Text {
    other == collector or @posts.get(other) == (old @posts).get(other)
  }

  if not @layout.has_lane(lane) { fail Refusal.no_such_lane }
  for other, post in @posts {
    if other != collector and post == lane { fail Refusal.lane_taken(other) }
  }

  @posts[collector] = lane
}

pub fn Sheet.unpost(edit self, collector: Str) {
  claim not @posts.has(collector)
  claim identical(self, Sheet { ..old self, posts: @posts })
  claim every other: Text {
    other == collector or @posts.get(other) == (old @posts).get(other)
  }

  @posts.swap_remove(collector)
}

// Confirms a break. If the collector held that one at another time, it moves.
pub fn Sheet.book(edit self, id: BreakId, wanted: Break) {
  claim succeeds == (has_room(old self, id, wanted) and has_cover(old self, id, wanted))
  claim if fails { identical(self, old self) } else { @breaks.get(id) == wanted }
  claim identical(self, Sheet { ..old self, breaks: @breaks })
  claim every other: BreakId {
    other == id or @breaks.get(other) == (old @breaks).get(other)
  }

  @check_room(id, wanted)
  @check_cover(id, wanted)
  @breaks[id] = wanted
}

pub fn Sheet.cancel(edit self, id: BreakId) {
  claim not @breaks.has(id)
  claim identical(self, Sheet { ..old self, breaks: @breaks })
  claim every other: BreakId {
    other == id or @breaks.get(other) == (old @breaks).get(other)
  }

  @breaks.swap_remove(id)
}

// Fails unless the collector could be away from this lane then, whoever covered it.
pub fn Sheet.check_room(self, id: BreakId, wanted: Break) {
  claim succeeds == has_room(self, id, wanted)

  @check_turns(@layout, id, wanted)
  @check_caps(id, wanted.span)
}

// Fails if, with this layout's swaps, the break would want a booth or a collector that another has.
pub fn Sheet.check_turns(self, layout: Layout, id: BreakId, wanted: Break) {
  claim succeeds == waits_its_turn(self, layout, id, wanted)

  for other, held in @breaks {
    if other != id and runs_into(layout, other, held, id, wanted) { fail Refusal.overlaps(other) }
  }
}

fn Sheet.check_caps(self, id: BreakId, span: Span) {
  claim succeeds == has_room_under_caps(self, id, span)

  held = @breaks.get(id)?.span
  for cap in @caps {
    for minute in max(cap.span.from, span.from)..min(cap.span.to, span.to) {
      // A break that's being moved doesn't count against itself.
      own = if held is some(old_span) and old_span.has(minute) { 1 } else { 0 }
      if @away_at(minute) - own >= cap.limit { fail Refusal.capped(cap) }
    }
  }
}

// Fails unless the break's relief could fit it into their hours, among their other breaks.
pub fn Sheet.check_cover(self, id: BreakId, wanted: Break) {
  claim succeeds == has_cover(self, id, wanted)

  if not @layout.has_lane(wanted.lane) { fail Refusal.no_such_lane }
  spans = @hours.get(wanted.relief) else fail Refusal.off_duty
  if not fits_hours(@layout, spans, wanted) { fail Refusal.off_duty }

  for other, held in @breaks {
    if other != id and held.relief == wanted.relief and not leaves_time(@layout, held, wanted) {
      fail Refusal.relief_busy(other)
    }
  }
}

// Replaces a relief's hours, unless that would leave a break of theirs without cover.
pub fn Sheet.set_hours(edit self, relief: Str, spans: List<Span>) {
  proved require are_in_order(spans)
  claim succeeds == keeps_promises(old self, relief, spans)
  claim if fails { identical(self, old self) } else { @hours_of(relief) == spans }
  claim identical(self, Sheet { ..old self, hours: @hours })
  claim every other: Text {
    other == relief or @hours.get(other) == (old @hours).get(other)
  }

  for id, held in @breaks {
    if held.relief == relief and not fits_hours(@layout, spans, held) { fail Refusal.promised(id) }
  }

  if spans.is_empty() { @hours.swap_remove(relief) } else { @hours[relief] = spans }
}

pub fn Sheet.set_withdrawn(edit self, relief: Str, spans: List<Span>) {
  proved require are_in_order(spans)
  claim @withdrawn_from(relief) == spans
  claim identical(self, Sheet { ..old self, withdrawn: @withdrawn })
  claim every other: Text {
    other == relief or @withdrawn.get(other) == (old @withdrawn).get(other)
  }

  if spans.is_empty() { @withdrawn.swap_remove(relief) } else { @withdrawn[relief] = spans }
}

// Replaces the caps, unless more breaks are already confirmed than one of them allows.
pub fn Sheet.set_caps(edit self, caps: List<Cap>) {
  claim succeeds == is_under_caps(old @breaks, caps)
  claim if fails { identical(self, old self) } else { identical(self, Sheet { ..old self, caps }) }

  for cap in caps {
    for minute in cap.span.from..cap.span.to {
      if @away_at(minute) > cap.limit { fail Refusal.too_many_at(minute) }
    }
  }

  @caps = caps
}

// Replaces the layout, unless a lane that's in use would go, or a break would be out of reach.
pub fn Sheet.set_layout(edit self, layout: Layout) {
  claim succeeds == suits(old self, layout)
  claim if fails {
    identical(self, old self)
  } else {
    identical(self, Sheet { ..old self, layout })
  }

  for _, lane in @posts {
    if not layout.has_lane(lane) { fail Refusal.lane_in_use(lane) }
  }

  for id, held in @breaks {
    if not layout.has_lane(held.lane) { fail Refusal.lane_in_use(held.lane) }
    spans = @hours.get(held.relief) else fail Refusal.stranded(id)
    if not fits_hours(layout, spans, held) { fail Refusal.stranded(id) }
    for other, second in @breaks {
      is_late = held.relief == second.relief and not leaves_time(layout, held, second)
      if other != id and (is_late or runs_into(layout, id, held, other, second)) {
        fail Refusal.stranded(id)
      }
    }
  }

  @layout = layout
}

// Whether the two breaks would want one booth or one collector at once.
fn runs_into(layout: Layout, a: BreakId, first: Break, b: BreakId, second: Break) -> Bool {
  gap = max(second.span.from - first.span.to, first.span.from - second.span.to)
  (first.lane == second.lane or a.collector == b.collector) and gap < 2 * layout.swap
}

fn fits_hours(layout: Layout, spans: [Span], wanted: Break) -> Bool {
  claim result == spans.any(span => is_within(layout, span, wanted))

  walk = layout.walk(office, wanted.lane)
  (sets_out, is_back) = (wanted.arrival(layout) - walk, wanted.release(layout) + walk)
  spans.any(span => span.from <= sets_out and is_back <= span.to)
}

fn leaves_time(layout: Layout, a: Break, b: Break) -> Bool {
  gap = max(b.arrival(layout) - a.release(layout), a.arrival(layout) - b.release(layout))
  gap >= layout.walk(a.lane, b.lane)
}
