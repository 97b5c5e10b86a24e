// A slow, plain model of a sheet, written from NOTES.md. It walks each route a lane at a time,
// counts heads a minute at a time, and calls none of the code that it checks.
import random { Rng }
import ../share/allowance { BreakId, BreakKind, Cap }
import ../share/shifts { longest_shift, Span }
import ../share/spacing { Spacing, Window }
import ./cover { Offer }
import ./layout { Lane, Layout }
import ./open_sheet { OpenSheet }
import ./overruns { held_up_until }
import ./rounds
import ./samples { opened, span }
import ./sheet { Break, Sheet }
import ./slower_times { misses_last_walk }

pub const shift_length = 240
const reliefs: List<Text> = ["mia", "raj", "zoe"]

// The sheet has `layout`, and the plaza may have changed since. `back_at` is when reliefs reach the
// office from the shift before, if they're still out as this one begins.
pub data Model {
  layout: Layout,
  plaza: Layout,
  hours: Map<Text, List<Span>> = Map(),
  caps: List<Cap> = [],
  breaks: Map<BreakId, Break> = Map(),
  back_at: Map<Text, Int> = Map(),
}

fn Model.minutes_between(self, a: Int, b: Int) -> Int {
  var minutes = 0
  for lane in min(a, b)..max(a, b) { minutes += @layout.lanes[lane].crossing }
  minutes
}

// The same sheet, with each crossing and the swap at the longer of its two times.
fn Model.slowed(self) -> Model {
  var slower = copy self
  slower.layout.swap = max(@layout.swap, @plaza.swap)
  for i, lane in @plaza.lanes {
    if i < @layout.lanes.size and lane.crossing > @layout.lanes[i].crossing {
      slower.layout.lanes[i].crossing = lane.crossing
    }
  }

  slower
}

// Lists where a relief has to be, in order: a place, the minute by which they're there, and the
// one at which they may leave. Each span of their hours begins and ends at the office.
fn Model.calls(self, relief: Str) -> List<(Int, Int, Int)> {
  var calls = List<(Int, Int, Int)>()
  own = @breaks.values().filter(held => held.relief == relief).sorted_by(held => held.span.from)
  for hours in @hours[relief] {
    calls.push((0, hours.from, hours.from))
    for held in own.filter(it => hours.from <= it.span.from < hours.to) {
      calls.push((held.lane, held.span.from - @layout.swap, held.span.to + @layout.swap))
    }

    calls.push((0, hours.to, hours.to))
  }

  calls
}

// Whether a break's relief can make the walk to it, if `way` is -1, or from it, if that's 1. Where
// that's to or from the office, they also have to be able to reach the booth that's beyond it.
// The same goes for an earlier break that starts after the minute `made_by`, which they may miss.
fn Model.makes_walk(self, held: Break, way: Int, made_by: Int = longest_shift) -> Bool {
  calls = @calls(held.relief)
  own = calls.find_where(it => it.0 != 0 and it.1 == held.span.from - @layout.swap) else never
  var at = own + way, is_past_office = false
  while calls.get(at) is some(call) {
    (first, second) = (calls[min(own, at)], calls[max(own, at)])
    is_due = call.0 != 0 or not is_past_office
    if is_due and first.2 + @minutes_between(first.0, second.0) > second.1 { return false }
    if call.0 == 0 {
      is_past_office = true
    } else if way == 1 or call.1 + @layout.swap <= made_by {
      break
    }

    at += way
  }

  true
}

fn Model.route_length(self, relief: Str) -> Int {
  var minutes = 0, place = 0
  for call in @calls(relief) {
    (minutes, place) = (minutes + @minutes_between(place, call.0), call.0)
  }

  minutes
}

// Returns the minutes that a relief walks in the shift, or none if they'd be late for anything.
fn Model.walking(self, relief: Str) -> Int? {
  var left = @breaks.values().filter(held => held.relief == relief), walked = 0
  left.sort_by(held => held.span.from)
  for hours in @hours[relief] {
    var clock: Int = hours.from, place = 0
    while left.size > 0 and left[0].span.from < hours.to {
      held = left.remove(0)
      walk = @minutes_between(place, held.lane)
      if clock + walk + @layout.swap > held.span.from { return none }
      (clock, place, walked) = (held.span.to + @layout.swap, held.lane, walked + walk)
    }

    if clock + @minutes_between(place, 0) > hours.to { return none }
    walked += @minutes_between(place, 0)
  }

  if left.is_empty() { walked } else { none }
}

fn Model.is_in_booth(self, held: Break, minute: Int) -> Bool {
  held.span.from - @layout.swap <= minute < held.span.to + @layout.swap
}

fn Model.has_room(self, collector: Str, wanted: Break) -> Bool {
  for minute in wanted.span.from - @layout.swap..wanted.span.to + @layout.swap {
    var away = 0
    for id, held in @breaks {
      is_shared = id.collector == collector or held.lane == wanted.lane
      if is_shared and @is_in_booth(held, minute) { return false }
      if held.span.from <= minute < held.span.to { away += 1 }
    }

    is_full = @caps.any(cap => cap.span.from <= minute < cap.span.to and away >= cap.limit)
    if is_full and wanted.span.from <= minute < wanted.span.to { return false }
  }

  true
}

// Whether the relief is somewhere on the plaza from which they'd be late, for all that we know.
fn Model.may_be_caught_out(self, slower: Model, wanted: Break, now: Int) -> Bool {
  own = @breaks.values().filter(held => held.relief == wanted.relief)
  for minute in now..wanted.span.from {
    if own.any(held => @is_in_booth(held, minute)) { return false }
  }

  if not @hours[wanted.relief].any(hours => hours.from <= now) { return false }
  for place in 0..=@layout.lanes.size {
    arrives = now + 1 + slower.minutes_between(place, wanted.lane)
    if arrives + slower.layout.swap > wanted.span.from { return true }
  }

  false
}

fn Model.is_held_up(self, held: Break) -> Bool {
  @back_at.get(held.relief) is some(minute)
    and minute + @minutes_between(0, held.lane) + @layout.swap > held.span.from
}

pub fn Model.best_offer(self, id: BreakId, lane: Int, time: Span, now: Int) -> Offer? {
  var slower = @slowed()
  slower.breaks.swap_remove(id)
  if not slower.has_room(id.collector, Break { lane, span: time, relief: "" }) { return none }
  @best_relief(id, lane, time, now)
}

// Whether this very relief could be given the break.
pub fn Model.allows(self, id: BreakId, wanted: Break, now: Int) -> Bool {
  alone = Model { ..self, hours: @hours.filter((relief, _) => relief == wanted.relief) }
  alone.best_offer(id, wanted.lane, wanted.span, now) is not none
}

fn Model.best_relief(self, id: BreakId, lane: Int, time: Span, now: Int) -> Offer? {
  var without_it = copy self, ranked = List<(Int, Int, Text)>()
  without_it.breaks.swap_remove(id)
  slower = without_it.slowed()
  for relief, _ in @hours {
    var with_it = copy without_it
    with_it.breaks[id] = Break { lane, span: time, relief }
    if with_it.walking(relief) is none { continue }
    (wanted, slower_with_it) = (with_it.breaks[id], with_it.slowed())
    if not slower_with_it.makes_walk(wanted, -1, made_by: now + @layout.swap)
        or not slower_with_it.makes_walk(wanted, 1) {
      continue
    }

    if without_it.may_be_caught_out(slower, wanted, now) or slower.is_held_up(wanted) { continue }
    extra_walk = slower_with_it.route_length(relief) - slower.route_length(relief)
    ranked.push((extra_walk, without_it.breaks.values().count(it => it.relief == relief), relief))
  }

  (extra_walk, _, relief) = try ranked.min()
  Offer { relief, extra_walk }
}

// Returns the breaks that the relief had to come, which have each been passed on or canceled.
pub fn Model.dismiss(edit self, relief: Str, now: Int) -> List<BreakId> {
  @hours.swap_remove(relief)
  coming = @breaks
    .filter((_, held) => held.relief == relief and now < held.span.from - @layout.swap)
    .keys()
    .sorted_by(id => @breaks[id].span.from)
  for id in coming {
    held = @breaks.swap_remove(id) else never
    offer = @best_relief(id, held.lane, held.span, now) else continue
    @breaks[id] = Break { lane: held.lane, span: held.span, relief: offer.relief }
  }

  coming
}

// Returns the sheet after a takeover. It's none if the relief has no hours to give up, or if on
// that sheet the stand-in can't make one of the breaks.
pub fn Model.taken_over(self, relief: Str, stand_in: Str, now: Int) -> Model? {
  var after = copy self, passed = List<BreakId>(), is_back = now
  for id, held in @breaks {
    if held.relief != relief { continue }
    if now < held.span.from - @layout.swap {
      after.breaks[id] = Break { lane: held.lane, span: held.span, relief: stand_in }
      passed.push(id)
    } else {
      is_back = max(is_back, held.span.to + @layout.swap + @minutes_between(held.lane, 0))
    }
  }

  after.hours[relief] = runs_of(minute => @works_at(relief, minute) and minute < is_back)
  after.hours[stand_in] =
    runs_of(minute => @works_at(stand_in, minute) or (@works_at(relief, minute) and minute >= now))
  if after.hours[relief] == @hours[relief] { return none }

  alone = Model { ..after, hours: after.hours.filter((other, _) => other == stand_in) }
  for id in passed {
    _ = try alone.best_relief(id, @breaks[id].lane, @breaks[id].span, now)
  }

  after
}

fn Model.works_at(self, relief: Str, minute: Int) -> Bool {
  (@hours.get(relief) else []).any(hours => hours.from <= minute < hours.to)
}

fn runs_of(is_on: fn(Int) -> Bool) -> List<Span> {
  var runs = List<Span>(), from = 0
  for minute in 0..=shift_length {
    if is_on(minute) { continue }
    if from < minute { runs.push(span(from, minute)) }
    from = minute + 1
  }

  runs
}

// Half of these have short crossings, since little fits on the others.
pub fn any_layout(edit rng: Rng) -> Layout {
  var lanes = List<Lane>()
  longest = if rng.chance(0.5) { 2 } else { 15 }
  for _ in 0..1 + rng.below(6) { lanes.push(Lane { crossing: 1 + rng.below(longest) }) }
  Layout { lanes, swap: 1 + rng.below(if longest == 2 { 3 } else { 10 }) }
}

pub fn any_spacing(edit rng: Rng, latest: Int = 480) -> Spacing {
  var windows = List<Window>()
  for _ in 0..3 {
    from = 5 * rng.below(latest / 5 + 1)
    windows.push(Window { from, to: min(latest, from + 5 * rng.below(30)) })
  }

  Spacing {
    first_rest: windows[0],
    meal: windows[1],
    second_rest: windows[2],
    gap: 5 * rng.below(latest / 20 + 1),
  }
}

// There are up to three spans, and a gap between them can be as short as a minute.
fn any_hours(edit rng: Rng) -> List<Span> {
  var spans = List<Span>(), from = rng.below(60)
  for _ in 0..rng.below(4) {
    to = min(from + 20 + rng.below(200), shift_length)
    if from < to { spans.push(span(from, to)) }
    from = to + 1 + rng.below(20)
  }

  spans
}

pub fn any_overruns(edit rng: Rng) -> Map<Text, Int> {
  var back_at = Map<Text, Int>()
  for relief in reliefs {
    if rng.chance(0.3) { back_at[relief] = 1 + rng.below(100) }
  }

  back_at
}

pub fn any_model(edit rng: Rng) -> Model {
  layout = any_layout(edit rng)
  var model = Model { layout, plaza: layout }
  for relief in reliefs { model.hours[relief] = any_hours(edit rng) }
  for _ in 0..rng.below(3) {
    from = rng.below(shift_length)
    model.caps.push(Cap { span: span(from, from + 1 + rng.below(90)), limit: rng.below(3) })
  }

  model
}

// A sheet on which some breaks are claimed, with its model. It may be under way, and have kept an
// older layout, and some of its collectors may have changed lanes.
pub fn any_sheet(edit rng: Rng) -> (OpenSheet, Model) {
  var model = any_model(edit rng), sheet = Sheet(model.layout)
  for relief, spans in model.hours { sheet.set_hours(relief, spans) }
  sheet.set_caps(model.caps)
  lanes = model.layout.lanes.size
  for lane in 1..=lanes {
    if rng.chance(0.85) { sheet.post("{lane}", lane) }
  }

  for _ in 0..rng.below(20) {
    id = BreakId { collector: "{1 + rng.below(lanes)}", kind: BreakKind.all[rng.below(3)] }
    lane = if rng.chance(0.2) { 1 + rng.below(lanes) } else { sheet.posts.get(id.collector) else 1 }
    start = 5 * rng.below(40)
    time = span(start, start + id.kind.minutes)
    offer = model.best_offer(id, lane, time, -1) else continue
    model.breaks[id] = Break { lane, span: time, relief: offer.relief }
    sheet.book(id, model.breaks[id])
  }

  if rng.chance(0.3) { model.plaza = any_layout(edit rng) }
  now = if rng.chance(0.5) { -60 } else { rng.below(150) }
  model.back_at = any_overruns(edit rng)
  (opened(sheet, model.plaza, shift_length, now, overruns: model.back_at), model)
}

// Each round lets some time pass, compares every time for one break, and books one that's open.
// Now and then the plaza changes, and the sheet keeps its layout.
test "the times offered, their reliefs and their walking are the model's" (seed: u32) {
  set_time_limit(2m)
  var rng = random.new(seed)
  var model = any_model(edit rng), sheet = Sheet(model.layout), now = -20
  for relief, spans in model.hours { sheet.set_hours(relief, spans) }
  sheet.set_caps(model.caps)

  for _ in 0..16 {
    now += rng.below(20)
    if rng.chance(0.2) { model.plaza = any_layout(edit rng) }
    if rng.chance(0.2) { model.back_at = any_overruns(edit rng) }
    was = opened(sheet, model.plaza, shift_length, now, overruns: model.back_at)
    id = BreakId { collector: "{rng.below(5)}", kind: BreakKind.all[rng.below(3)] }
    lane = 1 + rng.below(model.layout.lanes.size)
    var open = List<Break>()
    for start in 0..=shift_length - id.kind.minutes by 5 {
      time = span(start, start + id.kind.minutes)
      found: Offer? = some(cover.best_offer(was, id, lane, time)) catch _ { none }
      expect found == model.best_offer(id, lane, time, now)
      if found is some(offer) { open.push(Break { lane, span: time, relief: offer.relief }) }
    }

    if rng.choice(open) is some(wanted) {
      sheet.book(id, wanted)
      model.breaks[id] = wanted
    } else {
      sheet.cancel(id)
      model.breaks.swap_remove(id)
    }

    (after, slower) = (OpenSheet { ..was, sheet }, was.slower)
    for held_id, held in model.breaks {
      (is_too_far, is_held_up) =
        (not model.slowed().makes_walk(held, -1), model.slowed().is_held_up(held))
      expect misses_last_walk(sheet, slower, held_id, held) == is_too_far
      expect (held_up_until(was.overruns, slower, held) is not none) == is_held_up
      is_coming = now < held.span.from - model.layout.swap
      expect cover.may_be_late(after, held_id, held) == (is_coming and (is_too_far or is_held_up))
    }

    for relief in reliefs {
      expect model.walking(relief) == rounds.walking(sheet, sheet.layout, relief)
      expect model.slowed().route_length(relief) == rounds.walking(sheet, slower, relief)
    }
  }
}
