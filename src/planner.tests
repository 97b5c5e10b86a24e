// Holds plans to the rules in NOTES.md, by the plain model of a sheet.
import random { Rng }
import ../share/allowance { BreakId, BreakKind, Cap }
import ../share/shifts { Minute, Timeline }
import ../share/spacing { usual_spacing }
import ./board { Booking }
import ./cover
import ./layout { Layout, Place, usual_layout }
import ./model { any_sheet, any_spacing, Model, shift_length }
import ./samples { opened, span }
import ./sheet { Break, Sheet }

fn keeps_the_gap(model: Model, id: BreakId, time: Span, gap: Int) -> Bool {
  model.breaks.all((other, held) => {
    other == id
      or other.collector != id.collector
      or held.span.to + gap <= time.from
      or time.to + gap <= held.span.from
  })
}

// Lists the open times that keep the gap, each with the walking that it would add.
fn open_times(model: Model, open: OpenSheet, id: BreakId, gap: Int) -> List<(Span, Int)> {
  var found = List<(Span, Int)>()
  for start in 0..=open.time.timeline.length - id.kind.minutes by 5 {
    time = span(start, start + id.kind.minutes)
    if not keeps_the_gap(model, id, time, gap) { continue }
    offer = model.best_offer(id, open.sheet.posts[id.collector], time, open.time.now) else continue
    found.push((time, offer.extra_walk))
  }

  found
}

// How far a time is from the window, and then the longest stretch that it leaves its collector.
fn drawbacks(model: Model, id: BreakId, time: Span, spacing: Spacing) -> (Int, Int) {
  window = [spacing.first_rest, spacing.meal, spacing.second_rest][Int(id.kind)]
  own = model.breaks.filter((other, _) => other.collector == id.collector and other != id).values()
  var worked = 0, longest = 0
  for minute in 0..shift_length {
    worked = if time.has(minute) or own.any(held => held.span.has(minute)) { 0 } else { worked + 1 }
    longest = max(longest, worked)
  }

  ((time.from - Int(time.from).clamp(window.from, window.to)).abs(), longest)
}

fn without(model: Model, ids: [BreakId]) -> Model {
  Model { ..model, breaks: model.breaks.filter((id, _) => not ids.has(id)) }
}

fn rests_of(model: Model, collector: Str) -> Int {
  model.breaks.count((id, _) => id.collector == collector and id.kind != :meal)
}

fn check_plan(seed: u32) {
  var rng = random.new(seed)
  (open, before) = any_sheet(edit rng)

  // The model's shift is four hours long.
  spacing = any_spacing(edit rng, latest: shift_length)
  pencil = plan(open, spacing)
  var model = copy before
  var filled = copy open
  var added = List<BreakId>()
  var missed = List<BreakId>()
  for index, need in pencil.needs {
    it = pencil.booking(index) else {
      missed.push(need.id)
      continue
    }

    // Each could be claimed by hand with its relief, after the ones before it.
    wanted = Break { lane: it.lane, span: it.span, relief: it.relief }
    expect not model.breaks.has(it.id) and open.sheet.posts[it.id.collector] == it.lane
    expect model.allows(it.id, wanted, open.time.now)
    cover.check_time(filled, it.id, it.lane, it.span)
    cover.confirm(edit filled, it.id, wanted)
    model.breaks[it.id] = wanted
    added.push(it.id)
  }

  for collector, _ in open.sheet.posts {
    for kind in BreakKind.all {
      expect model.breaks.has(BreakId { collector, kind })
        != missed.has(BreakId { collector, kind })
    }
  }

  for id in added {
    held = model.breaks[id]
    expect keeps_the_gap(model, id, held.span, spacing.gap)
    walk = cover.offer(filled, id, held).extra_walk
    own = drawbacks(model, id, held.span, spacing)
    for (time, extra_walk) in open_times(model, open, id, spacing.gap) {
      expect (own, walk) <= (drawbacks(model, id, time, spacing), extra_walk)
    }
  }

  // Nothing that's left out has an opening, even with the breaks that matter less out of its way.
  rests = added.filter(id => id.kind != :meal)
  for id in missed {
    expect open_times(model, open, id, spacing.gap).is_empty()
    if id.kind is :meal {
      expect open_times(without(model, rests), open, id, spacing.gap).is_empty()
    } else if rests_of(model, id.collector) == 0 {
      for kind in [BreakKind.first_rest, :second_rest] {
        extra = rests.filter(it => it.kind == kind and rests_of(model, it.collector) == 2)
        expect open_times(without(model, extra), open, id, spacing.gap).is_empty()
      }
    }
  }
}

test "a plan can be claimed, keeps the gap, leaves out nothing that fits, and no move betters it" (
  seed: u32,
) {
  set_time_limit(5m)
  check_plan(seed)
}

// Plans tomorrow's morning at the usual plaza, where each relief has the same hours.
fn usual_plan(lanes: [Place], reliefs: Int, hours: Span, caps: List<Cap> = []) -> Pencil {
  var sheet = Sheet(usual_layout())
  for lane in lanes { sheet.post("{lane}", lane) }
  for relief in 0..reliefs { sheet.set_hours("{relief}", [hours]) }
  sheet.set_caps(caps)
  plan(opened(sheet, usual_layout(), 480, -60), usual_spacing())
}

fn bookings(pencil: Pencil) -> List<Booking> {
  List.filled_by(pencil.spots.size, index => index).filter_map(index => pencil.booking(index))
}

fn count_outside(added: [Booking]) -> Int {
  added.count(it => {
    (from, to) = [(60, 180), (180, 300), (315, 435)][Int(it.id.kind)]
    not (from <= it.span.from <= to)
  })
}

const all_lanes: [Place] = [1, 2, 3, 4, 5, 6, 7, 8, 9, 10]

fn rush_cap() -> List<Cap> { [Cap { span: span(60, 180), limit: 1 }] }

test "with ten lanes and three reliefs, all 30 breaks are in their windows" {
  added = bookings(usual_plan(all_lanes, 3, span(0, 480)))
  expect added.size == 30 and count_outside(added) == 0
}

test "three reliefs and a cap of 1 leave at most 4 breaks outside windows, and no long stretch" {
  added = bookings(usual_plan(all_lanes, 3, span(0, 480), caps: rush_cap()))
  expect added.size == 30 and count_outside(added) <= 4
  for lane in all_lanes {
    expect longest_stretch(added.filter(it => it.lane == lane).map(it => it.span), 480) <= 240
  }
}

test "two reliefs and a cap of 1 give at least 28 breaks, with a meal and a rest for everyone" {
  added = bookings(usual_plan(all_lanes, 2, span(0, 480), caps: rush_cap()))
  expect added.size >= 28
  for lane in all_lanes {
    kinds = added.filter(it => it.lane == lane).map(it => it.id.kind)
    expect kinds.has(:meal) and kinds.size >= 2
  }
}

// Each stop takes 5 minutes more than its break, and the walks leave about 455 minutes for them.
test "one relief for ten lanes gives everyone a meal, and then five of them a rest" {
  added = bookings(usual_plan(all_lanes, 1, span(0, 480)))
  rested = added.filter(it => it.id.kind != :meal).map(it => it.lane)
  expect added.size - rested.size == 10 and rested.size == 5 and Set.of(rested).size == 5
}

test "with room to spare, the stretches are as short as they can be, and one relief walks" {
  pencil = usual_plan([3], 2, span(0, 480))
  expect bookings(pencil).map(it => it.span.from) == [105, 225, 360] and pencil.walking() == 8
}

test "there's nothing to plan with no collectors, or no reliefs" {
  expect usual_plan([], 2, span(0, 480)).needs.is_empty()
  expect usual_plan([3], 0, span(0, 480)).spots == [none, none, none]
}
