// Chooses the times and reliefs for a fill. It only proposes them, and `filling.confirm` decides.
// `settle` is what makes a plan keep the rules in NOTES.md, and the searches only make it better.
import random { Rng }
import ../share/shifts { Span }
import ../share/spacing { longest_fair_stretch, longest_stretch, Spacing }
import ./open_sheet { OpenSheet }
import ./pencil { Pencil }

// A search has a fixed length and seed, so one sheet always gets the same plan. These are what keep
// a plan for 30 lanes and 12 reliefs well within two seconds.
const rounds_per_break = 1_000
const most_rounds = 12_000

// When there isn't room for all, this is the order in which breaks get it.
type Priority = meal | only_rest | extra_rest

// Packing draws the breaks together, so that spare minutes add up to room for more.
type Goal = pack | spread

pub fn plan(open: OpenSheet, spacing: Spacing) -> Pencil {
  var pencil = Pencil(open, spacing), rng = random.new(0)
  rounds = min(rounds_per_break * pencil.spots.size, most_rounds)
  settle(edit pencil)

  // If not even one break has an opening, there's nothing to search for.
  if pencil.spots.all(spot => spot is none) { return pencil }
  search(edit pencil, edit rng, :pack, rounds / 2)
  search(edit pencil, edit rng, :spread, rounds)
  settle(edit pencil)
  pencil
}

// Goes on until no break that's left out has an opening, even at the cost of those that matter
// less, and none has a better spot. Each change adds a break or betters one, so this ends.
fn settle(edit pencil: Pencil) {
  forward = List.filled_by(pencil.spots.size, index => index)
  loop {
    before = copy pencil.spots
    for lesser in [Priority.only_rest, :extra_rest] {
      // Of a collector's two rests, the extra one is whichever is erased first.
      for order in [copy forward, forward.reversed()] {
        var trial = copy pencil
        for index in order {
          if Int(priority_of(trial, index)) >= Int(lesser) { trial.erase(index) }
        }

        refill(edit trial, order)
        if left_out(trial) < left_out(pencil) { pencil = trial }
      }
    }

    for index in forward {
      pencil.erase(index)
      place(edit pencil, index)
    }

    if pencil.spots == before { return }
  }
}

// Places each of these that's left out and has an opening, in order of priority.
fn refill(edit pencil: Pencil, order: [Int]) {
  for priority in Priority.all {
    for index in order {
      if pencil.spots[index] is none and priority_of(pencil, index) == priority {
        place(edit pencil, index)
      }
    }
  }
}

// Puts a break as near its window as it can go, then where its collector's longest stretch is
// shortest, and then where it adds the least walking.
fn place(edit pencil: Pencil, index: Int) {
  (window, minutes) = (pencil.needs[index].window, pencil.needs[index].id.kind.minutes)
  choices = pencil.choices(index)
  nearest = choices.map(it => window.distance(it.spot.start)).min() else return
  var spans = pencil.collectors_breaks(index)
  best = choices.filter(it => window.distance(it.spot.start) == nearest).min_by(it => {
    spans.push(Span { from: it.spot.start, to: it.spot.start + minutes })
    stretch = longest_stretch(spans, pencil.shift_length)
    _ = spans.pop()
    (stretch, it.extra_walk, it.workload, window.distance_from_middle(it.spot.start))
  })

  if best is some(choice) { pencil.put(index, choice.spot) }
}

fn priority_of(pencil: Pencil, index: Int) -> Priority {
  need = pencil.needs[index]
  if need.id.kind is :meal { return :meal }
  has_rest = need.has_claimed_rest
    or need.siblings.any(it => pencil.needs[it].id.kind != :meal and pencil.spots[it] is not none)
  if has_rest { :extra_rest } else { :only_rest }
}

// Counts the breaks that are left out, by priority. Someone with no rest counts twice as
// `only_rest`.
fn left_out(pencil: Pencil) -> (Int, Int, Int) {
  var counts = [0; 3]
  for index, spot in pencil.spots {
    if spot is none { counts[Int(priority_of(pencil, index))] += 1 }
  }

  (counts[0], counts[1], counts[2])
}

// Reworks a few breaks at a time, and ends with the best plan that it saw. To get out of a dead
// end, it also goes on from a worse plan, if that's as good as the one it had a while ago.
fn search(edit best: Pencil, edit rng: Rng, goal: Goal, rounds: Int) {
  var current = copy best, cost = cost_of(best, goal), least = cost
  var earlier = List.filled(1 + rounds / 100, cost)
  for round in 0..rounds {
    if goal is :pack and cost.0 == (0, 0, 0) { return }
    var trial = copy current
    rework(edit trial, edit rng, goal)
    found = cost_of(trial, goal)
    if found <= cost or found <= earlier[round % earlier.size] { (current, cost) = (trial, found) }
    if cost < least { (best, least) = (copy current, cost) }
    earlier[round % earlier.size] = cost
  }
}

// Lower is better, and each part outranks those after it.
fn cost_of(pencil: Pencil, goal: Goal) -> ((Int, Int, Int), Int, Int, Int, Int, Int, Int) {
  if goal is :pack {
    sprawl = 10 * pencil.walking() + pencil.spots.sum(spot => spot?.start else 0)
    return (left_out(pencil), sprawl, 0, 0, 0, 0, 0)
  }

  var outside = 0, minutes_outside = 0, overlong = 0, stretches = 0, turns = 0
  for index, need in pencil.needs {
    if pencil.spots[index] is some(spot) and need.window.distance(spot.start) > 0 {
      outside += 1
      minutes_outside += need.window.distance(spot.start)
    }

    // If all else is equal, the lower lanes go first.
    turns -= need.lane * (pencil.spots[index]?.start else 0)

    // Each collector counts once. Squares keep one of them from bearing everyone's wait.
    if need.siblings.any(sibling => sibling < index) { continue }
    stretch = longest_stretch(pencil.collectors_breaks(index), pencil.shift_length)
    if stretch > longest_fair_stretch { overlong += 1 }
    stretches += stretch * stretch
  }

  (left_out(pencil), outside, overlong, minutes_outside, stretches, pencil.walking(), turns)
}

// Where a reworked break goes, of the times that are nearest its window.
type Pull = best | early | late | nearby

// Erases a few breaks, and pencils them in again with a few that were left out.
fn rework(edit pencil: Pencil, edit rng: Rng, goal: Goal) {
  var order = few_related(pencil, edit rng)
  was = copy pencil.spots
  for index in order { pencil.erase(index) }

  rng.shuffle(edit order)
  if rng.chance(0.3) {
    way = if rng.chance(0.5) { 1 } else { -1 }
    order.sort_by(index => way * pencil.needs[index].position)
  }

  if rng.chance(0.5) { order.sort_by(index => Int(priority_of(pencil, index))) }
  pull = if goal is :pack { Pull.early } else { Pull.all[rng.below(Pull.all.size)] }
  for index in order {
    if pull is :best {
      place(edit pencil, index)
      continue
    }

    target = match pull {
      :early => 0
      :late => pencil.shift_length
      else => (was[index]?.start else rng.below(pencil.shift_length)) + rng.between(-15, 15)
    }

    window = pencil.needs[index].window
    found = pencil.choices(index).min_by(it => {
      distance = if goal is :pack { 0 } else { window.distance(it.spot.start) }
      (distance, (it.spot.start - target).abs() + it.extra_walk)
    })

    if found is some(choice) { pencil.put(index, choice.spot) }
  }
}

// Picks breaks that may be in each other's way: close in time, and perhaps on the plaza or in one
// relief's route. It adds some that are left out.
fn few_related(pencil: Pencil, edit rng: Rng) -> List<Int> {
  first = rng.below(pencil.spots.size)
  around = pencil.spots[first]?.start else rng.below(pencil.shift_length)
  relief = if rng.chance(0.5) { pencil.spots[first]?.relief } else { none }
  walk_weight = 5 * rng.below(3)
  var ranked = List<(Int, Int)>(), missing = List<Int>()
  for index, spot in pencil.spots {
    if spot is none { missing.push(index) }
    if spot is some(it) and (relief is none or relief == it.relief) {
      walk = (pencil.needs[index].position - pencil.needs[first].position).abs()
      ranked.push(((it.start - around).abs() + walk_weight * walk + rng.below(30), index))
    }
  }

  ranked.sort()
  ranked.truncate(1 + rng.below(8))
  var picked = Set.of(ranked.map(it => it.1) + rng.sample(missing, min(missing.size, 4)))
  if rng.chance(0.3) {
    for sibling in pencil.needs[first].siblings { picked.add(sibling) }
  }

  picked.into_list()
}
