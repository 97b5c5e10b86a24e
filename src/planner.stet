// Chooses the times and reliefs for a fill. It only proposes them, and `filling.confirm` decides.
import ../share/shifts { Span }
import ../share/spacing { longest_stretch, Spacing }
import ./open_sheet { OpenSheet }
import ./pencil { Pencil }

// When there isn't room for all, this is the order in which breaks get it.
type Priority = meal | only_rest | extra_rest

pub fn plan(open: OpenSheet, spacing: Spacing) -> Pencil {
  var pencil = Pencil(open, spacing)
  settle(edit pencil)
  pencil
}

// Goes on until no break that's left out has an opening, even at the cost of those that matter
// less, and none has a better spot. Each change adds a break or betters one, so this ends.
fn settle(edit pencil: Pencil) {
  forward = List.filled_by(pencil.spots.size, index => index)
  loop {
    before = copy pencil.spots
    for lesser in [Priority.only_rest, :extra_rest] {
      // Of a collector's two rests, the extra one is whichever is erased first.
      for order in [copy forward, forward.reversed()] {
        var trial = copy pencil
        for index in order {
          if Int(priority_of(trial, index)) >= Int(lesser) { trial.erase(index) }
        }

        refill(edit trial, order)
        if left_out(trial) < left_out(pencil) { pencil = trial }
      }
    }

    for index in forward {
      pencil.erase(index)
      place(edit pencil, index)
    }

    if pencil.spots == before { return }
  }
}

// Places each of these that's left out and has an opening, in order of priority.
fn refill(edit pencil: Pencil, order: [Int]) {
  for priority in Priority.all {
    for index in order {
      if pencil.spots[index] is none and priority_of(pencil, index) == priority {
        place(edit pencil, index)
      }
    }
  }
}

// Puts a break as near its window as it can go, then where its collector's longest stretch is
// shortest, and then where it adds the least walking.
fn place(edit pencil: Pencil, index: Int) {
  (window, minutes) = (pencil.needs[index].window, pencil.needs[index].id.kind.minutes)
  choices = pencil.choices(index)
  nearest = choices.map(it => window.distance(it.spot.start)).min() else return
  var spans = pencil.other_breaks(index)
  best = choices.filter(it => window.distance(it.spot.start) == nearest).min_by(it => {
    spans.push(Span { from: it.spot.start, to: it.spot.start + minutes })
    stretch = longest_stretch(spans, pencil.shift_length)
    _ = spans.pop()
    (stretch, it.extra_walk, it.workload, window.distance_from_middle(it.spot.start))
  })

  if best is some(choice) { pencil.put(index, choice.spot) }
}

fn priority_of(pencil: Pencil, index: Int) -> Priority {
  need = pencil.needs[index]
  if need.id.kind is :meal { return :meal }
  has_rest = need.has_claimed_rest
    or need.siblings.any(it => pencil.needs[it].id.kind != :meal and pencil.spots[it] is not none)
  if has_rest { :extra_rest } else { :only_rest }
}

// Counts the breaks that are left out, by priority. Someone with no rest counts twice as
// `only_rest`.
fn left_out(pencil: Pencil) -> (Int, Int, Int) {
  var counts = [0; 3]
  for index, spot in pencil.spots {
    if spot is none { counts[Int(priority_of(pencil, index))] += 1 }
  }

  (counts[0], counts[1], counts[2])
}
