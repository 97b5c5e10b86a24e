// A relief who leaves during a break stays on to finish it and walk back. Those hours are marked as
// withdrawn, and are good for nothing else.
import calls { Seen }
import random { Rng }
import server/scenarios { TestClient, wait }
import ../share/shifts { Span }
import ./admin { change_plaza, set_crossings, set_walk }
import ./board { Booking }
import ./breaks
import ./crew { changes, collector, hours_shown, raj_on_duty, relief, supervisor, Worker, worker }
import ./handovers
import ./hours
import ./logins { signed_in }
import ./main { play }
import ./people
import ./samples { at, morning, span }
import ./takeovers

with scenarios

// Returns Raj, Ann and her meal at 09:58, as its drawer swap begins.
fn as_meal_begins() -> (Worker, Worker, Seen<Booking>) {
  (raj, ann) = (raj_on_duty(), collector("Ann", 3))
  meal = Seen.of(ann.book(at(10), kind: :meal))
  wait(58m)
  (raj, ann, meal)
}

test "after a takeover, a new break goes to the stand-in, until the relief is signed up again" {
  play(() => {
    ((raj, ann, meal), mo, sue) = (as_meal_begins(), worker("Mo", :relief), supervisor())
    _ = sue.send(Server.takeovers.confirm(morning(), raj.id, mo.id))
    sue.send(Server.breaks.cancel(morning(), meal))

    openings = ann.openings()
    expect openings.first_where(it => it.start == at(10, minute: 15))?.offer?.relief == "Mo"
    rest = Seen.of(ann.book(at(10, minute: 15)))
    expect ann.breaks() == ["10:15 Ann lane 3 by Mo"]
    expect hours_shown(sue) == ["Raj 09:00–09:58", "Mo 09:58–14:00"]
    expect sue.send(Server.handovers.reassign(morning(), rest, raj.id)) fails e
      and e.message == "That's outside the relief's hours, counting the walk there and back."

    sue.send(Server.hours.sign_up(morning(), raj.id, span(at(10), at(14))))
    sue.send(Server.handovers.reassign(morning(), rest, raj.id))
    expect ann.breaks() == ["10:15 Ann lane 3 by Raj"]
  })
}

test "a relief who has withdrawn gets no break in place of the one that they were finishing" {
  play(() => {
    (raj, ann, meal) = as_meal_begins()
    (_, sue) = (relief("Mo", span(at(9), at(14))), supervisor())
    raj.send(Server.hours.withdraw(morning(), raj.id, span(each(at(9), at(10)), at(14))))
    sue.send(Server.breaks.cancel(morning(), meal))

    rest = Seen.of(ann.book(at(10, minute: 15)))
    expect ann.breaks() == ["10:15 Ann lane 3 by Mo"]
    expect sue.send(Server.handovers.reassign(morning(), rest, raj.id)) fails e
      and e.kind is :invalid
  })
}

test "a relief who hasn't withdrawn keeps all their hours when a break that has begun is canceled" {
  play(() => {
    (_, ann, meal) = as_meal_begins()
    supervisor().send(Server.breaks.cancel(morning(), meal))
    _ = ann.book(at(10, minute: 15))
    expect ann.breaks() == ["10:15 Ann lane 3 by Raj"] and hours_shown(ann) == ["Raj 09:00–14:00"]
  })
}

test "a relief who is in a break withdraws only from the hours that they don't need to finish it" {
  play(() => {
    (raj, _, _) = as_meal_begins()
    wait(7m)
    expect raj.send(
      Server.hours.withdraw(morning(), raj.id, span(at(10), at(10, minute: 30)))
    ) fails e and e.message == "Those hours have passed, or are needed to finish a break."
    expect hours_shown(raj) == ["Raj 09:00–14:00"]

    raj.send(Server.hours.withdraw(morning(), raj.id, span(at(10), at(10, minute: 45))))
    expect hours_shown(raj) == ["Raj 09:00–10:36", "Raj 10:45–14:00"]
    expect changes(raj)[0] == "Raj withdrew from 10:36–10:45."
  })
}

test "a relief who has withdrawn during a break is signed up again by standing in for another" {
  play(() => {
    (raj, ann) = (raj_on_duty(), collector("Ann", 3))
    _ = ann.book(at(10), kind: :meal)
    (mo, bo, sue) = (relief("Mo", span(at(9), at(14))), collector("Bo", 4), supervisor())
    wait(65m)
    raj.send(Server.hours.withdraw(morning(), raj.id, span(at(10, minute: 5), at(14))))
    expect bo.openings().first_where(it => it.start == at(10, minute: 35))?.offer?.relief == "Mo"

    _ = sue.send(Server.takeovers.confirm(morning(), mo.id, raj.id))
    expect hours_shown(sue) == ["Raj 09:00–14:00", "Mo 09:00–10:05"]
    _ = bo.book(at(10, minute: 35))
    expect bo.breaks() == ["10:00 Ann lane 3 by Raj", "10:35 Bo lane 4 by Raj"]
  })
}

test "signing up again frees the withdrawn hours that it covers, and no others" {
  play(() => {
    (raj, _, _) = as_meal_begins()
    bo = collector("Bo", 4)
    raj.send(Server.hours.withdraw(morning(), raj.id, span(at(9), at(14))))
    raj.send(Server.hours.sign_up(morning(), raj.id, span(at(10, minute: 36), at(14))))
    expect bo.book(at(10, minute: 35)) fails e and e.message.starts_with("No relief has signed up")

    // The minutes that have passed can't be signed up for, and don't matter.
    wait(32m)
    raj.send(Server.hours.sign_up(morning(), raj.id, span(at(10), at(14))))
    _ = bo.book(at(10, minute: 35))
  })
}

test "a canceled break's hours stay withdrawn, even if the walk to a later one now needs them" {
  play(() => {
    ((raj, ann, meal), sue) = (as_meal_begins(), supervisor())
    raj.send(Server.hours.withdraw(morning(), raj.id, span(at(9), at(14))))
    raj.send(Server.hours.sign_up(morning(), raj.id, span(at(10, minute: 36), at(14))))
    _ = collector("Jo", 10).book(at(10, minute: 55))
    set_walk(9)

    sue.send(Server.breaks.cancel(morning(), meal))
    expect hours_shown(sue) == ["Raj 09:00–14:00"]
    expect ann.book(at(10, minute: 15)) fails e and e.message.starts_with("No relief has signed up")
  })
}

// `is_willing` has the minutes that each relief has been signed up for and not withdrawn from. It
// goes by the calls that were accepted, whatever hours the sheet still shows.
data Shift {
  admin: TestClient,
  collectors: List<Worker>,
  reliefs: List<Worker>,
  is_willing: List<[Bool; 480]>,
}

fn Shift.note(edit self, relief: Int, times: Span, now: Int, is_willing: Bool) {
  for minute in max(times.from, now)..times.to { @is_willing[relief][minute] = is_willing }
}

fn any_span(now: Int, edit rng: Rng) -> Span {
  from = now - 5 + rng.below(30)
  span(from, if rng.chance(0.6) { at(14) } else { from + 1 + rng.below(60) })
}

// The relief gives up hours, in any of the ways that they can.
fn Shift.leave(edit self, relief: Int, edit rng: Rng) {
  (raj, mo, board) =
    (copy @reliefs[relief].id, copy @reliefs[1 - relief].id, @collectors[0].board())
  times = if rng.chance(0.5) { any_span(board.now, edit rng) } else { span(0, at(14)) }
  if times != span(0, at(14)) {
    @admin.send(Server.hours.withdraw(morning(), raj, times))
  } else if rng.chance(0.7) {
    _ = @admin.send(Server.takeovers.confirm(morning(), raj, mo))
    given = board.rounds.first_where(it => it.relief.id == raj)?.hours else []
    for hours in given { @note(1 - relief, hours, board.now, true) }
  } else {
    for is_disabled in [true, false] { @admin.send(Server.people.set_disabled(raj, is_disabled)) }
  }

  @note(relief, times, board.now, false)
}

// Anything that might make room in their withdrawn hours.
fn Shift.make_room(edit self, relief: Int, begun: Booking, edit rng: Rng) {
  match rng.below(6) {
    0 | 1 => {
      now = @collectors[0].board().now
      times = any_span(now, edit rng)
      @admin.send(Server.hours.sign_up(morning(), @reliefs[relief].id, times))
      @note(relief, times, now, true)
    }
    2 => set_crossings(@admin, 1)
    3 => change_plaza(@admin, plaza => { plaza.zone = "Atlantic/Azores" })  // an hour back
    else => @admin.send(Server.breaks.cancel(morning(), Seen.of(begun)))
  }
}

fn Shift.expect_only_the_willing(self) {
  ann = @collectors[0]
  swap = ann.board().swap
  for opening in ann.openings() {
    offer = opening.offer else continue
    is_willing = @is_willing[if offer.relief == "Raj" { 0 } else { 1 }]
    for minute in opening.start - swap..opening.start + 15 + swap { expect is_willing[minute] }
  }
}

test "whatever happens, a relief is only offered for times that they still stand signed up for" (
  seed: u32,
) {
  set_time_limit(5m)
  play(() => {
    var rng = random.new(seed)
    var shift = Shift {
      admin: signed_in("admin"),
      collectors: [1, 3, 6, 10].map(lane => collector("C{lane}", lane)),
      reliefs: ["Raj", "Mo"].map(name => relief(name, span(at(9), at(14)))),
      is_willing: [[true; 480], [true; 480]],
    }

    // In each round a meal begins, and its relief leaves.
    if rng.chance(0.3) { set_crossings(shift.admin, 5) }
    for ann in copy shift.collectors[1..] {
      openings = ann.openings(:meal)
      soonest = openings.first_where(it => it.offer is not none and it.start < at(12)) else break
      meal = ann.book(soonest.start, kind: :meal)
      wait(1m * (meal.span.from - 2 - ann.board().now + rng.below(10)))
      leaver = if meal.relief == shift.reliefs[0].id { 0 } else { 1 }
      _ = shift.leave(leaver, edit rng) catch refusal { expect refusal.kind is :invalid }
      for _ in 0..3 {
        shift.make_room(leaver, meal, edit rng)
        shift.expect_only_the_willing()
      }
    }
  })
}
