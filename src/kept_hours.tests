// A relief who leaves during a break keeps the hours to finish it and walk back, and those are good
// for nothing else.
import calls { Seen }
import server/scenarios { wait }
import ./board { Booking }
import ./breaks
import ./crew { at, collector, morning, relief, supervisor, worker, Worker }
import ./handovers
import ./hours
import ./hours { hours_shown }
import ./main { play }
import ./sheet { span }
import ./takeovers

with scenarios

// Returns Raj, Ann and her meal at 09:58, as its drawer swap begins.
fn as_meal_begins() -> (Worker, Worker, Seen<Booking>) {
  (raj, ann) = (relief("Raj", span(at(9), at(14))), collector("Ann", 3))
  meal = Seen.of(ann.book(at(10), kind: :meal))
  wait(58m)
  (raj, ann, meal)
}

test "after a takeover, a new break goes to the stand-in, until the relief is signed up again" {
  play(() => {
    ((raj, ann, meal), mo, sue) = (as_meal_begins(), worker("Mo", :relief), supervisor())
    _ = sue.send(Server.takeovers.confirm(morning(), raj.id, mo.id))
    sue.send(Server.breaks.cancel(morning(), meal))

    openings = ann.send(Server.breaks.openings(morning(), ann.own(:first_rest)))
    expect openings.first_where(it => it.start == at(10, minute: 15))?.offer?.relief == "Mo"
    rest = Seen.of(ann.book(at(10, minute: 15)))
    expect ann.breaks() == ["10:15 Ann lane 3 by Mo"]
    expect hours_shown(sue) == ["Raj 09:00–09:58", "Mo 09:58–14:00"]
    expect sue.send(Server.handovers.reassign(morning(), rest, raj.id)) fails e
      and e.message == "That's outside the relief's hours, counting the walk there and back."

    sue.send(Server.hours.sign_up(morning(), raj.id, span(at(10), at(14))))
    sue.send(Server.handovers.reassign(morning(), rest, raj.id))
    expect ann.breaks() == ["10:15 Ann lane 3 by Raj"]
  })
}

test "a relief who has withdrawn gets no break in place of the one that they were finishing" {
  play(() => {
    (raj, ann, meal) = as_meal_begins()
    (_, sue) = (relief("Mo", span(at(9), at(14))), supervisor())
    raj.send(Server.hours.withdraw(morning(), raj.id, span(each(at(9), at(10)), at(14))))
    sue.send(Server.breaks.cancel(morning(), meal))

    rest = Seen.of(ann.book(at(10, minute: 15)))
    expect ann.breaks() == ["10:15 Ann lane 3 by Mo"]
    expect sue.send(Server.handovers.reassign(morning(), rest, raj.id)) fails e
      and e.kind is :invalid
  })
}

test "a relief who hasn't withdrawn keeps all their hours when a break that has begun is canceled" {
  play(() => {
    (_, ann, meal) = as_meal_begins()
    supervisor().send(Server.breaks.cancel(morning(), meal))
    _ = ann.book(at(10, minute: 15))
    expect ann.breaks() == ["10:15 Ann lane 3 by Raj"] and hours_shown(ann) == ["Raj 09:00–14:00"]
  })
}
