import tasks
import server/scenarios { kill, start, wait }
import ./crew { at, collector, morning, relief, supervisor, worker, Worker }
import ./hours { hours_shown }
import ./main { play }
import ./sheet { span }

with scenarios

fn raj_on_duty() -> Worker { relief("Raj", span(at(9), at(14))) }

test "a collector claims a break, moves it and gives it back" {
  play(() => {
    (_, ann) = (raj_on_duty(), collector("Ann", 3))
    expect ann.send(ann.claiming(at(10))) == "Raj"
    expect ann.book(at(12), kind: :meal).span == span(at(12), at(12, minute: 30))
    moved = ann.book(at(11))
    expect ann.breaks() == ["11:00 Ann lane 3 by Raj", "12:00 Ann lane 3 by Raj"]

    ann.send(Server.breaks.cancel(morning(), Seen.of(moved)))
    expect ann.breaks() == ["12:00 Ann lane 3 by Raj"]
  })
}

test "each mistaken claim is explained" {
  play(() => {
    (ann, jo, cy) = (collector("Ann", 3), collector("Jo", 10), worker("Cy", :collector))
    expect ann.book(at(10)) fails e and e.message.starts_with("No relief has signed up")
    _ = raj_on_duty()
    _ = ann.book(at(10))

    expect cy.book(at(11)) fails e and e.message == "Pick a lane first."
    expect jo.book(each(at(8), at(9))) fails e and e.message.contains("too soon")
    expect jo.book(at(9, minute: 15)) fails e and e.message.contains("counting the walk there")
    expect jo.book(each(at(11, minute: 1), 470, 600)) fails e and e.message.contains("five-minute")
    expect jo.book(at(10, minute: 20)) fails e
      and e.message == "Raj can't make both this and Ann's 10:00 break in lane 3."
  })
}

test "of four who race for the last opening, one gets it and the rest keep what they held" {
  play(() => {
    simulate(only: [], () => {
      _ = raj_on_duty()
      racers = [1, 2, 3, 4].map(lane => collector("C{lane}", lane))
      for i, racer in racers { _ = racer.book(at(10) + 20 * i) }

      claims = racers.map(racer => racer.claiming(at(13)))
      replies = tasks.map_index(racers.size, i => racers[i].client.post_call(claims[i]))
      expect replies.count(reply => reply.status() == 200) == 1
      for i, racer in racers {
        is_winner = replies[i].status() == 200
        expect racer.booking()?.span.from == if is_winner { at(13) } else { at(10) + 20 * i }
        expect is_winner or replies[i].contains("The break is still at")
      }
    })
  })
}

test "nobody but its collector or a supervisor changes a break" {
  play(() => {
    (raj, ann, bo) = (raj_on_duty(), collector("Ann", 3), collector("Bo", 4))
    canceling = Server.breaks.cancel(morning(), Seen.of(ann.book(at(10))))
    for other in [raj, bo] {
      expect other.send(ann.claiming(at(11))) fails e and e.kind is :forbidden
      expect other.send(ann.claiming(at(12), kind: :meal)) fails e and e.kind is :forbidden
      expect other.send(canceling) fails e and e.message == "You can only change your own breaks."
    }

    _ = supervisor().send(ann.claiming(at(11)))
    expect ann.breaks() == ["11:00 Ann lane 3 by Raj"]
  })
}

test "a screen that's out of date doesn't move or cancel a break" {
  play(() => {
    (_, ann) = (raj_on_duty(), collector("Ann", 3))
    before_any = ann.claiming(at(12))
    first = ann.book(at(10))
    expect ann.send(before_any) fails e and e.code == "changed_elsewhere"
    _ = ann.book(at(11))
    expect ann.send(Server.breaks.cancel(morning(), Seen.of(first))) fails e
      and e.code == "changed_elsewhere"
  })
}

test "once the drawer swap has begun, only a supervisor can cancel the break" {
  play(() => {
    (_, ann, sue) = (raj_on_duty(), collector("Ann", 3), supervisor())
    canceling = Server.breaks.cancel(morning(), Seen.of(ann.book(at(10))))
    wait(58m)
    expect ann.send(canceling) fails e and e.message.contains("already begun")
    expect sue.send(ann.claiming(at(12))) fails e and e.message.contains("already begun")
    sue.send(canceling)
    _ = ann.book(at(12))
  })
}

test "a relief can withdraw from any hours but promised cover" {
  play(() => {
    (raj, ann) = (raj_on_duty(), collector("Ann", 3))
    _ = ann.book(at(10))
    expect raj.send(Server.hours.withdraw(morning(), raj.id, span(at(9), at(14)))) fails e
      and e.message
        == "Raj has promised to cover Ann's 10:00 break in lane 3. The supervisor has to reassign it first."
    raj.send(Server.hours.withdraw(morning(), raj.id, span(at(13), at(14))))

    // In the middle of the break, he stays on until he's swapped back and walked to the office.
    wait(65m)
    raj.send(Server.hours.withdraw(morning(), raj.id, span(at(9), at(14))))
    expect hours_shown(raj) == ["Raj 09:00–10:21"]
  })
}

test "a move is saved whole and once, even if the server crashes or its disk fails" {
  play(() => {
    (_, ann) = (raj_on_duty(), collector("Ann", 3))
    _ = ann.book(at(12))
    (moving, same_call) = (ann.claiming(at(13)), ann.client.with_header("idempotency-key", "move"))
    _ = simulate(() => same_call.post_call(moving))
    expect ann.breaks().size == 1

    expect same_call.send(moving) == "Raj"
    kill()
    start([])
    expect ann.breaks() == ["13:00 Ann lane 3 by Raj"]
  })
}
