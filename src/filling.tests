import tasks
import server/scenarios { kill, start, wait }
import ../share/allowance { BreakKind }
import ../share/shifts { Minute }
import ./account { signed_in }
import ./caps
import ./crew {
  at, collector, in_lane, morning, raj_tomorrow, relief, supervisor, tomorrow, Worker,
}
import ./history { news }
import ./hours
import ./lanes
import ./layout { Place }
import ./main { play }
import ./people
import ./plaza { change_plaza, set_spacing }
import ./sheet { span }

with scenarios

fn planned(
  collector: Worker,
  kind: BreakKind,
  lane: Place,
  from: Minute,
  relief: Worker,
) -> Booking {
  Booking {
    id: collector.own(kind),
    lane,
    span: span(from, from + kind.minutes),
    relief: relief.id,
  }
}

fn changes(worker: Worker) -> List<Text> {
  worker.send(Server.history.recent(worker.sheet)).map(entry => entry.text)
}

test "a fill adds its breaks with the reliefs shown, as one change, with one notice each" {
  play(() => {
    (raj, mo) = (raj_tomorrow(), relief("Mo", span(at(6), at(14)), sheet: tomorrow()))
    (ann, bo, cy, sue) = (in_lane("Ann", 3), in_lane("Bo", 4), in_lane("Cy", 5), supervisor())
    before = changes(ann)
    sue.send(Server.filling.confirm(tomorrow(), []))
    sue.send(Server.filling.confirm(tomorrow(), [
      planned(ann, :meal, 3, at(10), raj),
      planned(bo, :meal, 4, at(11), mo),
      planned(ann, :first_rest, 3, at(9), raj),
    ]))

    expect ann.breaks()
      == ["09:00 Ann lane 3 by Raj", "10:00 Ann lane 3 by Raj", "11:00 Bo lane 4 by Mo"]
    expect changes(ann)[0] == "The sheet was filled with 3 breaks." and changes(ann)[1..] == before
    expect news(ann)
      == ["The sheet was filled. New for you: Rest 1 at 09:00 with Raj, Meal at 10:00 with Raj."]
    expect news(raj) == ["The sheet was filled. New for you: 09:00 in lane 3, 10:00 in lane 3."]
    expect (news(bo).size, news(mo).size, news(cy).size, news(sue).size) == (1, 1, 0, 0)

    // It's an ordinary break now.
    expect ann.book(at(8)).span.from == at(8)
  })
}

test "if one break can no longer be added as shown, none is" {
  cause = each(
    "claimed",
    "lane",
    "left",
    "gap",
    "sibling",
    "busy",
    "cap",
    "hours",
    "disabled",
    "clock",
    "crossing",
  )
  play(() => {
    (raj, mo) = (relief("Raj", span(at(9), at(14))), relief("Mo", span(at(12), at(14))))
    (ann, bo, sue, admin) =
      (collector("Ann", 3), collector("Bo", 4), supervisor(), signed_in("admin"))
    plan = [
      planned(bo, :meal, 4, at(13), mo),
      planned(ann, :meal, 3, at(11), raj),
      planned(ann, :first_rest, 3, at(9, minute: 20), raj),
    ]
    reason = match cause {
      "claimed" => {
        _ = ann.book(at(11), kind: :meal)
        "Ann's Meal has been claimed."
      }
      "lane" => {
        ann.send(Server.lanes.take_lane(morning(), ann.id, 2))
        "Ann isn't in lane 3."
      }
      "left" => {
        ann.send(Server.lanes.leave(morning(), ann.id))
        "Ann isn't in lane 3."
      }
      "gap" => {
        set_spacing(admin, it => { it.gap = 90 })
        "Ann's 09:20 break wouldn't keep the gap."
      }
      "sibling" => {
        _ = ann.book(at(12, minute: 10), kind: :second_rest)
        "11:00 break wouldn't keep the gap."
      }
      "busy" => {
        _ = bo.book(at(11))
        "Raj can't make both this and Bo's 11:00 break in lane 4."
      }
      "cap" => {
        sue.send(Server.caps.set(morning(), span(at(9), at(10)), 0))
        "Nobody may be away"
      }
      "hours" => {
        raj.send(Server.hours.withdraw(morning(), raj.id, span(at(11), at(12))))
        "outside the relief's hours"
      }
      "disabled" => {
        sue.send(Server.people.set_disabled(raj.id, true))
        "outside the relief's hours"
      }
      "clock" => {
        wait(8m)
        "too soon"
      }
      else => {
        change_plaza(admin, it => { it.layout.lanes[5].crossing = 12 })
        "too soon"
      }
    }

    before = (sue.board().breaks, changes(sue), news(bo), news(mo))
    expect sue.send(Server.filling.confirm(morning(), plan)) fails e
      and e.code == "out_of_date"
      and e.message.contains(reason)
    expect (sue.board().breaks, changes(sue), news(bo), news(mo)) == before
  })
}

test "a plan that the server never made is held to the same rules" {
  play(() => {
    (raj, ann, sue) = (raj_tomorrow(), in_lane("Ann", 3), supervisor())
    meal = planned(ann, :meal, 3, at(10), raj)
    forged = each(
      meal,
      planned(ann, :first_rest, 3, at(8, minute: 1), raj),
      planned(ann, :first_rest, 3, at(9, minute: 5), raj),
      planned(ann, :first_rest, 3, at(8), ann),
      planned(sue, :first_rest, 3, at(8), raj),
      Booking { ..meal, id: ann.own(:first_rest), span: span(at(7), at(8)) },
    )

    expect sue.send(Server.filling.confirm(tomorrow(), [meal, forged])) fails e
      and e.code == "out_of_date"
    expect ann.breaks().is_empty()
  })
}

test "two supervisors and a collector race, and the sheet has one whole plan or none" {
  play(() => {
    simulate(only: [], () => {
      (raj, ann, sue) = (raj_tomorrow(), in_lane("Ann", 3), supervisor())
      clients = [copy sue.client, signed_in("admin")]
      plans = [at(7), at(8)].map(from => [
        planned(ann, :first_rest, 3, from, raj),
        planned(ann, :meal, 3, from + 120, raj),
      ])
      claiming = ann.claiming(at(11), kind: :meal)
      statuses = tasks.map_index(3, i => {
        if i == 2 { return ann.client.post_call(claiming).status() }
        clients[i].post_call(Server.filling.confirm(tomorrow(), plans[i])).status()
      })

      winner = statuses.find_where(status => status < 300) else panic("one has to win")
      expect statuses.count(status => status < 300) == 1
      expect ann.board().breaks.map(it => it.booking)
        == if winner == 2 { [planned(ann, :meal, 3, at(11), raj)] } else { plans[winner] }
    })
  })
}

test "a fill is saved whole and once, even if the server crashes or its disk fails" {
  play(() => {
    (raj, ann, sue) = (raj_tomorrow(), in_lane("Ann", 3), supervisor())
    plan = [planned(ann, :first_rest, 3, at(8), raj), planned(ann, :meal, 3, at(10), raj)]
    (filling, same_call) =
      (Server.filling.confirm(tomorrow(), plan), sue.client.with_header("idempotency-key", "fill"))
    _ = simulate(() => same_call.post_call(filling))
    expect (ann.breaks().size, news(ann).size) is (0, 0) | (2, 1)

    same_call.send(filling)
    kill()
    start([])
    expect ann.board().breaks.map(it => it.booking) == plan and news(ann).size == 1
  })
}
