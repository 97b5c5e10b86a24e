import tasks
import test_tabs { BrowserTab, css }
import server/scenarios { kill, start, wait }
import ./caps
import ./crew {
  collector, collector_tomorrow, hours_shown, raj_on_duty, raj_tomorrow, relief, supervisor, worker,
}
import ./hours
import ./main { play }
import ./samples { at, morning, span, tomorrow }
import ./screens { runs }

with scenarios

test "a collector claims a break, moves it and gives it back" {
  play(() => {
    (_, ann) = (raj_on_duty(), collector("Ann", 3))
    expect ann.send(ann.claiming(at(10))) == "Raj"
    expect ann.book(at(12), kind: :meal).span == span(at(12), at(12, minute: 30))
    moved = ann.book(at(11))
    expect ann.breaks() == ["11:00 Ann lane 3 by Raj", "12:00 Ann lane 3 by Raj"]

    ann.send(Server.breaks.cancel(morning(), Seen.of(moved)))
    expect ann.breaks() == ["12:00 Ann lane 3 by Raj"]
  })
}

test "each mistaken claim is explained" {
  play(() => {
    (ann, jo, cy) = (collector("Ann", 3), collector("Jo", 10), worker("Cy", :collector))
    expect ann.book(at(10)) fails e and e.message.starts_with("No relief has signed up")
    _ = raj_on_duty()
    _ = ann.book(at(10))

    expect cy.book(at(11)) fails e and e.message == "Pick a lane first."
    expect jo.book(each(at(8), at(9))) fails e and e.message.contains("too soon")
    expect jo.book(at(9, minute: 15)) fails e and e.message.contains("counting the walk there")
    expect jo.book(each(at(11, minute: 1), 470, 600)) fails e and e.message.contains("five-minute")
    expect jo.book(at(10, minute: 20)) fails e
      and e.message == "Raj can't make both this and Ann's 10:00 break in lane 3."
  })
}

test "a time at which every relief is busy or too far away says so, and names none of them" {
  play(() => {
    _ = (raj_tomorrow(), collector_tomorrow("Ann", 3).book(at(8)))
    _ = relief("Mo", span(at(6), at(14)), sheet: tomorrow())
    _ = collector_tomorrow("Bo", 4).book(at(8))
    jo = collector_tomorrow("Jo", 10)
    expect jo.breaks() == ["08:00 Ann lane 3 by Raj", "08:00 Bo lane 4 by Mo"]

    openings = Map.of(jo.openings(), it => (it.start, it))
    reason = "Every relief on duty is covering another break then, or is too far away."
    for start in [at(8, minute: 20), at(8, minute: 25)] {
      expect openings[start] == Opening { start, reason }
    }

    expect openings[at(8, minute: 30)].offer?.extra_walk == 18
  })
}

test "of four who race for the last opening, one gets it and the rest keep what they held" {
  play(() => {
    simulate(only: [], () => {
      _ = raj_on_duty()
      racers = [1, 2, 3, 4].map(lane => collector("C{lane}", lane))
      for i, racer in racers { _ = racer.book(at(10) + 20 * i) }

      claims = racers.map(racer => racer.claiming(at(13)))
      replies = tasks.map_index(racers.size, i => racers[i].client.post_call(claims[i]))
      expect replies.count(reply => reply.status() == 200) == 1
      for i, racer in racers {
        is_winner = replies[i].status() == 200
        expect racer.booking()?.span.from == if is_winner { at(13) } else { at(10) + 20 * i }
        expect is_winner or replies[i].contains("The break is still at")
      }
    })
  })
}

test "nobody but its collector or a supervisor changes a break" {
  play(() => {
    (raj, ann, bo) = (raj_on_duty(), collector("Ann", 3), collector("Bo", 4))
    canceling = Server.breaks.cancel(morning(), Seen.of(ann.book(at(10))))
    for other in [raj, bo] {
      expect other.send(ann.claiming(at(11))) fails e and e.kind is :forbidden
      expect other.send(ann.claiming(at(12), kind: :meal)) fails e and e.kind is :forbidden
      expect other.send(canceling) fails e and e.message == "You can only change your own breaks."
    }

    _ = supervisor().send(ann.claiming(at(11)))
    expect ann.breaks() == ["11:00 Ann lane 3 by Raj"]
  })
}

test "a screen that's out of date doesn't move or cancel a break" {
  play(() => {
    (_, ann) = (raj_on_duty(), collector("Ann", 3))
    before_any = ann.claiming(at(12))
    first = ann.book(at(10))
    expect ann.send(before_any) fails e and e.code == "changed_elsewhere"
    _ = ann.book(at(11))
    expect ann.send(Server.breaks.cancel(morning(), Seen.of(first))) fails e
      and e.code == "changed_elsewhere"
  })
}

test "once the drawer swap has begun, only a supervisor can cancel the break" {
  play(() => {
    (_, ann, sue) = (raj_on_duty(), collector("Ann", 3), supervisor())
    canceling = Server.breaks.cancel(morning(), Seen.of(ann.book(at(10))))
    wait(58m)
    expect ann.send(canceling) fails e and e.message.contains("already begun")
    expect sue.send(ann.claiming(at(12))) fails e and e.message.contains("already begun")
    sue.send(canceling)
    _ = ann.book(at(12))
  })
}

test "a relief can withdraw from any hours but promised cover" {
  play(() => {
    (raj, ann) = (raj_on_duty(), collector("Ann", 3))
    _ = ann.book(at(10))
    expect raj.send(Server.hours.withdraw(morning(), raj.id, span(at(9), at(14)))) fails e
      and e.message
        == "Raj has promised to cover Ann's 10:00 break in lane 3. The supervisor has to reassign it first."
    raj.send(Server.hours.withdraw(morning(), raj.id, span(at(13), at(14))))

    // In the middle of the break, he stays on until he's swapped back and walked to the office.
    wait(65m)
    raj.send(Server.hours.withdraw(morning(), raj.id, span(at(9), at(14))))
    expect hours_shown(raj) == ["Raj 09:00–10:21"]
  })
}

test "a move is saved whole and once, even if the server crashes or its disk fails" {
  play(() => {
    (_, ann) = (raj_on_duty(), collector("Ann", 3))
    _ = ann.book(at(12))
    (moving, same_call) = (ann.claiming(at(13)), ann.client.with_header("idempotency-key", "move"))
    _ = simulate(() => same_call.post_call(moving))
    expect ann.breaks().size == 1

    expect same_call.send(moving) == "Raj"
    kill()
    start([])
    expect ann.breaks() == ["13:00 Ann lane 3 by Raj"]
  })
}

// ## Through the page

test "the grid offers the times that a relief can reach, and highlights the least walking"
    with test_tabs {
  play(() => {
    _ = relief("Raj", span(at(9), at(13)))
    _ = collector("Ann", 3).book(at(10))
    _ = collector("Cy", 9).book(at(12))

    // Lane 4 is next to Ann's, and on Raj's way from her to Cy, and from Cy to the office.
    near = collector("Bo", 4).open()
    expect runs(near, ".best") == ["10:20–11:30", "12:30–12:35"]
    expect runs(near, ".open") == ["09:15–09:40"]

    // An earlier time is open, but the one that's suggested costs less walking.
    expect near.is_visible("Claim 10:20") and near.is_visible("Least walking")
    near.click("09:40, 2 min of extra walking")
    expect near.is_visible("Claim 09:40") and not near.is_visible("Least walking")

    // Lane 10 is 10 minutes from Ann's, and 1 from Cy's.
    far = collector("Jo", 10).open()
    expect runs(far, ".best") == ["10:30–11:40", "12:20–12:25"]
    expect runs(far, ".open") == ["09:20–09:30"]
    far.click("10:20, not open")
    expect far.is_visible("Raj can't make both this and Ann's 10:00 break in lane 3.")
  })
}

test "a collector claims the suggested time, picks another, moves one and gives it back"
    with test_tabs {
  play(() => {
    (_, ann) = (raj_on_duty(), collector("Ann", 3))
    tab = ann.open()
    tab.click("Claim 09:15")
    expect tab.is_visible("Rest 1 is confirmed for 09:15. Raj will cover it.")
    expect tab.count(css(".bar")) == 0  // so that a double click can't claim the meal
    tab.click("Pick a time for Meal")
    tab.click("11:30, no extra walking")
    expect tab.has_text(css(".bar"), "Raj can cover 11:30–12:00.")
    expect tab.attribute(css(".selection"), "style") == "--from: 330; --to: 360;"
    tab.click("Claim 11:30")

    tab.click("Move Rest 1")
    tab.type("Start time", "{at(10)}")
    tab.click("Move to 10:00")
    expect tab.texts(css(".ticket b"))
      == ["Rest 1, 10:00–10:15", "Meal, 11:30–12:00", "Rest 2, 15 min"]
    tab.click("Pick a time for Rest 2")
    expect tab.is_visible("Claim 12:45")

    tab.click("Give back Meal")
    tab.click("Give it back")
    expect ann.breaks() == ["10:00 Ann lane 3 by Raj"]
  })
}

test "the loser of a race is told so, and still has their break" with test_tabs {
  play(() => {
    (_, ann, bo) = (raj_on_duty(), collector("Ann", 3), collector("Bo", 4))
    _ = bo.book(at(12))
    tab = bo.open()
    tab.click("Move Rest 1")
    tab.type("Start time", "{at(10)}")
    tab.set_network(:late_request(2s))
    tab.click("Move to 10:00")
    _ = ann.book(at(10))
    wait(10s)
    expect tab.is_visible(
      "Raj can't make both this and Ann's 10:00 break in lane 3. The break is still at 12:00."
    )
    expect tab.is_visible("Rest 1, 12:00–12:15")
  })
}

test "a claim is made once, whatever the network does" with test_tabs {
  play(() => {
    (_, ann) = (raj_on_duty(), collector("Ann", 3))
    tab = ann.open()
    tab.set_network(each(:lost_request(1), :lost_reply(1), :repeat(5s)), only: "breaks/book")
    tab.click("Claim 09:15")
    wait(45s)
    expect ann.breaks() == ["09:15 Ann lane 3 by Raj"] and tab.is_visible("Rest 1, 09:15–09:30")
  })
}

test "a page that's left open stops offering a time once it's too late" with test_tabs {
  play(() => {
    tab = collector("Ann", 3).open()
    expect tab.has_text(css(".bar"), "No time is open for this break.")
    _ = raj_on_duty()
    wait(4m)
    expect tab.is_visible("That's too soon for a relief to get there.")
    expect tab.value("Start time") == "{at(9, minute: 15)}"
    tab.click("Suggest a time")
    expect tab.is_visible("Claim 09:20")
  })
}

test "a collector is told when their break has nowhere to move to" with test_tabs {
  play(() => {
    (_, ann) = (relief("Raj", span(at(10), at(10, minute: 25))), collector("Ann", 2))
    _ = ann.book(at(10, minute: 5))
    tab = ann.open()
    tab.click("Move Rest 1")
    expect tab.has_text(css(".bar"), "No other time is open for this break.")
  })
}

test "the list of times says why one is closed, for someone with no mouse" with test_tabs {
  play(() => {
    (_, ann, jo) = (raj_on_duty(), collector("Ann", 3), collector("Jo", 10))
    _ = ann.book(at(10))
    tab = jo.open()
    tab.type("Start time", "{at(10, minute: 20)}")
    expect tab.is_visible("Raj can't make both this and Ann's 10:00 break in lane 3.")
  })
}

test "every time on the grid is in the keyboard's list, even if none is open" with test_tabs {
  play(() => {
    if each(true, false) { _ = raj_on_duty() }
    if each(true, false) {
      supervisor().send(Server.caps.set(morning(), span(at(12), at(13)), 0))
    }

    tab = collector("Jo", 10).open()
    listed = tab.texts(css(".bar option"))
    expect tab.count(css(".opening")) == 57
    for column in 1..=57 {
      label = tab.name_of(css(".own .track > .opening:nth-child({column}) button"))
      expect listed.any(it => it.starts_with(label))
    }

    tab.type("Start time", "{at(9, minute: 5)}")
    expect tab.is_visible("Suggest a time") and tab.is_focused("Start time")
  })
}

test "a cap that closes every time isn't blamed on the reliefs" with test_tabs {
  play(() => {
    (_, ann) = (raj_on_duty(), collector("Ann", 5))
    supervisor().send(Server.caps.set(morning(), span(at(9), at(14)), 0))
    tab = ann.open()
    expect tab.has_text(css(".bar"), "No time is open for this break.")
    expect not tab.screen().contains("No relief can get")
    tab.type("Start time", "{at(11)}")
    expect tab.is_visible("Nobody may be away 09:00–14:00.")
  })
}

test "whatever closes every time, the page says so, and leaves the reasons to the list"
    with test_tabs {
  (cause, is_moving, was_watching) =
    (each("cap", "hours", "both"), each(false, true), each(false, true))
  play(() => {
    (raj, ann, sue) = (relief("Raj", span(at(10), at(14))), collector("Ann", 2), supervisor())
    if is_moving { _ = ann.book(at(10, minute: 5)) }
    tab = ann.open()
    if is_moving { tab.click("Move Rest 1") }

    closed = span(if is_moving { at(10, minute: 20) } else { at(10) }, at(14))
    if cause != "hours" { sue.send(Server.caps.set(morning(), closed, 0)) }
    if cause != "cap" {
      raj.send(Server.hours.withdraw(morning(), raj.id, span(closed.from + 5, at(14))))
    }

    wait(2s)
    if not was_watching {
      tab.reload()
      if is_moving { tab.click("Move Rest 1") }
    }

    opening = if is_moving { "No other time" } else { "No time" }
    expect tab.is_visible(
      "{opening} is open for this break. The list of times says why each is closed."
    )
    tab.type("Start time", "{at(12)}")
    expect tab.has_text(
      css(".bar"),
      if cause == "hours" { "No relief has signed up" } else { "Nobody may be away" },
    )
  })
}
