import calls { Seen }
import test_tabs { css }
import server/scenarios { wait }
import ./breaks
import ./caps
import ./crew { collector, collector_tomorrow, news, raj_on_duty, raj_tomorrow, relief, supervisor }
import ./handovers
import ./lanes
import ./main { play }
import ./people
import ./samples { at, morning, span }

with scenarios

test "the sheet lists what was done and who did it, newest first" with test_tabs {
  play(() => {
    (raj, ann, sue) = (raj_on_duty(), collector("Ann", 3), supervisor())
    _ = ann.book(at(10))
    wait(5m)
    seen = Seen.of(ann.book(at(11)))
    raj.send(Server.handovers.set_asked(morning(), seen, true))
    sue.send(Server.caps.set(morning(), span(at(12), at(13)), 0))
    sue.send(Server.breaks.cancel(morning(), seen))

    tab = ann.open()
    expect tab.texts(css(".history span")) == [
      "Ann's 11:00 break in lane 3 was canceled.",
      "Nobody away 12:00–13:00.",
      "Raj asked to hand over Ann's 11:00 break in lane 3.",
      "Ann's 11:00 break in lane 3 was moved from 10:00, and is covered by Raj.",
      "Ann's 10:00 break in lane 3 was confirmed, and is covered by Raj.",
      "Ann took lane 3.",
      "Raj signed up for 09:00–14:00.",
    ]
    expect tab.texts(css(".history small"))[3..5] == ["Ann, Mon 09:05", "Ann, Mon 09:00"]
    expect tab.texts(css(".history small"))[0] == "Sue, Mon 09:05"
    tab.click("Next shift")
    expect tab.is_visible("Nobody has written on this sheet yet.")
  })
}

test "the latest changes are the newest 40" with test_tabs {
  play(() => {
    (_, ann) = (raj_tomorrow(), collector_tomorrow("Ann", 3))
    for moves in 0..=44 { _ = ann.book(at(8) + 5 * moves) }

    lines = ann.open().texts(css(".history span"))
    expect lines.size == 40
    expect lines[0] == "Ann's 11:40 break in lane 3 was moved from 11:35, and is covered by Raj."
    expect lines[39] == "Ann's 08:25 break in lane 3 was moved from 08:20, and is covered by Raj."
  })
}

test "a reassignment is told to the collector and both reliefs, and to nobody else" {
  play(() => {
    (raj, ann, bo) = (raj_on_duty(), collector("Ann", 3), collector("Bo", 4))
    seen = Seen.of(ann.book(at(10)))
    (mia, sue) = (relief("Mia", span(at(9), at(14))), supervisor())
    sue.send(Server.handovers.reassign(morning(), seen, mia.id))

    told: List<Text> = ["Ann's 10:00 break in lane 3 was reassigned from Raj to Mia."]
    expect [ann, raj, copy mia].all(worker => news(worker) == told)
    expect news(bo).is_empty() and news(sue).is_empty()
    wait(5h)
    expect news(mia).is_empty()
  })
}

test "a relief is told when a break is taken off their route, however that happens" {
  play(() => {
    (raj, ann, sue) =
      (relief("Raj", span(at(9), at(10, minute: 25))), collector("Ann", 3), supervisor())
    _ = ann.book(at(10))
    _ = relief("Mia", span(at(9), at(14)))
    match each("moves", "changes lanes", "leaves", "is disabled") {
      "moves" => _ = ann.book(at(12))
      "changes lanes" => ann.send(Server.lanes.take_lane(morning(), ann.id, 10))
      "leaves" => ann.send(Server.lanes.leave(morning(), ann.id))
      else => sue.send(Server.people.set_disabled(ann.id, true))
    }

    expect raj.board().breaks.all(it => it.relief != "Raj")
    expect news(raj).size == 1
  })
}

test "a change of lanes tells both reliefs who has the break now" {
  play(() => {
    (raj, ann) = (relief("Raj", span(at(9), at(10, minute: 25))), collector("Ann", 3))
    _ = ann.book(at(10))
    mia = relief("Mia", span(at(9), at(14)))
    ann.send(Server.lanes.take_lane(morning(), ann.id, 10))
    expect news(raj) == ["Ann took lane 10. Mia covers the 10:00 break there."]
    expect news(mia) == news(raj) and news(ann).is_empty()
  })
}

test "a collector is told of a canceled break until they've read it" with test_tabs {
  play(() => {
    (raj, ann, sue) = (raj_on_duty(), collector("Ann", 3), supervisor())
    sue.send(Server.breaks.cancel(morning(), Seen.of(ann.book(at(10)))))
    tab = ann.open()
    expect tab.texts(css(".notices li")) == ["Ann's 10:00 break in lane 3 was canceled. By Sue"]
    expect news(raj) == news(ann)

    // The second notice comes while her press is on its way, so she hasn't read it.
    tab.set_network(:late_request(2s), only: "dismiss")
    tab.click("Got it")
    sue.send(Server.lanes.leave(morning(), ann.id))
    wait(5s)
    tab.click("Next shift")
    expect tab.texts(css(".notices li"))
      == ["Mar 1, morning: Ann left lane 3, and has no more breaks there. By Sue"]
  })
}
