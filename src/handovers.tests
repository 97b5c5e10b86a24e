import test_tabs { css }
import server/scenarios { wait }
import ./breaks
import ./crew { collector, raj_on_duty, relief, supervisor }
import ./hours
import ./main { play }
import ./samples { at, morning, span }

with scenarios

test "a relief is held to their promise until the supervisor reassigns it" with test_tabs {
  play(() => {
    (raj, ann) = (raj_on_duty(), collector("Ann", 3))
    _ = ann.book(at(10))
    _ = (relief("Tom", span(at(12), at(14))), relief("Mia", span(at(9), at(14))))
    block = css(`[data-lane="3"] .break button`)
    withdrawing = Server.hours.withdraw(morning(), raj.id, span(at(9), at(14)))

    booth = raj.open()
    booth.click(block)
    expect booth.is_visible("Raj is in the booth from 09:58 to 10:17, counting the drawer swaps.")
    expect not booth.is_visible("Cancel the break") and booth.count(css(".candidates")) == 0
    booth.click(css("dialog button", text: "Ask to hand over"))
    expect raj.send(withdrawing) fails e and e.message.contains("has promised to cover")

    office = supervisor().open()
    office.click(block)
    expect office.has_text(css("dialog"), "Raj has asked to hand this over")
    expect office.texts(css(".candidates small")) == [
      "Can get there, with 8 min of extra walking",
      "That's outside the relief's hours, counting the walk there and back.",
    ]
    office.click("Reassign to Mia")
    expect ann.breaks() == ["10:00 Ann lane 3 by Mia"]
    expect not ann.board().breaks[0].is_handover_asked
    raj.send(withdrawing)
  })
}

test "only a supervisor reassigns a break, and only to someone who can get there" {
  play(() => {
    (raj, ann, jo) = (raj_on_duty(), collector("Ann", 3), collector("Jo", 10))
    seen = Seen.of(ann.book(at(10)))
    (mia, sue) = (relief("Mia", span(at(9), at(14))), supervisor())
    _ = jo.book(at(10, minute: 20))
    to_mia = Server.handovers.reassign(morning(), seen, mia.id)

    for other in [copy raj, copy mia, copy ann] {
      expect other.send(to_mia) fails e and e.kind is :forbidden
    }

    expect sue.send(to_mia) fails e
      and e.message == "Mia can't make both this and Jo's 10:20 break in lane 10."
    expect sue.send(Server.handovers.reassign(morning(), seen, ann.id)) fails e
      and e.message.contains("outside the relief's hours")

    // Once Mia is free, it's too late to be sure that she'd arrive.
    jo.send(Server.breaks.cancel(morning(), Seen.of(jo.booking() else never)))
    wait(50m)
    expect sue.send(to_mia) fails e and e.message.contains("too soon")
    wait(10m)
    expect sue.send(to_mia) fails e and e.message.contains("already begun")
  })
}

test "whoever would walk least for a break is the first candidate" {
  play(() => {
    (_, ann, jo) = (relief("Raj", span(at(9), at(11))), collector("Ann", 3), collector("Jo", 10))
    booking = ann.book(at(10))
    _ = (relief("Mia", span(at(9), at(11))), relief("Tom", span(at(9), at(14))), jo.book(at(12)))
    found = supervisor().send(Server.handovers.candidates(morning(), booking.id))
    expect found.map(it => "{it.relief.name} {it.extra_walk else -1}") == ["Tom 0", "Mia 8"]
  })
}

test "only its own relief asks to hand a break over, whatever the caller says they saw" {
  play(() => {
    (raj, ann) = (raj_on_duty(), collector("Ann", 3))
    (booking, mia) = (ann.book(at(10)), relief("Mia", span(at(9), at(14))))
    asking = Server.handovers.set_asked(morning(), Seen.of(booking), true)
    expect mia.send(asking) fails e and e.kind is :forbidden
    forged = Seen.of(Booking { ..booking, relief: mia.id })
    expect mia.send(Server.handovers.set_asked(morning(), forged, true)) fails e
      and e.code == "changed_elsewhere"

    ann.send(Server.breaks.cancel(morning(), Seen.of(booking)))
    expect raj.send(asking) fails e and e.message == "That break is no longer on the sheet."
  })
}

test "a request for a handover still stands if the break moves and keeps its relief" {
  play(() => {
    (raj, ann) = (relief("Raj", span(at(9), at(11))), collector("Ann", 3))
    raj.send(Server.handovers.set_asked(morning(), Seen.of(ann.book(at(10))), true))
    mover = if each(true, false) { copy ann } else { supervisor() }
    _ = mover.send(ann.claiming(each(at(10, minute: 5), at(10))))
    expect ann.board().breaks[0].is_handover_asked

    // Mia has asked for nothing.
    _ = relief("Mia", span(at(11), at(14)))
    _ = mover.send(ann.claiming(at(12)))
    expect not ann.board().breaks[0].is_handover_asked
  })
}

test "a supervisor declines a request for a handover, and later cancels the break" with test_tabs {
  play(() => {
    (raj, ann) = (raj_on_duty(), collector("Ann", 3))
    raj.send(Server.handovers.set_asked(morning(), Seen.of(ann.book(at(10))), true))
    tab = supervisor().open()
    tab.click(css(`[data-lane="3"] .break button`))
    expect tab.is_visible("No other relief has signed up for this shift.")
    tab.click("Decline the request")
    expect not ann.board().breaks[0].is_handover_asked

    tab.click("Cancel the break")
    tab.click("Cancel it")
    expect ann.breaks().is_empty()
    _ = ann.book(at(11))
    wait(2s)
    expect not tab.is_visible("Close")
  })
}
