// A shift that's under way, and has kept its layout when the plaza's changed. Ann is in lane 5 and
// Bo in lane 6, and the walk between them takes 4 minutes until it's changed.
import calls { Seen }
import test_tabs { css }
import server/scenarios { wait }
import ./admin { change_plaza, set_walk }
import ./crew { collector, hours_shown, mid_shift, relief, supervisor, with_late_meal, Worker }
import ./handovers
import ./hours
import ./lanes
import ./logins { signed_in }
import ./main { play }
import ./samples { at, morning, span }

fn marked(viewer: Worker) -> List<Text> {
  board = viewer.board()
  board.breaks.filter(it => it.may_be_late).map(it => board.timeline.clock(it.booking.span.from))
}

test "a new break has to fit a crossing that has got longer" with scenarios {
  play(() => {
    (_, ann, bo) = mid_shift()
    set_walk(15)
    _ = ann.book(at(11), kind: :meal)

    openings = bo.openings(:meal)
    first = openings.first_where(it => it.start > at(11) and it.offer is not none)
    expect first?.start == at(11, minute: 50)
    expect bo.book(at(11, minute: each(40, 45)), kind: :meal) fails e
      and e.message == "Raj can't make both this and Ann's 11:00 break in lane 5."
    _ = bo.book(at(11, minute: 50), kind: :meal)
  })
}

test "a new break has to fit the slower walks from anywhere, and back to the office"
    with scenarios {
  play(() => {
    (_, _, bo) = mid_shift()
    set_walk(15)
    openings = bo.openings(:second_rest)
    starts = openings.filter(it => it.offer is not none).map(it => it.start)
    expect starts.first() == at(10, minute: 25) and starts.last() == at(13, minute: 20)
  })
}

test "a change of lanes has to fit a crossing that has got longer" with scenarios {
  play(() => {
    (_, ann, _) = mid_shift()
    cy = collector("Cy", 4)
    _ = (ann.book(at(11), kind: :meal), cy.book(at(11, minute: 40)))
    set_walk(15)
    expect cy.send(Server.lanes.take_lane(morning(), cy.id, 7)) fails e
      and e.message.ends_with("Raj can't make both this and Ann's 11:00 break in lane 5.")
    cy.send(Server.lanes.take_lane(morning(), cy.id, 3))
  })
}

test "a longer swap keeps one collector's breaks further apart, even with two reliefs"
    with scenarios {
  play(() => {
    (_, ann, _) = mid_shift()
    _ = (ann.book(at(11), kind: :meal), relief("Mo", span(at(10), at(14))))
    change_plaza(signed_in("admin"), plaza => { plaza.layout.swap = 5 })
    expect ann.book(at(11, minute: 35), kind: :second_rest) fails e
      and e.message == "That would run into Ann's 11:00 break in lane 5."
    _ = ann.book(at(11, minute: 40), kind: :second_rest)
  })
}

test "a new break is judged from every stop since the last that has begun" with scenarios {
  play(() => {
    (_, ann, _) = mid_shift()
    jo = collector("Jo", 10)
    _ = (ann.book(at(11), kind: :meal), jo.book(at(11, minute: 45)))
    if each(false, true) { wait(103m) }
    change_plaza(signed_in("admin"), plaza => {
      for lane in 5..10 { plaza.layout.lanes[lane].crossing = 15 }
    })

    // Lane 10 is now 75 minutes from Ann's, so Raj can't be there by 12:05 unless he already is.
    if jo.board().breaks[3].progress is :ahead {
      expect jo.book(at(12, minute: 5), kind: :meal) fails e
        and e.message == "Raj can't make both this and Ann's 11:00 break in lane 5."
    } else {
      _ = jo.book(at(12, minute: 5), kind: :meal)
    }
  })
}

test "a break is reassigned only to a relief who can get there, who is then held to that"
    with scenarios {
  play(() => {
    (_, _, bo) = with_late_meal()
    (mo, sue) = (relief("Mo", span(at(11, minute: 20), at(14))), supervisor())
    meal = Seen.of(bo.booking(:meal) else never)
    expect sue.send(Server.handovers.reassign(morning(), meal, mo.id)) fails e
      and e.message == "That's outside the relief's hours, counting the walk there and back."

    earlier = span(at(11, minute: 15), at(11, minute: 20))
    mo.send(Server.hours.sign_up(morning(), mo.id, earlier))
    sue.send(Server.handovers.reassign(morning(), meal, mo.id))
    expect marked(bo).is_empty()
    expect mo.send(Server.hours.withdraw(morning(), mo.id, earlier)) fails e
      and e.message.starts_with("Mo has promised to cover Bo's 11:40 break in lane 6.")
  })
}

test "a relief who may be late can still cut any hours that no walk needs" with scenarios {
  play(() => {
    (raj, _, _) = with_late_meal()

    // He's back from Bo's meal at 12:33.
    expect raj.send(
      Server.hours.withdraw(morning(), raj.id, span(at(12, minute: 32), at(14)))
    ) fails e and e.message.starts_with("Raj has promised to cover Bo's 11:40 break in lane 6.")
    raj.send(Server.hours.withdraw(morning(), raj.id, span(at(12, minute: 33), at(14))))
    raj.send(Server.hours.withdraw(morning(), raj.id, span(at(10), at(10, minute: 50))))
    expect hours_shown(raj) == ["Raj 06:00–10:00", "Raj 10:50–12:33"]
  })
}

test "a relief is told when to set out by the slower times" with scenarios, test_tabs {
  set_time_limit(2m)
  play(() => {
    (raj, ann, bo) = mid_shift()
    set_walk(15)
    _ = (ann.book(at(11), kind: :meal), bo.book(at(11, minute: 50), kind: :meal))
    tab = raj.open()
    expect tab.texts(css(".stop small"))[1] == "For Bo. Leave lane 5 by 11:33."
    wait(93m)
    expect tab.texts(css(".stop small"))
      == ["For Bo. Leave lane 5 by 11:33, or the office by 11:27."]

    // He's wanted 3 minutes sooner, though the break will begin when it would have.
    change_plaza(signed_in("admin"), plaza => { plaza.layout.swap = 5 })
    wait(13m)
    expect tab.texts(css(".stop b")) == ["Lane 6 by 11:45"]
    expect bo.board().breaks[3].progress is :ahead
  })
}

test "a relief is never told to leave a booth that they're still covering"
    with scenarios, test_tabs {
  play(() => {
    tab = with_late_meal().0.open()
    expect tab.texts(css(".stop b"))[1] == "Lane 6 by 11:38"
    expect tab.texts(css(".stop small"))[1]
      == "For Bo. Leave lane 5 by 11:32 to get there at 11:47."
  })
}

test "a shift that has ended keeps its routes when the plaza changes" with scenarios {
  play(() => {
    (_, ann, _) = mid_shift()
    wait(4h)
    was = ann.board()
    set_walk(15)
    expect ann.board().rounds == was.rounds and ann.board().lanes == was.lanes
  })
}

test "a break that no longer fits stays, and is marked until it's moved" with scenarios {
  play(() => {
    (_, ann, bo) = with_late_meal()
    expect ann.breaks()[2..] == ["11:00 Ann lane 5 by Raj", "11:40 Bo lane 6 by Raj"]
    _ = ann.book(at(13), kind: :second_rest)
    expect marked(ann) == ["11:40"]
    _ = bo.book(at(11, minute: 50), kind: :meal)
    expect marked(ann).is_empty()
  })
}

test "a break's late mark goes if the walk is set back, or the break before goes, or it begins"
    with scenarios {
  play(() => {
    (raj, ann, bo) = with_late_meal()
    raj.send(Server.handovers.set_asked(morning(), Seen.of(bo.booking(:meal) else never), true))
    wait(57m)
    expect marked(ann) == ["11:40"]
    match each("walk", "break", "time") {
      "walk" => set_walk(4)
      "break" => ann.send(Server.lanes.leave(morning(), ann.id))
      else => wait(41m)
    }

    expect marked(ann).is_empty()
  })
}

test "a break is marked if its relief's hours begin too late for the walk" with scenarios {
  play(() => {
    (raj, _, bo) = mid_shift()
    raj.send(Server.hours.withdraw(morning(), raj.id, span(at(10), at(11, minute: 20))))
    _ = bo.book(at(11, minute: 40), kind: :meal)
    set_walk(12)
    expect marked(bo).is_empty()
    set_walk(13)
    expect marked(bo) == ["11:40"]
    raj.send(Server.hours.sign_up(morning(), raj.id, span(at(11, minute: 19), at(12))))
    expect marked(bo).is_empty()
  })
}

test "everyone sees that a relief may be late, and the supervisor sees those breaks together"
    with scenarios, test_tabs {
  play(() => {
    (raj, ann, bo) = with_late_meal()
    (sue, block) = (supervisor(), "Bo, lane 6, 11:40–12:10, covered by Raj. Relief may be late")
    for viewer in [copy raj, copy ann, copy bo, copy sue] {
      tab = viewer.open()
      expect tab.name_of(css(".lane button.late")) == block
      expect tab.has_text(css("[aria-label=Key]"), "Relief may be late")
    }

    expect bo.open().texts(css(".ticket .badge.danger")) == ["Relief may be late"]
    expect ann.open().count(css(".ticket .badge.danger")) == 0
    expect raj.open().texts(css(".stop .badge, .route .badge.danger")).size == 2

    _ = relief("Mo", span(at(11), at(14)))
    tab = sue.open()
    expect tab.texts(css("section.late li div")) == ["Bo's 11:40 break in lane 6, covered by Raj"]
    tab.click("Find cover for Bo's 11:40 break")
    expect tab.has_text(css("dialog"), "Relief may be late.")
    tab.click("Reassign to Mo")
    expect not tab.screen().contains("Relief may be late")
  })
}

test "the admin is told that the shift keeps its layout, and how many breaks are marked"
    with scenarios, test_tabs {
  (meals, minutes, news) = each(
    (false, "15", " This shift keeps its layout, and no break is marked “Relief may be late”."),
    (true, "15", " This shift keeps its layout, and 1 break is marked “Relief may be late”."),
    (true, "5", ""),
  )

  play(() => {
    (_, ann, bo) = mid_shift()
    if meals {
      _ = (ann.book(at(11), kind: :meal), bo.book(at(11, minute: 40), kind: :meal))
    }

    tab = signed_in("admin").open_tab("/plaza")
    tab.type("Minutes to lane 6", minutes)
    tab.click("Save the plaza")
    expect tab.is_visible("The plaza has been saved.{news}")
  })
}
