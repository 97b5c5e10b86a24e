// A longer crossing can keep a relief out past the end of one shift, and into their hours on the
// next. Here Raj works both, and his last break of the morning is Ann's at 13:25 in lane 10. When
// the walk to lane 6 takes 15 minutes, he's back at the office from it at 14:07.
import calls { Seen }
import test_tabs { css }
import server/scenarios { wait }
import ../share/shifts { Minute, SheetId, Timeline }
import ./admin { set_walk }
import ./crew { collector, raj_on_duty, relief, supervisor, Worker }
import ./filling
import ./handovers
import ./hours
import ./lanes
import ./layout
import ./logins { signed_in }
import ./main { play }
import ./people
import ./samples { afternoon, at, rest, rest_of, sheet_of, span }
import ./sheet
import ./state { key_of, State }
import ./takeovers

// Returns Raj and Bo, who is in lane 1 in the afternoon, at 12:00. Raj's hours then begin at
// `from`.
fn at_noon(from: Minute = 0) -> (Worker, Worker) {
  raj = raj_on_duty().on(afternoon())
  _ = collector("Ann", 10).book(at(13, minute: 25), kind: :second_rest)
  raj.send(Server.hours.sign_up(afternoon(), raj.id, span(from, 480)))
  bo = collector("Bo", 1, sheet: afternoon())
  wait(3h)
  (raj, bo)
}

const walking_back = "Raj can't be back at the office from the shift before until 14:07."

test "a time is closed until its relief can get there from the shift before" with scenarios {
  play(() => {
    (_, bo) = at_noon()
    expect bo.first_open() == 5
    set_walk(15)
    expect bo.first_open() == 15
    for start in [5, 10] { expect bo.book(start) fails e and e.message == walking_back }
    _ = bo.book(15)
    expect bo.board().breaks.all(it => not it.may_be_late)
  })
}

test "a time stays closed for a relief who is walking back, once the shift before has ended"
    with scenarios {
  play(() => {
    (_, bo) = at_noon(from: 5)
    set_walk(15)
    wait(121m)
    expect bo.first_open() == 15
    expect bo.book(10) fails e and e.message == walking_back
  })
}

test "a confirmed break whose relief can't be back from the shift before stays, and is marked"
    with scenarios, test_tabs {
  play(() => {
    (raj, bo) = at_noon()
    _ = bo.book(5)
    set_walk(15)
    (own, reliefs) = (bo.open(), raj.open())
    expect bo.breaks() == ["14:05 Bo lane 1 by Raj"]
    expect own.texts(css(".ticket .badge.danger")) == ["Relief may be late"]
    expect reliefs.texts(css(".stop small"))
      == ["For Bo. Leave the office by 14:07 to get there at 14:09."]

    set_walk(4)
    wait(2s)
    expect not own.screen().contains("Relief may be late")
    expect reliefs.texts(css(".stop small")) == ["For Bo. Leave the office by 14:01."]
  })
}

test "a change of lanes waits for a relief who is walking back from the shift before"
    with scenarios {
  play(() => {
    (_, bo) = at_noon()
    _ = bo.book(10)
    set_walk(12)  // He's back at 14:04, so he can reach lane 3 by 14:08, but not lane 4.
    expect bo.send(Server.lanes.take_lane(afternoon(), bo.id, 4)) fails e
      and e.message.ends_with("from the shift before until 14:04.")
    bo.send(Server.lanes.take_lane(afternoon(), bo.id, 3))
  })
}

test "no reassignment, takeover or disabling gives a break to a relief who is still walking back"
    with scenarios {
  play(() => {
    ((raj, bo), sue) = (at_noon(), supervisor())
    set_walk(15)
    mo = relief("Mo", span(0, 480), sheet: afternoon())
    seen = Seen.of(bo.book(10))
    expect bo.breaks() == ["14:10 Bo lane 1 by Mo"]
    expect sue.send(Server.handovers.reassign(afternoon(), seen, raj.id)) fails e
      and e.message == walking_back
    expect sue.send(Server.takeovers.confirm(afternoon(), mo.id, raj.id)) fails e
      and e.message.ends_with(walking_back)
    sue.send(Server.people.set_disabled(mo.id, true))
    expect bo.breaks().is_empty()
  })
}

test "a fill waits for a relief who is walking back, even if it was planned before the walk grew"
    with scenarios {
  play(() => {
    ((raj, _), sue) = (at_noon(), supervisor())
    raj.send(Server.hours.withdraw(afternoon(), raj.id, span(25, 480)))
    plan = sue.send(Server.filling.plan(afternoon())).added.map(it => it.booking)
    expect plan.map(it => it.span.from) == [5]
    set_walk(15)
    expect sue.send(Server.filling.confirm(afternoon(), plan)) fails e
      and e.message.ends_with(walking_back)
    expect sue.send(Server.filling.plan(afternoon())).added.is_empty()
  })
}

test "the admin is told of a break that's marked on the next shift" with scenarios, test_tabs {
  play(() => {
    _ = at_noon().1.book(5)
    tab = signed_in("admin").open_tab("/plaza")
    tab.type("Minutes to lane 6", "15")
    tab.click("Save the plaza")
    marked = "1 break is marked “Relief may be late”, counting 1 on the next shift."
    expect tab.is_visible("The plaza has been saved. This shift keeps its layout, and {marked}")
  })
}

test "a night runs over into the next day's morning, however long it is" {
  // The clocks go back on the second of these nights.
  (day, next_day, length) =
    each(("2027-03-31", "2027-04-01", 480), ("2027-10-30", "2027-10-31", 540))
  var db = State {}, night = Sheet(db.plaza.layout)
  night.set_hours("raj", [span(0, length)])
  night.book(rest_of("ann"), rest(10, length - 35))
  db.sheets.put(key_of(sheet_of(day, :night)), night)
  db.plaza.zone = "Europe/Berlin"
  morning = key_of(sheet_of(next_day, :morning))
  expect db.overruns_into(morning, Moment.epoch()).is_empty()
  db.plaza.layout.lanes[5].crossing = 15
  expect db.overruns_into(morning, Moment.epoch()).get("raj") == 7
}

test "a far stop counts toward the walk back until the relief's next break has begun" {
  var sheet = Sheet(layout.usual_layout()), plaza = layout.usual_layout()
  sheet.set_hours("raj", [span(0, 480)])
  sheet.book(rest_of("ann"), rest(10, 425))
  sheet.book(rest_of("bo"), rest(1, 460))
  for lane in 5..8 { plaza.lanes[lane].crossing = 15 }

  // Lane 10 is now 53 minutes from the office, and he leaves it at minute 442.
  timeline = Timeline { shift: :morning, length: 480 }
  expect left_by(sheet, ShiftTime { timeline, now: 457 }, plaza).get("raj") == 15
  expect left_by(sheet, ShiftTime { timeline, now: 458 }, plaza).is_empty()
}
