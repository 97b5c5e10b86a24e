import calls { Seen }
import random
import test_tabs { css, open_blank_tab }
import server/scenarios { TestClient, wait }
import ../share/shifts { Timeline }
import ./admin { change_plaza }
import ./board { Board }
import ./breaks
import ./calendar
import ./caps
import ./crew { collector, collector_tomorrow, raj_on_duty, relief, worker }
import ./hours
import ./lanes
import ./layout { Lane }
import ./logins { invited, sign_in_by_form, signed_in }
import ./main { play }
import ./people
import ./samples { at, morning, sheet_of, span, tomorrow }

test "a collector sees each lane, and the walk to it" with scenarios, test_tabs {
  play(() => {
    tab = invited("ann").0.open_tab("/plaza")
    expect tab.texts(css(".booth b"))
      == ["Office", "1", "2", "3", "4", "5", "6", "7", "8", "9", "10"]
    expect tab.texts(css(".crossing")).join(",")
      == "2 min,1 min,1 min,1 min,1 min,4 min,1 min,1 min,1 min,1 min"
  })
}

test "an admin adds a lane and lengthens a crossing" with scenarios, test_tabs {
  play(() => {
    tab = signed_in("admin").open_tab("/plaza")
    tab.click("Add a lane")
    tab.type("Minutes to lane 11", "16")
    tab.click("Save the plaza")
    expect tab.is_visible("Enter 1 to 15 minutes.")
    tab.type("Minutes to lane 11", "7")
    tab.type("Minutes to lane 1", "3")
    tab.click("Save the plaza")
    crossings = tab.texts(css(".crossing"))
    expect crossings.size == 11 and crossings[0] == "3 min" and crossings[10] == "7 min"
  })
}

test "only an admin changes the plaza, and only to a real time zone" with scenarios, test_tabs {
  play(() => {
    (sue, _) = invited("sue", :supervisor)
    expect not sue.open_tab("/plaza").is_visible("Save the plaza")
    expect change_plaza(sue, plaza => { plaza.layout.swap = 1 }) fails e and e.kind is :forbidden
    expect change_plaza(signed_in("admin"), plaza => { plaza.zone = "Mars/Olympus" }) fails e
      and e.message == "Choose a time zone, such as America/Chicago."
  })
}

test "a longer crossing applies to sheets that are in use, but never strands a break"
    with scenarios, test_tabs {
  play(() => {
    (raj, ann, admin) = (raj_on_duty(), collector("Ann", 3), signed_in("admin"))
    raj.send(Server.hours.sign_up(tomorrow(), raj.id, span(at(9), at(14))))
    ann.send(Server.lanes.take_lane(tomorrow(), ann.id, 3))
    _ = ann.on(tomorrow()).book(at(9, minute: 15))
    _ = ann.book(at(9, minute: 15))

    change_plaza(admin, plaza => { plaza.layout.lanes[0].crossing = 10 })
    expect not ann.board().has_old_layout and ann.board().rounds[0].walking == 24

    // Today, Raj would have had to set out at 09:00 sharp, which has just passed.
    change_plaza(admin, plaza => { plaza.layout.lanes[0].crossing = 11 })
    expect ann.board().has_old_layout and ann.board().rounds[0].walking == 26
    expect ann.on(tomorrow()).board().rounds[0].walking == 26
    expect change_plaza(admin, plaza => { plaza.layout.lanes[0].crossing = 12 }) fails e
      and e.message
        == "Morning of 2027-03-02: Raj could no longer make Ann's 09:15 break in lane 3. Change that sheet first."
    expect admin.send(Server.plaza.show()).layout.lanes[0].crossing == 11

    // Today's break is in the way too, but its shift is under way, and keeps the old layout.
    ann.send(Server.lanes.leave(tomorrow(), ann.id))
    change_plaza(admin, plaza => { plaza.layout.lanes[0].crossing = 12 })
    expect ann.on(tomorrow()).board().lanes[0].crossing == 12
    expect ann.open().is_visible("This shift keeps the layout that its breaks were planned for.")
  })
}

test "a lane isn't removed while a collector has it on a coming sheet" with scenarios, test_tabs {
  play(() => {
    (ann, tab) = (collector_tomorrow("Ann", 10), signed_in("admin").open_tab("/plaza"))
    tab.click("Remove the last lane")
    tab.click("Save the plaza")
    expect tab.is_visible("Morning of 2027-03-02: Lane 10 is in use. Change that sheet first.")
    expect ann.board().lanes.size == 10

    ann.send(Server.lanes.take_lane(tomorrow(), ann.id, 9))
    tab.click("Save the plaza")
    expect tab.is_visible("The plaza has been saved.") and ann.board().lanes.size == 9
  })
}

test "a shift keeps its layout if a relief would already have had to set out" with scenarios {
  play(() => {
    (_, jo, admin) = (raj_on_duty(), collector("Jo", 10), signed_in("admin"))
    _ = jo.book(at(10))
    wait(44m)

    // Raj is only now leaving the office, so no crossing has a minute to spare.
    change_plaza(admin, plaza => { plaza.layout.lanes[5].crossing = 5 })
    expect jo.board().has_old_layout

    change_plaza(admin, plaza => {
      plaza.layout.lanes[5].crossing = 3
      plaza.layout.lanes.push(Lane { label: "Trucks" })
    })

    expect not jo.board().has_old_layout
  })
}

test "removing the far lanes doesn't bring a relief who is out there any closer" with scenarios {
  play(() => {
    (_, jo, ann) = (raj_on_duty(), collector("Jo", 10), collector("Ann", 1))
    _ = jo.book(at(10))
    wait(57m)

    // Raj has all but reached lane 10, which is 12 minutes from Ann's.
    jo.send(Server.lanes.leave(morning(), jo.id))
    change_plaza(signed_in("admin"), plaza => { plaza.layout.lanes.truncate(5) })
    expect ann.book(at(10, minute: 5)) fails e and e.message.contains("too soon")
  })
}

test "unless a crossing or a swap is quicker, a new layout opens no earlier time" with scenarios {
  (lane_count, starts, has_gap) = (each(1, 5, 9, 12), each(at(9), at(11)), each(false, true))
  play(() => {
    (raj, ann) = (relief("Raj", span(starts, at(14))), collector("Ann", 1))
    wait(31m)
    if has_gap {
      raj.send(Server.hours.withdraw(morning(), raj.id, span(at(9), at(9, minute: 35))))
    }

    was = ann.first_open() else panic("Raj is free")
    change_plaza(signed_in("admin"), plaza => {
      plaza.layout.lanes.extend([Lane {}, Lane {}])
      plaza.layout.lanes.truncate(lane_count)
    })

    expect ann.first_open() is some(start) and start >= was

    // A relief who hasn't started is at the office, so then the shift takes any of these.
    if starts == at(11) or lane_count > 10 { expect ann.board().lanes.size == lane_count }
  })
}

test "a new time for the drawer swap doesn't begin a break, or undo its beginning" with scenarios {
  play(() => {
    (_, ann, admin) = (raj_on_duty(), collector("Ann", 3), signed_in("admin"))
    _ = ann.book(at(10))

    // The swaps are from 09:58 to 10:00, and from 10:15 to 10:17.
    (minutes, swap) = each((57, 3), (58, 1), (76, 1), (77, 3))
    wait(1m * minutes)
    change_plaza(admin, plaza => { plaza.layout.swap = swap })
    expect ann.board().swap == 2
  })
}

test "an admin is prompted to set the time zone, and shifts then go by it"
    with scenarios, test_tabs {
  play(() => {
    admin = signed_in("admin")
    tab = open_blank_tab()
    tab.set_time_zone("America/Chicago")
    tab.visit("/")
    sign_in_by_form(tab, "admin", "a-password")
    tab.click("Set the time zone")
    tab.type("Time zone", "America/Chicago")
    tab.click("Save the plaza")
    board = admin.send(Server.board.show(none))
    expect board.id == sheet_of("2027-02-28", :night) and board.timeline.clock(board.now) == "03:00"
  })
}

test "a new time zone doesn't bring back a break whose relief or collector has moved on"
    with scenarios {
  play(() => {
    (raj, ann, admin) = (raj_on_duty(), collector("Ann", 3), signed_in("admin"))
    _ = ann.book(at(10))
    wait(90m)
    admin.send(
      each(Server.people.set_disabled(raj.id, true), Server.lanes.take_lane(morning(), ann.id, 4))
    )
    expect change_plaza(admin, plaza => { plaza.zone = "Atlantic/Azores" }) fails e
      and e.message
        == "Morning of 2027-03-01: In that time zone, Ann's 10:00 break in lane 3 is still to come, but its collector or its relief has moved on. Try again once it has begun there."

    wait(28m)
    change_plaza(admin, plaza => { plaza.zone = "Atlantic/Azores" })
    expect ann.board().now == at(9, minute: 58)
  })
}

test "a new time zone keeps each break at its time on the clock, or is refused" with scenarios {
  play(() => {
    (raj, ann, admin) = (raj_on_duty(), collector("Ann", 3), signed_in("admin"))
    _ = ann.book(at(10))

    // Chicago's clocks skip from 02:00 to 03:00 that night, so it's 420 minutes long.
    night = sheet_of("2027-03-13", :night)
    raj.send(Server.hours.sign_up(night, raj.id, span(0, 480)))
    ann.send(Server.lanes.take_lane(night, ann.id, 3))
    _ = ann.on(night).book(120)
    _ = ann.on(night).book(450, kind: :second_rest)
    expect change_plaza(admin, plaza => { plaza.zone = "America/Chicago" }) fails e
      and e.message
        == "Night of 2027-03-13: The clocks change during that shift, so Ann's 05:30 break would move. Change that sheet first."

    late = ann.on(night).board().breaks[1].booking
    ann.send(Server.breaks.cancel(night, Seen.of(late)))
    raj.send(Server.hours.withdraw(night, raj.id, span(240, 480)))
    change_plaza(admin, plaza => { plaza.zone = "America/Chicago" })
    expect ann.breaks() == ["10:00 Ann lane 3 by Raj"]
  })
}

test "a new time zone doesn't move a relief's hours or a cap" with scenarios {
  play(() => {
    (raj, admin, night) =
      (worker("Raj", :relief), signed_in("admin"), sheet_of("2027-03-13", :night))
    (call, what) = each(
      (Server.hours.sign_up(night, raj.id, span(300, 360)), "Raj's hours 03:00–04:00"),
      (Server.caps.set(night, span(420, 480), 0), "the cap for 05:00–06:00"),
    )

    admin.send(call)
    expect change_plaza(admin, plaza => { plaza.zone = "America/Chicago" }) fails e
      and e.message
        == "Night of 2027-03-13: The clocks change during that shift, so {what} would move. Change that sheet first."
  })
}

// Lists the time on the clock at each minute of everything that's on the sheet.
fn times_on(board: Board, timeline: Timeline) -> List<Text> {
  var times = List<Text>()
  spans = board.breaks.map(it => it.booking.span)
    + board.caps.map(cap => cap.span)
    + board.rounds.flat_map(round => round.hours)
  for it in spans {
    for minute in it.from..it.to {
      times.push(if minute < timeline.length { timeline.clock(minute) } else { "after the shift" })
    }
  }

  times
}

// London's clocks go forward on the first of these nights, and Sydney's go back on the second.
test "a new time zone is taken exactly when it leaves every time on a sheet as it was" (seed: u32)
    with scenarios {
  set_time_limit(2m)
  play(() => {
    var rng = random.new(seed)
    wait(24h * 25)
    (raj, ann, admin) = (worker("Raj", :relief), worker("Ann", :collector), signed_in("admin"))
    (day, changing) =
      [("2027-03-27", "Europe/London"), ("2027-04-03", "Australia/Sydney")][rng.below(2)]
    (night, first) = (sheet_of(day, :night), rng.below(2))
    zones = ["UTC", changing]
    change_plaza(admin, plaza => { plaza.zone = zones[first] })

    length = admin.send(Server.board.show(night)).timeline.length
    (from, capped) = (5 * rng.below((length - 30) / 5), rng.below(length - 30))
    if rng.chance(0.5) {
      admin.send(Server.caps.set(night, span(capped, capped + 30), 1))
    }

    raj.send(Server.hours.sign_up(night, raj.id, span(from, from + 30)))
    if rng.chance(0.5) {
      ann.send(Server.lanes.take_lane(night, ann.id, 1))
      _ = ann.on(night).book(from + 5)
    }

    was = admin.send(Server.board.show(night))
    change_plaza(admin, plaza => { plaza.zone = zones[1 - first] }) catch refusal {
      expect refusal.message.contains("would move")
      expect times_on(was, calendar.timeline_of(zones[1 - first], night))
        != times_on(was, was.timeline)
      return
    }

    now = admin.send(Server.board.show(night))
    expect times_on(now, now.timeline) == times_on(was, was.timeline)
  })
}
