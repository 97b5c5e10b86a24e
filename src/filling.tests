import calls { Seen }
import tasks
import test_tabs { BoundingBox, BrowserTab, css }
import server/scenarios { kill, start, wait }
import ../share/allowance { BreakKind }
import ../share/shifts { Minute }
import ./admin { change_plaza, set_spacing }
import ./caps
import ./crew {
  changes, collector, collector_tomorrow, news, raj_on_duty, raj_tomorrow, relief, supervisor,
  Worker,
}
import ./handovers
import ./hours
import ./lanes
import ./layout { Place }
import ./logins { signed_in }
import ./main { play }
import ./people
import ./samples { at, morning, sheet_of, span, tomorrow }
import ./screens { is_inside }

with scenarios

fn planned(
  collector: Worker,
  kind: BreakKind,
  lane: Place,
  from: Minute,
  relief: Worker,
) -> Booking {
  Booking {
    id: collector.own(kind),
    lane,
    span: span(from, from + kind.minutes),
    relief: relief.id,
  }
}

test "a fill adds its breaks with the reliefs shown, as one change, with one notice each" {
  play(() => {
    (raj, mo) = (raj_tomorrow(), relief("Mo", span(at(6), at(14)), sheet: tomorrow()))
    (ann, bo, cy, sue) = (
      collector_tomorrow("Ann", 3),
      collector_tomorrow("Bo", 4),
      collector_tomorrow("Cy", 5),
      supervisor(),
    )
    before = changes(ann)
    sue.send(Server.filling.confirm(tomorrow(), []))
    sue.send(Server.filling.confirm(tomorrow(), [
      planned(ann, :meal, 3, at(10), raj),
      planned(bo, :meal, 4, at(11), mo),
      planned(ann, :first_rest, 3, at(9), raj),
    ]))

    expect ann.breaks()
      == ["09:00 Ann lane 3 by Raj", "10:00 Ann lane 3 by Raj", "11:00 Bo lane 4 by Mo"]
    expect changes(ann)[0] == "The sheet was filled with 3 breaks." and changes(ann)[1..] == before
    expect news(ann)
      == ["The sheet was filled. New for you: Rest 1 at 09:00 with Raj, Meal at 10:00 with Raj."]
    expect news(raj) == ["The sheet was filled. New for you: 09:00 in lane 3, 10:00 in lane 3."]
    expect (news(bo).size, news(mo).size, news(cy).size, news(sue).size) == (1, 1, 0, 0)

    // It's an ordinary break now.
    expect ann.book(at(8)).span.from == at(8)
  })
}

test "if one break of a plan can no longer be added as shown, none is" {
  cause = each(
    "claimed",
    "lane",
    "left",
    "gap",
    "sibling",
    "busy",
    "cap",
    "hours",
    "disabled",
    "clock",
    "crossing",
  )
  play(() => {
    (raj, mo) = (raj_on_duty(), relief("Mo", span(at(12), at(14))))
    (ann, bo, sue, admin) =
      (collector("Ann", 3), collector("Bo", 4), supervisor(), signed_in("admin"))
    plan = [
      planned(bo, :meal, 4, at(13), mo),
      planned(ann, :meal, 3, at(11), raj),
      planned(ann, :first_rest, 3, at(9, minute: 20), raj),
    ]
    reason = match cause {
      "claimed" => {
        _ = ann.book(at(11), kind: :meal)
        "Ann's Meal has been claimed."
      }
      "lane" => {
        ann.send(Server.lanes.take_lane(morning(), ann.id, 2))
        "Ann isn't in lane 3."
      }
      "left" => {
        ann.send(Server.lanes.leave(morning(), ann.id))
        "Ann isn't in lane 3."
      }
      "gap" => {
        set_spacing(admin, it => { it.gap = 90 })
        "Ann's 09:20 break wouldn't keep the gap."
      }
      "sibling" => {
        _ = ann.book(at(12, minute: 10), kind: :second_rest)
        "11:00 break wouldn't keep the gap."
      }
      "busy" => {
        _ = bo.book(at(11))
        "Raj can't make both this and Bo's 11:00 break in lane 4."
      }
      "cap" => {
        sue.send(Server.caps.set(morning(), span(at(9), at(10)), 0))
        "Nobody may be away"
      }
      "hours" => {
        raj.send(Server.hours.withdraw(morning(), raj.id, span(at(11), at(12))))
        "outside the relief's hours"
      }
      "disabled" => {
        sue.send(Server.people.set_disabled(raj.id, true))
        "outside the relief's hours"
      }
      "clock" => {
        wait(8m)
        "too soon"
      }
      else => {
        change_plaza(admin, it => { it.layout.lanes[5].crossing = 12 })
        "too soon"
      }
    }

    before = (sue.board().breaks, changes(sue), news(bo), news(mo))
    expect sue.send(Server.filling.confirm(morning(), plan)) fails e
      and e.code == "out_of_date"
      and e.message.contains(reason)
    expect (sue.board().breaks, changes(sue), news(bo), news(mo)) == before
  })
}

test "a plan that the server never made is held to the rules of a claim by hand" {
  play(() => {
    (raj, ann, sue) = (raj_tomorrow(), collector_tomorrow("Ann", 3), supervisor())
    meal = planned(ann, :meal, 3, at(10), raj)
    forged = each(
      meal,
      planned(ann, :first_rest, 3, at(8, minute: 1), raj),
      planned(ann, :first_rest, 3, at(9, minute: 5), raj),
      planned(ann, :first_rest, 3, at(8), ann),
      planned(sue, :first_rest, 3, at(8), raj),
      Booking { ..meal, id: ann.own(:first_rest), span: span(at(7), at(8)) },
    )

    expect sue.send(Server.filling.confirm(tomorrow(), [meal, forged])) fails e
      and e.code == "out_of_date"
    expect ann.breaks().is_empty()
  })
}

test "two supervisors and a collector race, and the sheet has one whole plan or none" {
  play(() => {
    simulate(only: [], () => {
      (raj, ann, sue) = (raj_tomorrow(), collector_tomorrow("Ann", 3), supervisor())
      clients = [copy sue.client, signed_in("admin")]
      plans = [at(7), at(8)].map(from => [
        planned(ann, :first_rest, 3, from, raj),
        planned(ann, :meal, 3, from + 120, raj),
      ])
      claiming = ann.claiming(at(11), kind: :meal)
      statuses = tasks.map_index(3, i => {
        if i == 2 { return ann.client.post_call(claiming).status() }
        clients[i].post_call(Server.filling.confirm(tomorrow(), plans[i])).status()
      })

      winner = statuses.find_where(status => status < 300) else panic("one has to win")
      expect statuses.count(status => status < 300) == 1
      expect ann.board().breaks.map(it => it.booking)
        == if winner == 2 { [planned(ann, :meal, 3, at(11), raj)] } else { plans[winner] }
    })
  })
}

test "a fill is saved whole and once, even if the server crashes or its disk fails" {
  play(() => {
    (raj, ann, sue) = (raj_tomorrow(), collector_tomorrow("Ann", 3), supervisor())
    plan = [planned(ann, :first_rest, 3, at(8), raj), planned(ann, :meal, 3, at(10), raj)]
    (filling, same_call) =
      (Server.filling.confirm(tomorrow(), plan), sue.client.with_header("idempotency-key", "fill"))
    _ = simulate(() => same_call.post_call(filling))
    expect (ann.breaks().size, news(ann).size) is (0, 0) | (2, 1)

    same_call.send(filling)
    kill()
    start([])
    expect ann.board().breaks.map(it => it.booking) == plan and news(ann).size == 1
  })
}

// ## Through the page

// Each row of the plan, as in "09:05–09:35 | 1 | Ann | Meal | Raj | ".
fn plan_rows(tab: BrowserTab) -> List<Text> {
  cells = tab.texts(css("dialog td"))
  List.filled_by(cells.size / 6, row => cells[6 * row..6 * row + 6].join(" | "))
}

test "when only two breaks fit, they're the meals, and then nothing can be added" with test_tabs {
  play(() => {
    raj = relief("Raj", span(at(9), at(10, minute: 15)), sheet: tomorrow())
    (ann, bo, sue) =
      (collector_tomorrow("Ann", 1), collector_tomorrow("Bo", 2), supervisor(sheet: tomorrow()))
    (tab, before) = (sue.open(), changes(sue))
    tab.click("Fill the sheet")
    expect plan_rows(tab)
      == ["09:05–09:35 | 1 | Ann | Meal | Raj | ", "09:40–10:10 | 2 | Bo | Meal | Raj | "]
    rests: List<Text> = [
      "Lane 1, Ann: Rest 1",
      "Lane 1, Ann: Rest 2",
      "Lane 2, Bo: Rest 1",
      "Lane 2, Bo: Rest 2",
    ]
    expect tab.texts(css(".left-out li")) == rests
    expect tab.has_text(css("dialog"), "2 to add, 0 outside their windows, 4 left out.")
    expect sue.breaks().is_empty() and changes(sue) == before

    tab.click("Confirm 2 breaks")
    expect tab.is_visible("2 breaks were added.") and tab.count(css("dialog.fill")) == 0
    expect sue.breaks() == ["09:05 Ann lane 1 by Raj", "09:40 Bo lane 2 by Raj"]
    expect changes(sue)[1..] == before and [ann, bo, raj].all(it => news(it).size == 1)

    tab.click("Fill the sheet")
    expect tab.has_text(css("dialog"), "Nothing can be added.")
      and not tab.screen().contains("Confirm")
    expect tab.texts(css(".left-out li")) == rests
  })
}

test "a plan that has gone out of date saves nothing, and a fresh one is shown" with test_tabs {
  play(() => {
    (raj, ann, sue) = (raj_tomorrow(), collector_tomorrow("Ann", 3), supervisor(sheet: tomorrow()))
    raj.send(Server.handovers.set_asked(tomorrow(), Seen.of(ann.book(at(8))), true))
    plan = sue.send(Server.filling.plan(tomorrow())).added.map(it => it.booking)
    expect plan.map(it => it.id) == [ann.own(:meal), ann.own(:second_rest)]
    for other in [ann, raj] {
      expect not other.open().is_visible("Fill the sheet")
      expect other.send(Server.filling.plan(tomorrow())) fails e and e.kind is :forbidden
      expect other.send(Server.filling.confirm(tomorrow(), plan)) fails e and e.kind is :forbidden
    }

    tab = sue.open()
    tab.click("Fill the sheet")
    _ = ann.book(at(10, minute: 30), kind: :meal)
    before = sue.board().breaks
    wait(30s)
    tab.double_click("Confirm 2 breaks")
    wait(1s)
    expect tab.is_visible(
      "Nothing was saved, since the plan is out of date. Ann's Meal has been claimed. Here's a fresh plan."
    )
    expect sue.board().breaks == before
    expect plan_rows(tab) == ["12:15–12:30 | 3 | Ann | Rest 2 | Raj | "]

    tab.click("Confirm 1 break")
    after = sue.board().breaks
    expect after.size == 3 and after[..2] == before and after[0].is_handover_asked
    tab.click("Fill the sheet")
    expect tab.is_visible("Nothing can be added. Nobody in a lane has an unclaimed break.")
  })
}

test "in the middle of a shift, only the rest whose window has passed is outside it"
    with test_tabs {
  play(() => {
    wait(20h)
    (_, ann, admin) = (raj_tomorrow(), collector_tomorrow("Ann", 3), signed_in("admin"))
    wait(5h)
    expect ann.board().now == at(10)
    tab = admin.open_tab("/")
    tab.click("Fill the sheet")
    expect plan_rows(tab).filter(row => row.ends_with("Outside its window")).size == 1
    expect plan_rows(tab)[1].ends_with("Rest 1 | Raj | Outside its window")
    tab.click("Confirm 3 breaks")

    [meal, first, second] = ann.board().breaks.map(it => it.booking.span) else panic("not three")
    expect ann.booking(kind: :meal)?.span == meal and at(10, minute: 15) <= meal.from <= at(11)
    expect meal.to + 45 <= first.from and first.to + 45 <= second.from <= at(13, minute: 15)
  })
}

test "after a fill of ten lanes with a cap in the rush, nobody is short" with test_tabs {
  set_time_limit(2m)
  play(() => {
    for name in ["Raj", "Mo", "Zoe"] { _ = relief(name, span(at(6), at(14)), sheet: tomorrow()) }
    for lane in 1..=10 { _ = collector_tomorrow("C{lane}", lane) }
    sue = supervisor(sheet: tomorrow())
    sue.send(Server.caps.set(tomorrow(), span(at(7), at(9)), 1))
    tab = sue.open()
    expect tab.count(css(".short li")) == 10
    tab.click("Fill the sheet")
    expect plan_rows(tab).size == 30
    tab.set_network(:lost_reply(1), only: "filling/confirm")
    tab.click("Confirm 30 breaks")
    wait(45s)
    expect tab.is_visible("Nobody is short.") and tab.count(css("dialog.fill")) == 0
  })
}

// With one relief, the breaks that are left out take up room too, and so does a warning.
test "a phone shows at least six whole breaks of a plan, and the button to confirm" with test_tabs {
  set_time_limit(2m)
  is_crowded = each(false, true)
  play(() => {
    _ = raj_tomorrow()
    if not is_crowded {
      _ = relief("Zoe Papadopoulos", span(at(6), at(14)), sheet: tomorrow())
    }

    for lane in 1..=10 { _ = collector_tomorrow("C{lane} Featherstone", lane) }
    sue = supervisor(sheet: tomorrow())
    tab = sue.open()
    tab.resize(390, 844)
    tab.click("Fill the sheet")
    if is_crowded {
      sue.send(Server.caps.set(tomorrow(), span(at(12), at(13)), 0))
      tab.click(css("dialog .primary"))
      expect tab.has_text(css("dialog"), "Here's a fresh plan.")
    }

    frame = tab.bounding_box(css("dialog.fill"))
    expect is_inside(frame, BoundingBox { x: 0.0, y: 0.0, width: 390.0, height: 844.0 })
    expect is_inside(tab.bounding_box(css("dialog .primary")), frame)

    list = tab.bounding_box(css("dialog .plan"))
    expect is_inside(list, frame) and not tab.overflows_horizontally(css("dialog .plan"))
    for row in 1..=6 {
      for column in 1..=6 {
        cell = css("dialog tbody tr:nth-child({row}) td:nth-child({column})")
        expect is_inside(tab.bounding_box(cell), list) and not tab.overflows_horizontally(cell)
      }
    }

    expect plan_rows(tab)[0].ends_with("Outside its window")
  })
}

test "a sheet that isn't open can't be filled" with test_tabs {
  play(() => {
    sue = supervisor(sheet: sheet_of(each("2027-02-28", "2027-03-20"), :morning))
    expect not sue.open().is_visible("Fill the sheet")
    expect sue.send(Server.filling.plan(sue.sheet)) fails e and e.kind is :invalid
    expect sue.send(Server.filling.confirm(sue.sheet, [])) fails e and e.kind is :invalid
  })
}
