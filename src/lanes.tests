import test_tabs { css }
import server/scenarios { anonymous, wait }
import ./board
import ./crew { collector, raj_on_duty, relief, supervisor, Worker, worker }
import ./main { play }
import ./samples { at, morning, sheet_of, span }

with scenarios

fn staffing(viewer: Worker) -> List<Text> {
  viewer.board().lanes.filter_map(lane => lane.collector.map(it => "{lane.number} {it.name}"))
}

test "a collector has one lane, and a lane has one collector" {
  play(() => {
    (ann, bo) = (collector("Ann", 3), collector("Bo", 4))
    expect bo.send(Server.lanes.take_lane(morning(), bo.id, 3)) fails e
      and e.message == "Ann already has that lane."
    expect bo.send(Server.lanes.take_lane(morning(), bo.id, each(0, 11))) fails e
      and e.message == "The plaza has no such lane."
    ann.send(Server.lanes.take_lane(morning(), ann.id, 9))
    expect staffing(bo) == ["4 Bo", "9 Ann"]
  })
}

test "only a supervisor changes someone else's lane, and only collectors have one" {
  play(() => {
    (ann, raj, sue) = (collector("Ann", 3), worker("Raj", :relief), supervisor())
    expect raj.send(Server.lanes.leave(morning(), ann.id)) fails e and e.kind is :forbidden
    expect raj.send(Server.lanes.take_lane(morning(), ann.id, 5)) fails e and e.kind is :forbidden
    expect raj.send(Server.lanes.take_lane(morning(), raj.id, 5)) fails e and e.kind is :forbidden
    expect sue.send(Server.lanes.take_lane(morning(), "nobody", 5)) fails e and e.kind is :not_found
    expect anonymous().send(Server.board.show(none)) fails e and e.kind is :signed_out

    sue.send(Server.lanes.leave(morning(), ann.id))
    expect staffing(ann).is_empty()
  })
}

test "a sheet can be changed from 14 days before its shift until that ends" {
  play(() => {
    ann = collector("Ann", 3)
    ann.send(Server.lanes.take_lane(sheet_of("2027-03-15", :morning), ann.id, 1))
    expect ann.send(Server.lanes.take_lane(sheet_of("2027-03-15", :afternoon), ann.id, 1)) fails e
      and e.message == "A sheet opens 14 days before its shift."

    wait(5h)
    expect ann.send(Server.lanes.leave(morning(), ann.id)) fails e
      and e.message == "That shift has ended, so its sheet can't be changed."
    expect ann.send(Server.board.show(none)).id == sheet_of("2027-03-01", :afternoon)
  })
}

test "breaks follow a collector to a new lane, unless one can't be covered there" {
  play(() => {
    (_, ann, bo) = (raj_on_duty(), collector("Ann", 3), collector("Bo", 4))
    _ = (ann.book(at(10)), bo.book(at(12), kind: :meal), bo.book(at(10, minute: 20)))
    expect bo.send(Server.lanes.take_lane(morning(), bo.id, 10)) fails e
      and e.message.starts_with("The 10:20 break can't be covered in lane 10")
    expect staffing(bo) == ["3 Ann", "4 Bo"] and bo.booking(kind: :meal)?.lane == 4

    _ = relief("Mia", span(at(10), at(14)))
    bo.send(Server.lanes.take_lane(morning(), bo.id, 10))
    expect bo.breaks()
      == ["10:00 Ann lane 3 by Raj", "10:20 Bo lane 10 by Mia", "12:00 Bo lane 10 by Raj"]
  })
}

// ## Through the page

test "a collector picks from the empty lanes, and others see it" with test_tabs {
  play(() => {
    (other, tab) = (collector("Bo", 4).open(), worker("Ann", :collector).open())
    expect not tab.is_visible("Lane 4")
    tab.click("Lane 2")
    wait(2s)
    expect other.texts(css(".lane .name"))[..5] == ["Empty", "Ann", "Empty", "Bo", "Empty"]
    expect tab.texts(css(".own .name")) == ["Ann"]
  })
}

test "the sheet follows the clock, and leads to other shifts" with test_tabs {
  play(() => {
    tab = collector("Ann", 3).open()
    expect tab.texts(css(".hour")).join(" ") == "06:00 07:00 08:00 09:00 10:00 11:00 12:00 13:00"
    wait(10m + 30s)
    expect tab.is_visible("Now 09:10")

    tab.click("Previous shift")
    expect tab.address() == "/sheets/2027-02-28/night" and tab.is_visible("Ended")
    expect tab.count(css("[aria-label=Breaks]")) == 0
    tab.type("Day", "2027-03-04")
    expect tab.address() == "/sheets/2027-03-04/night" and tab.is_visible("Not started")
    tab.click("Back to now")
    expect tab.texts(css(".own .name")) == ["Ann"]
  })
}

test "a collector moves to another lane and then leaves, which keeps only the break they took"
    with test_tabs {
  play(() => {
    (_, ann) = (raj_on_duty(), collector("Ann", 3))
    _ = (ann.book(at(9, minute: 15)), ann.book(at(12), kind: :meal))
    wait(40m)
    tab = ann.open()
    tab.click("Lane 3, change")
    tab.click("Move to lane 5")
    expect ann.breaks() == ["09:15 Ann lane 3 by Raj", "12:00 Ann lane 5 by Raj"]

    tab.click("Lane 5, change")
    tab.click("Leave the lane")
    tab.click("Leave it")
    expect ann.breaks() == ["09:15 Ann lane 3 by Raj"] and staffing(ann).is_empty()
  })
}
