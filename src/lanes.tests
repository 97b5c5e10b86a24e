import server/scenarios { anonymous, wait }
import ./calendar { sheet_of }
import ./crew { collector, morning, supervisor, worker, Worker }
import ./main { play }
import ./board

with scenarios

fn staffing(viewer: Worker) -> List<Text> {
  viewer.board().lanes.filter_map(lane => lane.collector.map(it => "{lane.number} {it.name}"))
}

test "a collector has one lane, and a lane has one collector" {
  play(() => {
    (ann, bo) = (collector("Ann", 3), collector("Bo", 4))
    expect bo.send(Server.lanes.take_lane(morning(), bo.id, 3)) fails e
      and e.message == "Ann already has that lane."
    expect bo.send(Server.lanes.take_lane(morning(), bo.id, each(0, 11))) fails e
      and e.message == "The plaza has no such lane."
    ann.send(Server.lanes.take_lane(morning(), ann.id, 9))
    expect staffing(bo) == ["4 Bo", "9 Ann"]
  })
}

test "only a supervisor changes someone else's lane, and only collectors have one" {
  play(() => {
    (ann, raj, sue) = (collector("Ann", 3), worker("Raj", :relief), supervisor())
    expect raj.send(Server.lanes.leave(morning(), ann.id)) fails e and e.kind is :forbidden
    expect raj.send(Server.lanes.take_lane(morning(), ann.id, 5)) fails e and e.kind is :forbidden
    expect raj.send(Server.lanes.take_lane(morning(), raj.id, 5)) fails e and e.kind is :forbidden
    expect sue.send(Server.lanes.take_lane(morning(), "nobody", 5)) fails e and e.kind is :not_found
    expect anonymous().send(Server.board.show(none)) fails e and e.kind is :signed_out

    sue.send(Server.lanes.leave(morning(), ann.id))
    expect staffing(ann).is_empty()
  })
}

test "a sheet can be changed from 14 days before its shift until that ends" {
  play(() => {
    ann = collector("Ann", 3)
    ann.send(Server.lanes.take_lane(sheet_of("2027-03-15", :morning), ann.id, 1))
    expect ann.send(Server.lanes.take_lane(sheet_of("2027-03-15", :afternoon), ann.id, 1)) fails e
      and e.message == "A sheet opens 14 days before its shift."

    wait(5h)
    expect ann.send(Server.lanes.leave(morning(), ann.id)) fails e
      and e.message == "That shift has ended, so its sheet can't be changed."
    expect ann.send(Server.board.show(none)).id == sheet_of("2027-03-01", :afternoon)
  })
}
