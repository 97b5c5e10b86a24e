import test_tabs { css, in_row }
import server/scenarios { wait }
import ./crew { collector, raj_on_duty }
import ./lanes
import ./main { play }
import ./samples { at, morning, rest, rest_of, sample_sheet, span }

test "a route leaves each place just in time, and ends at the office" {
  var sheet = sample_sheet()
  sheet.book(rest_of("jo"), rest(10, 25))
  expect legs(sheet, sheet.layout, "raj") == [
    Leg { from: office, to: 10, leaves: 9, arrives: 23, stop: rest_of("jo") },
    Leg { from: 10, to: 3, leaves: 48, arrives: 58, stop: rest_of("ann") },
    Leg { from: 3, to: office, leaves: 77, arrives: 81, stop: none },
  ]
  expect walking(sheet, sheet.layout, "raj") == 28 and walking(sheet, sheet.layout, "mia") == 0
}

test "a relief goes back to the office between two spans of hours" {
  var sheet = sample_sheet()
  sheet.set_hours("raj", [span(0, 120), span(180, 240)])
  sheet.book(rest_of("bo"), rest(4, 200))
  expect walking(sheet, sheet.layout, "raj") == 4 + 4 + 5 + 5
}

test "a relief's page says where to be next, and lists the whole route" with scenarios, test_tabs {
  set_time_limit(2m)
  play(() => {
    (raj, ann, jo) = (raj_on_duty(), collector("Ann", 3), collector("Jo", 10))
    tab = raj.open()
    expect tab.is_visible("Nothing to cover for now")
    _ = (jo.book(at(11), kind: :meal), ann.book(at(9, minute: 30)))
    wait(2s)
    expect tab.texts(css(".stop b")) == ["Lane 3 by 09:28", "Lane 10 by 10:58"]
    expect tab.texts(css(".stop small"))
      == ["For Ann. Leave the office by 09:24.", "For Jo. Leave lane 3 by 10:48."]

    tab.click(in_row("Lane 10, Jo", "Ask to hand over"))
    expect jo.board().breaks.map(it => it.is_handover_asked) == [false, true]
    wait(30m)
    expect tab.texts(css(".stop b")) == ["In lane 3 until 09:47", "Lane 10 by 10:58"]

    // Ann is back by now, but they're still swapping drawers.
    wait(16m)
    expect tab.texts(css(".stop b"))[0] == "In lane 3 until 09:47"
    wait(4m)
    expect tab.texts(css(".stop b")) == ["Lane 10 by 10:58"]
    expect tab.texts(css(".route td"))[..9].join(" | ")
      == "Lane 3, Ann | 09:24 | 4 min | 09:30–09:45 | Done | Lane 10, Jo | 10:48 from lane 3, or 10:44 from the office | 10 min | 11:00–11:30"
  })
}

test "a relief who has gone back to the office is told when to leave it" with scenarios, test_tabs {
  play(() => {
    (raj, jo) = (raj_on_duty(), collector("Jo", 10))
    _ = jo.book(at(10))
    wait(2h)
    expect raj.board().rounds[0].legs.last()?.arrives == at(10, minute: 31)

    _ = jo.book(at(12), kind: :meal)
    tab = raj.open()
    expect tab.texts(css(".stop small"))
      == ["For Jo. Stay in the lane, or leave the office by 11:44."]
    expect tab.texts(css(".route td"))[6] == "11:58 from lane 10, or 11:44 from the office"
  })
}

test "wherever the route has left a relief, their page says when to set out from there"
    with scenarios, test_tabs {
  (first, second, is_claimed_late) = (each(1, 5, 10), each(1, 6, 10), each(false, true))
  play(() => {
    (raj, ann) = (raj_on_duty(), collector("Ann", first))
    _ = ann.book(at(10))
    wait(1h)
    ann.send(Server.lanes.take_lane(morning(), ann.id, second))
    if not is_claimed_late { _ = ann.book(at(12), kind: :meal) }
    wait(1h)

    // He has followed the route as it stood, up to now.
    board = raj.board()
    place = board.rounds[0].legs.last_where(leg => leg.arrives <= board.now)?.to else never
    if is_claimed_late { _ = ann.book(at(12), kind: :meal) }

    walk = board.lanes[min(place, second)..max(place, second)].sum(lane => lane.crossing)
    (clock, tab) = (board.timeline.clock(at(11, minute: 58) - walk), raj.open())
    name = if place == office { "the office" } else { "lane {place}" }
    expect tab.has_text(
      css(".stop"),
      if walk == 0 { "Stay in the lane" } else { "{name} by {clock}" },
    )
    expect tab.texts(css(".route td"))[6].contains(clock)
  })
}
