// What a phone shows of a relief's notices, and what "Got it" removes.
import test_tabs { BoundingBox, BrowserTab, css }
import server/scenarios { wait }
import ./crew {
  at, collector, in_lane, morning, raj_tomorrow, relief, supervisor, tomorrow, Worker,
}
import ./filling
import ./filling { is_inside }
import ./history { news }
import ./hours
import ./main { play }
import ./sheet { span }

with scenarios, test_tabs

// Returns Raj and Sue. He works today too, and has the notice from her filling tomorrow's sheet.
fn after_a_fill() -> (Worker, Worker) {
  raj = Worker { ..raj_tomorrow(), sheet: morning() }
  raj.send(Server.hours.sign_up(morning(), raj.id, span(at(9), at(14))))
  _ = relief("Zoe", span(at(6), at(14)), sheet: tomorrow())
  for lane in 1..=10 { _ = in_lane("C{lane}", lane) }
  sue = supervisor()
  plan = sue.send(Server.filling.plan(tomorrow())).added.map(it => it.booking)
  sue.send(Server.filling.confirm(tomorrow(), plan))
  (raj, sue)
}

fn on_a_phone(raj: Worker) -> BrowserTab {
  tab = raj.open()
  tab.resize(390, 844)
  tab
}

// It's all on the screen with no scrolling, and above the bar at the bottom.
fn is_in_sight(tab: BrowserTab, box: BoundingBox) -> Bool {
  height = tab.bounding_box(css(".shell > header nav")).y
  is_inside(box, BoundingBox { x: 0.0, y: 0.0, width: 390.0, height })
}

// The notices of which every word can be seen, from the top down.
fn in_sight(tab: BrowserTab, raj: Worker) -> List<Text> {
  (list, items) = (tab.bounding_box(css(".notices ul")), tab.texts(css(".notices li")))
  var seen = List<Text>()
  for i, box in tab.bounding_boxes(css(".notices li")) {
    if not is_inside(box, list) or not is_in_sight(tab, box) { continue }
    seen.push(news(raj).first_where(text => items[i].contains(text)) else never)
  }

  seen
}

test "a new notice comes first, with the next stop in sight, and a long one can be read whole" {
  set_time_limit(2m)
  play(() => {
    ((raj, _), ann) = (after_a_fill(), collector("Ann", 3))
    _ = ann.book(at(13, minute: 30))
    tab = on_a_phone(raj)
    _ = ann.book(at(13))
    wait(2s)
    [filled, moved] = news(raj) else panic("not two notices")
    expect filled.split_text(" in lane ").list().size == 15 + 1
    expect in_sight(tab, raj) == [copy moved]
    expect tab.has_text(css(".stop"), "Lane 3 by 12:58")
      and is_in_sight(tab, tab.bounding_box(css(".stop")))

    tab.click("1 older notice")
    expect in_sight(tab, raj) == [copy filled]
    tab.click("1 newer notice")
    tab.click("Got it")
    expect news(raj) == [copy filled] and in_sight(tab, raj) == [filled]
  })
}
