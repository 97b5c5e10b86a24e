// What a phone shows of a relief's notices, and what "Got it" removes.
import random
import test_tabs { BoundingBox, BrowserTab, css }
import server/scenarios { wait }
import ./crew {
  collector, collector_tomorrow, news, raj_tomorrow, relief, supervisor, Worker, worker,
}
import ./filling
import ./hours
import ./main { play }
import ./samples { at, morning, span, tomorrow }
import ./screens { is_inside }
import ./takeovers

with scenarios, test_tabs

// Returns Raj and Sue. He works today too, and has the notice from her filling tomorrow's sheet.
fn after_a_fill() -> (Worker, Worker) {
  raj = raj_tomorrow().on(morning())
  raj.send(Server.hours.sign_up(morning(), raj.id, span(at(9), at(14))))
  _ = relief("Zoe", span(at(6), at(14)), sheet: tomorrow())
  for lane in 1..=10 { _ = collector_tomorrow("C{lane}", lane) }
  sue = supervisor()
  plan = sue.send(Server.filling.plan(tomorrow())).added.map(it => it.booking)
  sue.send(Server.filling.confirm(tomorrow(), plan))
  (raj, sue)
}

fn on_a_phone(raj: Worker) -> BrowserTab {
  tab = raj.open()
  tab.resize(390, 844)
  tab
}

// It's all on the screen with no scrolling, and above the bar at the bottom.
fn is_in_sight(tab: BrowserTab, box: BoundingBox) -> Bool {
  height = tab.bounding_box(css(".shell > header nav")).y
  is_inside(box, BoundingBox { x: 0.0, y: 0.0, width: 390.0, height })
}

// The notices of which every word can be seen, from the top down.
fn in_sight(tab: BrowserTab, raj: Worker) -> List<Text> {
  (list, items) = (tab.bounding_box(css(".notices ul")), tab.texts(css(".notices li")))
  var seen = List<Text>()
  for i, box in tab.bounding_boxes(css(".notices li")) {
    if not is_inside(box, list) or not is_in_sight(tab, box) { continue }
    seen.push(news(raj).first_where(text => items[i].contains(text)) else never)
  }

  seen
}

test "a new notice comes first, with the next stop in sight, and a long one can be read whole" {
  set_time_limit(2m)
  play(() => {
    ((raj, _), ann) = (after_a_fill(), collector("Ann", 3))
    _ = ann.book(at(13, minute: 30))
    tab = on_a_phone(raj)
    _ = ann.book(at(13))
    wait(2s)
    [filled, moved] = news(raj) else panic("not two notices")
    expect filled.split_text(" in lane ").list().size == 15 + 1
    expect in_sight(tab, raj) == [copy moved]
    expect tab.has_text(css(".stop"), "Lane 3 by 12:58")
      and is_in_sight(tab, tab.bounding_box(css(".stop")))

    tab.click("1 older notice")
    expect in_sight(tab, raj) == [copy filled]
    tab.click("1 newer notice")
    tab.click("Got it")
    expect news(raj) == [copy filled] and in_sight(tab, raj) == [filled]
  })
}

test "however many or long the notices are, the newest is in sight, and none goes unseen" {
  set_time_limit(5m)
  var rng = random.new(each(0..3))
  play(() => {
    ((raj, sue), mo) = (after_a_fill(), worker("Mo", :relief))
    ann = collector("Ann" + "e".repeat(rng.below(40)), 3)
    _ = ann.book(at(13))
    tab = on_a_phone(raj)

    // Each of these has other words, and the two takeovers list 15 stops.
    var takeovers: List<(Text, Text)> = [(copy mo.id, copy raj.id), (copy raj.id, copy mo.id)]
    for arrival in 0..12 {
      if rng.chance(0.2) and takeovers.pop() is some((from, to)) {
        _ = sue.send(Server.takeovers.confirm(tomorrow(), from, to))
      } else if rng.chance(0.5) {
        _ = ann.book(at(12) + 5 * arrival)
      } else {
        sue.send(
          Server.hours.withdraw(morning(), raj.id, span(at(10) + arrival, at(10) + arrival + 1))
        )
      }

      // Ten are unread by the first look.
      if arrival < 8 { continue }
      wait(2s)
      expect in_sight(tab, raj).first() == news(raj).last()
      if rng.chance(0.5) { look_further(tab) }
      if rng.chance(0.5) { dismiss(tab, raj) }
    }

    while not news(raj).is_empty() { dismiss(tab, raj) }
    expect tab.count(css(".notices")) == 0
  })
}

fn look_further(tab: BrowserTab) {
  if tab.count(css(".notices .older")) > 0 { tab.click(css(".notices .older")) }
}

// Presses "Got it", which has to remove just the notices that are in sight. The others are counted.
fn dismiss(tab: BrowserTab, raj: Worker) {
  (unread, seen) = (news(raj), in_sight(tab, raj))
  signs = tab.texts(css(".notices .older, .notices .newer"))
  expect signs.sum(sign => sign.cut(' ').0.to_int() else 0) == unread.size - seen.size
  expect not seen.is_empty() and is_in_sight(tab, tab.bounding_box(css(".stop")))
  tab.click("Got it")
  expect news(raj) == unread.filter(text => not seen.has(text))
}

test "a double click dismisses one page of notices, and not the next" {
  set_time_limit(2m)
  play(() => {
    (raj, sue) = after_a_fill()
    filled = news(raj)
    sue.send(Server.hours.withdraw(morning(), raj.id, span(at(13), at(14))))
    raj.open().double_click("Got it")
    wait(2s)
    expect news(raj) == filled
  })
}
