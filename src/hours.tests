import test_tabs { css }
import server/scenarios
import ./crew { collector, hours_shown, relief, supervisor }
import ./main { play }
import ./samples { at, morning, span }

type Change { is_added: Bool, from: Int, length: Int } where 0 <= from <= 12, 1 <= length <= 6

test "hours are the minutes that were added and not removed, in as few spans as can be" (
  changes: List<Change>,
) {
  var spans = List<Span>(), is_on = [false; 20]
  for change in changes {
    changed = span(change.from, change.from + change.length)
    spans = if change.is_added { joined(spans, changed) } else { without(spans, changed) }
    for minute in changed.from..changed.to { is_on[minute] = change.is_added }

    for minute in 0..20 { expect spans.any(it => it.has(minute)) == is_on[minute] }
    for i in 1..spans.size { expect spans[i - 1].to < spans[i].from }
  }
}

test "hours can't be in the past, or run beyond the shift" with scenarios {
  play(() => {
    raj = relief("Raj", span(at(7), at(11)))
    expect hours_shown(raj) == ["Raj 09:00–11:00"]
    expect raj.send(Server.hours.sign_up(morning(), raj.id, span(at(7), at(9)))) fails e
      and e.message == "Those hours have already passed."
    expect raj.send(Server.hours.sign_up(morning(), raj.id, span(at(13), at(15)))) fails e
      and e.message == "The shift ends before that."
  })
}

test "only a supervisor changes someone else's hours, and only reliefs have any" with scenarios {
  play(() => {
    noon = span(at(12), at(13))
    (raj, mia, ann) = (relief("Raj", noon), relief("Mia", noon), collector("Ann", 3))
    expect mia.send(Server.hours.withdraw(morning(), raj.id, noon)) fails e and e.kind is :forbidden
    expect mia.send(Server.hours.sign_up(morning(), raj.id, noon)) fails e and e.kind is :forbidden
    expect ann.send(Server.hours.sign_up(morning(), ann.id, noon)) fails e and e.kind is :forbidden

    supervisor().send(Server.hours.withdraw(morning(), raj.id, noon))
    expect hours_shown(ann) == ["Mia 12:00–13:00"]
  })
}

test "a relief signs up, takes an hour out for lunch, and withdraws" with scenarios, test_tabs {
  play(() => {
    tab = crew.worker("Raj", :relief).open()
    tab.type("From", "{at(10)}")
    tab.type("Until", "{at(10)}")
    tab.click("Sign up")
    expect tab.is_visible("The end has to come after the start.")

    tab.type("Until", "{at(14)}")
    tab.click("Sign up")
    tab.type("From", "{at(12)}")
    tab.type("Until", "{at(13)}")
    tab.click("Withdraw")
    expect tab.texts(css(".hours li span")) == ["10:00–12:00", "13:00–14:00"]

    tab.click("Withdraw from 10:00–12:00")
    expect tab.count(css(".duty")) == 1
    expect tab.attribute(css(".duty"), "style") == "--from: 420; --to: 480;"
  })
}
