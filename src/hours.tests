import test_tabs { css }
import server/scenarios
import ./crew { collector, hours_shown, relief, supervisor }
import ./main { play }
import ./samples { at, morning, span }

test "hours can't be in the past, or run beyond the shift" with scenarios {
  play(() => {
    raj = relief("Raj", span(at(7), at(11)))
    expect hours_shown(raj) == ["Raj 09:00–11:00"]
    expect raj.send(Server.hours.sign_up(morning(), raj.id, span(at(7), at(9)))) fails e
      and e.message == "Those hours have already passed."
    expect raj.send(Server.hours.sign_up(morning(), raj.id, span(at(13), at(15)))) fails e
      and e.message == "The shift ends before that."
  })
}

test "only a supervisor changes someone else's hours, and only reliefs have any" with scenarios {
  play(() => {
    noon = span(at(12), at(13))
    (raj, mia, ann) = (relief("Raj", noon), relief("Mia", noon), collector("Ann", 3))
    expect mia.send(Server.hours.withdraw(morning(), raj.id, noon)) fails e and e.kind is :forbidden
    expect mia.send(Server.hours.sign_up(morning(), raj.id, noon)) fails e and e.kind is :forbidden
    expect ann.send(Server.hours.sign_up(morning(), ann.id, noon)) fails e and e.kind is :forbidden

    supervisor().send(Server.hours.withdraw(morning(), raj.id, noon))
    expect hours_shown(ann) == ["Mia 12:00–13:00"]
  })
}

test "a relief signs up, takes an hour out for lunch, and withdraws" with scenarios, test_tabs {
  play(() => {
    tab = crew.worker("Raj", :relief).open()
    tab.type("From", "{at(10)}")
    tab.type("Until", "{at(10)}")
    tab.click("Sign up")
    expect tab.is_visible("The end has to come after the start.")

    tab.type("Until", "{at(14)}")
    tab.click("Sign up")
    tab.type("From", "{at(12)}")
    tab.type("Until", "{at(13)}")
    tab.click("Withdraw")
    expect tab.texts(css(".hours li span")) == ["10:00–12:00", "13:00–14:00"]

    tab.click("Withdraw from 10:00–12:00")
    expect tab.count(css(".duty")) == 1
    expect tab.attribute(css(".duty"), "style") == "--from: 420; --to: 480;"
  })
}
