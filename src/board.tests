// What the sheet shows, compared with answers that were worked out by hand.
import calls { Seen }
import test_tabs { css, open_tab }
import server/scenarios { wait }
import ./caps
import ./crew { collector, raj_on_duty, relief, supervisor, worker }
import ./handovers
import ./logins { email_of, sign_in_by_form }
import ./main { play }
import ./samples { at, morning, span }

with scenarios, test_tabs

test "the grid has each break in its lane, and the route that joins them" {
  play(() => {
    _ = relief("Raj Patel", span(at(9), at(14)))
    (ann, bo, jo) = (collector("Ann", 3), collector("Bo", 4), collector("Jo", 10))
    _ = jo.book(at(11), kind: :meal)
    _ = ann.book(at(10))
    _ = relief("Mia", span(at(9), at(14)))
    _ = bo.book(at(10))

    tab = ann.open()
    expect tab.texts(css(".lane .break")) == ["RP", "Mi", "RP"]
    expect tab.name_of(css(`[data-lane="10"] .break button`))
      == "Jo, lane 10, 11:00–11:30, covered by Raj Patel"
    expect tab.attribute(css(`[data-lane="10"] .away`), "style") == "--from: 300; --to: 330;"
    expect tab.attribute(css(`[data-lane="10"] .swaps`), "style") == "--from: 298; --to: 332;"

    // Raj leaves the office at 09:54 for lane 3, leaves that at 10:48 for lane 10, and then
    // returns.
    expect tab.attribute(css(".relief-1 polyline:first-child"), "points")
      == "234,5 238,35 288,35 298,105 332,105 346,5"
    expect tab.texts(css(".reliefs .who small")) == ["Walks 28 min", "Walks 10 min"]
    expect tab.texts(css(".reliefs .break")) == ["3", "10", "4"]
  })
}

test "a supervisor's figures add up, and a request leads to its break" {
  play(() => {
    (raj, ann, jo) = (raj_on_duty(), collector("Ann", 3), collector("Jo", 10))
    _ = (
      collector("Bo", 4),
      collector("Cy", 7),
      ann.book(at(9, minute: 15)),
      ann.book(at(12), kind: :meal),
    )
    raj.send(Server.handovers.set_asked(morning(), Seen.of(jo.book(at(11))), true))
    sue = supervisor()
    sue.send(Server.caps.set(morning(), span(at(9), at(10)), 2))
    sue.send(Server.caps.set(morning(), span(at(9), at(12)), 3))
    wait(15m)

    tab = sue.open()
    expect tab.texts(css(".stats dd")) == [
      "1 of 2 allowed", "From lane 3", "4 of 10", "1 relief signed up",
      "3 of 12", "None yet in lanes 4, 7", "28 min", "For 3 breaks",
    ]
    expect tab.texts(css(".request p")) == ["Raj asks to hand over Jo's 11:00 break in lane 10."]
    expect tab.attribute(css(".past"), "style") == "--from: 0; --to: 195;"
    tab.click("Find cover for Jo's 11:00 break")
    expect tab.is_visible("Jo, lane 10")
  })
}

test "a supervisor sets up a shift for people who radio in" {
  play(() => {
    tab = supervisor().open()
    expect tab.is_visible("Invite collectors and reliefs")
    (ann, raj) = (worker("Ann", :collector), worker("Raj", :relief))
    wait(5s)

    tab.type("Act for", raj.id)
    tab.click("Sign up")
    tab.type("Act for", ann.id)
    tab.click("Lane 3")
    tab.click("Claim 09:15")
    expect ann.breaks() == ["09:15 Ann lane 3 by Raj"]
    expect not ann.open().is_visible("Act for") and not raj.open().is_visible("Set cap")
  })
}

test "the example in README.md leads from signing in to a confirmed break" {
  play(() => {
    tab = open_tab("/")
    sign_in_by_form(tab, "admin", "a-password")
    tab.click("People")
    for (name, role) in [("Raj", "relief"), ("Ann", "collector")] {
      tab.type("Their name", name)
      tab.type("Their email", email_of(name))
      tab.type("Their role", role)
      tab.click("Invite")
    }

    tab.click("Sheet")
    for _ in 0..3 { tab.click("Next shift") }
    expect tab.has_text(css("h1"), "Morning shift") and tab.is_visible("Not started")
    tab.type("Act for", "Raj")
    tab.click("Sign up")
    expect tab.texts(css(".hours li span")) == ["06:00–14:00"]
    tab.type("Act for", "Ann")
    tab.click("Lane 3")
    tab.click("Claim 08:00")
    expect tab.is_visible("Rest 1 is confirmed for 08:00. Raj will cover it.")
  })
}
