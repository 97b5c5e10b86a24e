// What the button that claims a break does while the sheet changes under it.
import calls { Seen }
import test_tabs { BrowserTab, css }
import server/scenarios { wait }
import ./breaks
import ./crew { at, collector, in_lane, raj_tomorrow, relief, supervisor, tomorrow }
import ./main { play }
import ./sheet { span }

with scenarios, test_tabs

// The words on the button that claims or moves a break, if there is one.
fn button(tab: BrowserTab) -> Text? { tab.texts(css(".bar .primary")).first() }

test "the page stays on the break that was picked, and says if that one is claimed elsewhere" {
  play(() => {
    (_, ann) = (raj_tomorrow(), in_lane("Ann", 3))
    tab = supervisor(sheet: tomorrow()).open()
    tab.type("Act for", ann.id)
    tab.type("Start time", "{at(8, minute: 30)}")
    expect button(tab) == "Claim 08:30"
    rest = Seen.of(ann.book(at(8, minute: 30)))
    wait(2s)
    expect button(tab) is none
    expect tab.is_visible("Rest 1 has changed. It was claimed for 08:30. Pick a break to go on.")

    tab.click("Pick a time for Meal")
    tab.type("Start time", "{at(10, minute: 30)}")
    ann.send(Server.breaks.cancel(tomorrow(), rest))
    wait(2s)
    tab.click("Claim 10:30")
    expect ann.breaks() == ["10:30 Ann lane 3 by Raj"] and ann.booking(:meal) is not none
    expect not tab.screen().contains("has changed")
  })
}

test "a break that begins while it's being moved isn't swapped for another" {
  play(() => {
    (_, ann) = (relief("Raj", span(at(9), at(14))), collector("Ann", 3))
    _ = ann.book(at(9, minute: 30))
    tab = ann.open()
    tab.click("Move Rest 1")
    tab.type("Start time", "{at(10, minute: 30)}")
    expect button(tab) == "Move to 10:30"
    wait(28m + 30s)
    expect button(tab) is none
    expect tab.is_visible("Rest 1 has begun, so it can't be moved. Pick a break to go on.")
    expect ann.breaks() == ["09:30 Ann lane 3 by Raj"]

    tab.click("Pick a time for Meal")
    expect button(tab) == "Claim 10:30" and not tab.screen().contains("has begun")
  })
}
