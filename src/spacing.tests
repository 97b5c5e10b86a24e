// Windows, the gap, and what the page makes of them.
import calls { Edit }
import test_tabs { css }
import server/scenarios { kill, start, TestClient }
import ../share/spacing { Elapsed, Gap, Spacing, usual_spacing, Window }
import ./account { signed_in }
import ./crew { at, collector, relief, supervisor }
import ./main { play }
import ./plaza { change_plaza }
import ./sheet { span }

with scenarios

pub fn change_spacing(admin: TestClient, make_edit: fn(edit Spacing)) {
  saved = admin.send(Server.plaza.spacing())
  var changed = copy saved
  make_edit(edit changed)
  _ = admin.send(Server.plaza.change_spacing(Edit.of(saved, changed)))
}

test "windows and the gap go in steps of five minutes, within their limits" {
  expect Elapsed.of(each(0, 5, 480)) is not none and Elapsed.of(each(-5, 7, 485)) is none
  expect Gap.of(each(0, 5, 120)) is not none and Gap.of(each(-5, 44, 125)) is none
}

test "an admin changes a window and the gap, which alters no break" with test_tabs {
  play(() => {
    (_, ann, admin) = (relief("Raj", span(at(9), at(14))), collector("Ann", 3), signed_in("admin"))
    _ = (ann.book(at(10)), ann.book(at(11), kind: :meal))
    (before, tab) = (ann.board().breaks, admin.open_tab("/plaza"))
    expect tab.texts(css("fieldset option:checked"))
      == ["1:00", "3:00", "3:00", "5:00", "5:15", "7:15"]
    expect tab.value("Gap between breaks, in minutes") == "45"

    tab.type("Meal from", "300")
    tab.type("Meal to", "180")
    tab.click("Save the windows")
    expect tab.is_visible("A window can't run backward.")
    tab.type("Meal to", "300")
    tab.type("Gap between breaks, in minutes", "92")
    tab.click("Save the windows")
    expect tab.is_visible("Enter 0 to 120 minutes, in steps of 5.")
    expect admin.send(Server.plaza.spacing()) == usual_spacing()
    tab.type("Gap between breaks, in minutes", "90")
    tab.click("Save the windows")

    // They outlast a change to the rest of the plaza, and a restart.
    change_plaza(admin, plaza => { plaza.name = "North gate" })
    kill()
    start([])
    expect admin.send(Server.plaza.spacing())
      == Spacing { ..usual_spacing(), meal: Window { from: 300, to: 300 }, gap: 90 }
    expect ann.board().breaks == before
  })
}

test "a supervisor can't change them" with test_tabs {
  play(() => {
    sue = supervisor().client
    expect not sue.open_tab("/plaza").is_visible("Save the windows")
    expect change_spacing(sue, spacing => { spacing.gap = 90 }) fails e and e.kind is :forbidden
  })
}

test "the server refuses a window that runs backward, whatever the page sends" {
  play(() => {
    admin = signed_in("admin")
    was = admin.post_call(Server.plaza.spacing()).body
    (end, status) = each(("180", 200), ("175", 400))
    now = was.replace(`"to":300`, `"to":` + end)
    reply =
      admin.post("/_calls/plaza/change_spacing", `{"change":{"was":` + "{was},\"now\":{now}}}")
    expect now != was and reply.status() == status
  })
}
