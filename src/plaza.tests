import test_tabs { css }
import server/scenarios { TestClient }
import ./account { signed_in }
import ./main { play }
import ./people { invited }

test "a collector sees each lane, and the walk to it" with scenarios, test_tabs {
  play(() => {
    tab = invited("ann").0.open_tab("/plaza")
    expect tab.texts(css(".booth b"))
      == ["Office", "1", "2", "3", "4", "5", "6", "7", "8", "9", "10"]
    expect tab.texts(css(".crossing")).join(",")
      == "2 min,1 min,1 min,1 min,1 min,4 min,1 min,1 min,1 min,1 min"
  })
}

pub fn change_plaza(admin: TestClient, make_edit: fn(edit Details)) {
  saved = admin.send(Server.plaza.show())
  var changed = copy saved
  make_edit(edit changed)
  _ = admin.send(Server.plaza.change(Edit.of(saved, changed)))
}

test "an admin adds a lane and lengthens a crossing" with scenarios, test_tabs {
  play(() => {
    tab = signed_in("admin").open_tab("/plaza")
    tab.click("Add a lane")
    tab.type("Minutes to lane 11", "16")
    tab.click("Save the plaza")
    expect tab.is_visible("Enter 1 to 15 minutes.")
    tab.type("Minutes to lane 11", "7")
    tab.type("Minutes to lane 1", "3")
    tab.click("Save the plaza")
    crossings = tab.texts(css(".crossing"))
    expect crossings.size == 11 and crossings[0] == "3 min" and crossings[10] == "7 min"
  })
}

test "only an admin changes the plaza, and only to a real time zone" with scenarios, test_tabs {
  play(() => {
    (sue, _) = invited("sue", :supervisor)
    expect not sue.open_tab("/plaza").is_visible("Save the plaza")
    expect change_plaza(sue, plaza => { plaza.layout.swap = 1 }) fails e and e.kind is :forbidden
    expect change_plaza(signed_in("admin"), plaza => { plaza.zone = "Mars/Olympus" }) fails e
      and e.message == "Choose a time zone, such as America/Chicago."
  })
}
