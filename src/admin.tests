// Test helpers that change the plaza's settings.
import calls { Edit }
import server/scenarios { TestClient }
import ../share/spacing { Spacing }
import ./logins { signed_in }
import ./plaza { Details }

pub fn change_plaza(admin: TestClient, make_edit: fn(edit Details)) {
  saved = admin.send(Server.plaza.show())
  var changed = copy saved
  make_edit(edit changed)
  _ = admin.send(Server.plaza.change(Edit.of(saved, changed)))
}

pub fn set_spacing(admin: TestClient, make_edit: fn(edit Spacing)) {
  saved = admin.send(Server.plaza.spacing())
  var changed = copy saved
  make_edit(edit changed)
  _ = admin.send(Server.plaza.change_spacing(Edit.of(saved, changed)))
}

pub fn set_crossings(admin: TestClient, minutes: Int) {
  change_plaza(admin, plaza => {
    for edit lane in plaza.layout.lanes { lane.crossing = minutes }
  })
}

// Sets the walk from lane 5 to lane 6, which takes 4 minutes at first.
pub fn set_walk(minutes: Int) {
  change_plaza(signed_in("admin"), plaza => { plaza.layout.lanes[5].crossing = minutes })
}
