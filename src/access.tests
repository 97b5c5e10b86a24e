import calls { Seen }
import server/access_test { Customer }
import server/scenarios { anonymous, TestClient }
import server/two_worlds
import ./account
import ./board
import ./breaks
import ./caps
import ./crew { collector, relief, Worker }
import ./handovers
import ./history
import ./hours
import ./lanes
import ./logins { invited, signed_in }
import ./main { play }
import ./people
import ./roles { Role }
import ./samples { at, morning, span }
import ./takeovers

// This fails if a user can see or change what's another's, or use what's only for staff. It finds
// each export by itself, so whatever is meant to be shared is listed here.
test "each route keeps users apart" with scenarios {
  set_time_limit(5m)
  access_test.run(play, set_up_users, [
    :shared("/_calls/account/join"),
    :shared("/_calls/reset/*"),
    :shared("/_calls/plaza/*"),
    :shared("/_calls/board/* /_calls/history/recent"),

    // A refusal names whoever is in the way, as the sheet itself does.
    :shared_reply("/_calls/lanes/take_lane /_calls/breaks/* /_calls/hours/withdraw"),
  ])
}

// The test above lets a `:shared` route send anything. This one plays a scene twice, changing only
// a secret, and fails if any route then sends an outsider something different.
test "only staff can tell what a member's email address is" with scenarios {
  set_time_limit(5m)
  two_worlds.run(play, worlds => {
    (admin, (bo, _)) = (signed_in("admin"), invited("bo"))
    _ = worlds.secretly_either(
      owner: admin,
      outsiders: [bo, anonymous()],
      () => admin.post_call(Server.people.invite("Ann", "ann@example.com", :collector)),
      () => admin.post_call(Server.people.invite("Ann", "amy@example.com", :collector)),
    )
  })
}

// Someone who is on the sheet is also named by the board, the history, notices and refusals.
test "nobody can tell a member's email address from the sheet, or from a refusal" with scenarios {
  set_time_limit(5m)
  role = each(Role.collector, Role.relief)
  two_worlds.run(play, worlds => {
    (admin, bo, raj) = (signed_in("admin"), collector("Bo", 4), relief("Raj", span(at(12), at(14))))
    _ = worlds.secretly_either(
      owner: admin,
      outsiders: [copy bo.client, copy raj.client],
      () => admin.post_call(Server.people.invite("Ann", "ann@example.com", role)),
      () => admin.post_call(Server.people.invite("Ann", "amy@example.com", role)),
    )

    ann = (admin.send(Server.people.list()).first_where(it => it.name == "Ann") else never).id
    if role is :collector {
      meet_collector(admin, ann, bo, raj)
    } else {
      meet_relief(admin, ann, bo, raj)
    }

    _ = (bo.board(), bo.send(Server.history.recent(morning())))
    _ = bo.openings(:second_rest)
  })
}

fn meet_collector(admin: TestClient, ann: Str, bo: Worker, raj: Worker) {
  acting = Worker { client: admin, id: ann }
  acting.send(Server.lanes.take_lane(morning(), ann, 3))
  seen = Seen.of(acting.book(at(13)))
  raj.send(Server.handovers.set_asked(morning(), seen, true))
  admin.send(Server.handovers.set_asked(morning(), seen, false))
  expect bo.send(Server.lanes.take_lane(morning(), bo.id, 3)) fails _
  expect bo.book(at(13)) fails _
  expect bo.send(Server.breaks.cancel(morning(), seen)) fails _
  expect raj.send(Server.hours.withdraw(morning(), raj.id, span(at(12), at(14)))) fails _
}

fn meet_relief(admin: TestClient, ann: Str, bo: Worker, raj: Worker) {
  seen = Seen.of(bo.book(at(13)))
  admin.send(Server.hours.sign_up(morning(), ann, span(at(10), at(14))))
  admin.send(Server.handovers.reassign(morning(), seen, ann))
  _ = bo.book(at(11), kind: :meal)
  expect bo.book(at(9, minute: 30), kind: :second_rest) fails _
  expect raj.send(Server.handovers.set_asked(morning(), seen, true)) fails _
}

// List what a lower role may use after `except`, so that a route that's added later is refused too.
const only_for_admins = """
  /_calls/plaza/change /_calls/plaza/change_spacing
  /_calls/people/* except /_calls/people/list /_calls/people/invite /_calls/people/withdraw
  /_calls/people/set_disabled /_calls/people/set_role /_calls/people/breaks_to_come
  """

// This is called for each of two users, on one server. If the test can't make an export work, it
// prints a line to add here, and a release waits for that.
fn set_up_users(name: Str) -> Customer {
  (user, signed_out, admin) = (invited(name).0, invited("old-{name}").0, signed_in("admin"))
  expect signed_out.post("/_calls/sign_out", "").status() == 204
  ((supervisor, _), (leaver, leaver_id)) =
    (invited("supervisor-{name}", :supervisor), invited("left-{name}", :supervisor))
  cover = put_on_sheet(name, user, admin)
  Customer {
    people: [user, cover.client],
    staff: [copy admin, copy supervisor],  // They may see every user's data.
    staff_only: [
      "/_calls/people/*",
      "/_calls/plaza/change /_calls/plaza/change_spacing",
      "/_calls/caps/*",
      "/_calls/filling/*",
      "/_calls/handovers/candidates /_calls/handovers/reassign",
      "/_calls/takeovers/*",
    ],
    refused: [(signed_out, "/_calls/account/me"), (supervisor, only_for_admins)],
    leavers: [(leaver, admin.new_call(Server.people.set_disabled(leaver_id, true)))],
  }
}

// Gives the user a lane and a break, and returns a new relief who has asked to hand that over.
fn put_on_sheet(name: Str, user: TestClient, admin: TestClient) -> Worker {
  // The test may already have had a supervisor set a cap, which could rightly refuse the break.
  for cap in admin.send(Server.board.show(morning())).caps {
    admin.send(Server.caps.lift(morning(), cap))
  }

  collector = Worker { client: user, id: user.send(Server.account.me()).id }
  lane = if name == access_test.names[0] { 3 } else { 4 }
  admin.send(Server.lanes.take_lane(morning(), collector.id, lane))
  cover = relief("relief-{name}", span(at(10), at(14)))
  sick = relief("sick-{name}", span(at(12), at(14)))
  _ = admin.send(Server.takeovers.confirm(morning(), sick.id, cover.id))
  booking = collector.book(at(11), kind: :meal)
  cover.send(Server.handovers.set_asked(morning(), Seen.of(booking), true))
  cover
}
