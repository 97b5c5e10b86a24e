import test_tabs { css, open_tab }
import server/scenarios { anonymous, checkpoint, TestClient }
import ./account
import ./crew { hours_shown, raj_on_duty, raj_tomorrow, supervisor, Worker }
import ./hours
import ./lanes
import ./logins { account_id, email_of, invited, mailed_code, signed_in }
import ./main { play }
import ./people
import ./reset
import ./roles { Role }
import ./samples { at, morning, span, tomorrow }

test "an admin invites a supervisor, demotes them, and disables them" with scenarios, test_tabs {
  play(() => {
    (office, since) = (signed_in("admin").open_tab("/account"), checkpoint())
    office.click("People")
    office.type("Their name", "ann")
    office.type("Their email", "ann@example.com")
    office.type("Their role", "supervisor")
    office.click("Invite")
    anonymous().send(Server.reset.set_password(mailed_code("ann", since), "a-password"))

    ann = signed_in("ann")
    expect ann.send(Server.people.list()).size == 2
    office.click("Change ann@example.com")
    office.click("Make collector")
    office.click("Change it")
    expect ann.send(Server.people.list()) fails e and e.kind is :forbidden
    office.click("Change ann@example.com")
    office.click("Disable")
    office.click("Disable them")
    expect ann.send(Server.people.list()) fails e and e.kind is :signed_out
  })
}

test "a supervisor can't appoint another, or change their equals or an admin" with scenarios {
  play(() => {
    ((ann, _), _) = (invited("ann", :supervisor), invited("bo", :supervisor))
    inviting = Server.people.invite("cy", "cy@example.com", :supervisor)
    expect ann.send(inviting) fails e and e.kind is :forbidden
    for person in ann.send(Server.people.list()) {
      expect ann.send(Server.people.set_role(person.id, :relief)) fails e and e.kind is :forbidden
      expect ann.send(Server.people.set_disabled(person.id, true)) fails e and e.kind is :forbidden
    }
  })
}

test "an admin can disable another, even the first, but not themselves" with scenarios {
  play(() => {
    ((ann, ann_id), first) = (invited("ann", :admin), signed_in("admin"))
    ann.send(Server.people.set_disabled(account_id(ann, "admin"), true))
    expect first.send(Server.people.list()) fails e and e.kind is :signed_out
    expect ann.send(Server.people.set_disabled(ann_id, true)) fails e and e.kind is :forbidden
  })
}

test "a supervisor makes a collector a relief, but not a supervisor" with scenarios {
  play(() => {
    ((sue, _), (ann, ann_id)) = (invited("sue", :supervisor), invited("ann"))
    expect sue.send(Server.people.set_role(ann_id, :supervisor)) fails e and e.kind is :forbidden
    expect ann.send(Server.people.set_role(ann_id, :relief)) fails e and e.kind is :forbidden
    sue.send(Server.people.set_role(ann_id, :relief))
    expect ann.send(Server.account.me()).role is :relief
  })
}

// ## Inviting someone again

// Returns Zoe's id. She hasn't accepted.
fn invite_zoe(staff: TestClient, role: Role) -> Text {
  _ = staff.send(Server.people.invite("Zoe", email_of("zoe"), role))
  account_id(staff, "zoe")
}

test "a relief who is sent a new link keeps their role and hours, and the page says so"
    with scenarios, test_tabs {
  play(() => {
    sue = supervisor()
    zoe = invite_zoe(sue.client, :relief)
    sheets = [morning(), tomorrow()]
    for id in sheets {
      sue.send(Server.hours.sign_up(id, zoe, span(at(10), at(14))))
    }

    (tab, since) = (sue.client.open_tab("/people"), checkpoint())
    tab.type("Their name", "Zoe Marsh")
    tab.type("Their email", email_of("zoe"))
    tab.click("Invite")
    for sheet in sheets {
      expect hours_shown(sue.on(sheet)) == ["Zoe Marsh 10:00–14:00"]
    }

    expect tab.is_visible("They'll get an email with a new link, and are still a relief.")
    expect tab.texts(css("tbody tr:last-child td"))[..4]
      == ["Zoe Marsh", "zoe@example.com", "Relief", "Invited"]

    anonymous().send(Server.reset.set_password(mailed_code("zoe", since), "a-password"))
    expect signed_in("zoe").send(Server.account.me()).role is :relief
  })
}

test "a collector who is invited again as a relief keeps their role, lane and breaks"
    with scenarios, test_tabs {
  play(() => {
    (_, sue) = (raj_on_duty(), supervisor())
    zoe = Worker { ..sue, id: invite_zoe(sue.client, :collector) }
    sue.send(Server.lanes.take_lane(morning(), zoe.id, 3))
    _ = zoe.book(at(10))

    tab = sue.client.open_tab("/people")
    tab.type("Their name", "Zoe")
    tab.type("Their email", email_of("zoe"))
    tab.type("Their role", "relief")
    tab.click("Invite")
    expect sue.breaks() == ["10:00 Zoe lane 3 by Raj"]
    expect sue.board().lanes[2].collector?.id == zoe.id
    expect tab.is_visible("They'll get an email with a new link, and are still a collector.")
  })
}

test "someone whose invitation was withdrawn is invited afresh, with the role on the form"
    with scenarios, test_tabs {
  play(() => {
    sue = supervisor()
    sue.send(Server.people.withdraw(invite_zoe(sue.client, :relief)))

    tab = sue.client.open_tab("/people")
    tab.type("Their name", "Zoe")
    tab.type("Their email", email_of("zoe"))
    tab.click("Invite")
    expect tab.is_visible("They'll get an email with a link to choose a password.")
    zoes = sue.send(Server.people.list()).filter(it => it.name == "Zoe")
    expect zoes.map(it => it.role) == [Role.collector]
  })
}

test "someone who has accepted can't be invited again, and keeps their name and role"
    with scenarios {
  play(() => {
    (raj, sue) = (raj_tomorrow(), supervisor())
    expect sue.send(Server.people.invite("Raj Patel", email_of("raj"), :collector)) fails e
      and e.message == "That name or email address already has an account."
    me = raj.send(Server.account.me())
    expect me.name == "Raj" and me.role is :relief
  })
}

test "whoever invites whom again, and as whatever, only their name can change" with scenarios {
  set_time_limit(2m)
  (is_admin, had, asked) = (each(false, true), Role.all[each(0..4)], Role.all[each(0..4)])
  play(() => {
    admin = signed_in("admin")
    (staff, zoe) = (if is_admin { copy admin } else { supervisor().client }, invite_zoe(admin, had))
    before = admin.send(Server.people.list())
    reply = staff.post_call(Server.people.invite("Zoe Marsh", "Zoe@example.com", asked))

    // Only an admin invites a supervisor or an admin, or anyone as one.
    may_invite = is_admin or [had, asked].all(it => it is :collector | :relief)
    expect reply.status() == if may_invite { 200 } else { 403 }
    name = if may_invite { "Zoe Marsh" } else { "Zoe" }
    expected = before.map(it => if it.id == zoe { Person { ..it, name } } else { it })
    expect admin.send(Server.people.list()) == expected
  })
}
