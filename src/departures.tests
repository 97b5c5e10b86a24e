import calls { Seen }
import tasks
import test_tabs { css }
import server/scenarios { anonymous, wait }
import ./account
import ./admin { change_plaza, set_crossings }
import ./breaks
import ./crew {
  collector, collector_tomorrow, hours_shown, news, raj_on_duty, raj_tomorrow, relief, supervisor,
}
import ./handovers
import ./hours
import ./lanes
import ./logins { email_of, signed_in }
import ./main { play }
import ./people
import ./samples { afternoon, at, morning, sheet_of, span, tomorrow }

with scenarios

test "a relief isn't given another role until their cover is reassigned" {
  play(() => {
    (raj, ann, sue) = (raj_on_duty(), collector("Ann", 3), supervisor())
    seen = Seen.of(ann.book(at(10)))
    expect sue.send(Server.people.set_role(raj.id, :collector)) fails e
      and e.message.starts_with(
        "Morning of 2027-03-01: Raj has promised to cover Ann's 10:00 break"
      )
    expect raj.send(Server.account.me()).role is :relief

    sue.send(Server.handovers.reassign(morning(), seen, relief("Mia", span(at(9), at(12))).id))
    sue.send(
      each(Server.people.set_disabled(raj.id, true), Server.people.set_role(raj.id, :collector))
    )
    expect hours_shown(ann) == ["Mia 09:00–12:00"]
    expect sue.send(Server.hours.sign_up(morning(), raj.id, span(at(12), at(14)))) fails e
      and e.kind is :forbidden
  })
}

test "if a claim races its only relief's withdrawal or new role, just one of them is saved" {
  is_new_role = each(false, true)
  play(() => {
    simulate(only: [], () => {
      (raj, ann, admin) =
        (relief("Raj", span(at(10), at(14))), collector("Ann", 3), signed_in("admin"))
      claiming = ann.claiming(at(11))
      replies = tasks.map_index(2, i => {
        if i == 0 { return ann.client.post_call(claiming) }
        if is_new_role {
          return admin.post_call(Server.people.set_role(raj.id, :collector))
        }

        raj.client.post_call(Server.hours.withdraw(morning(), raj.id, span(at(10), at(14))))
      })

      is_claimed = replies[0].status() == 200
      expect replies.map(reply => reply.status())
        == if is_claimed { [200, 400] } else { [400, 200] }
      expect ann.breaks().is_empty() != is_claimed and hours_shown(ann).is_empty() != is_claimed
    })
  })
}

test "a claim that races its only relief's dismissal is refused, or else canceled with a notice" {
  play(() => {
    simulate(only: [], () => {
      (raj, ann, admin) =
        (relief("Raj", span(at(10), at(14))), collector("Ann", 3), signed_in("admin"))
      claiming = ann.claiming(at(11))
      replies = tasks.map_index(2, i => {
        if i == 0 { return ann.client.post_call(claiming) }
        admin.post_call(Server.people.set_disabled(raj.id, true))
      })

      expect (replies[0].status(), news(ann).size) is (200, 1) | (400, 0)
      expect replies[1].status() == 200 and ann.breaks().is_empty() and hours_shown(ann).is_empty()
    })
  })
}

test "a relief's invitation isn't withdrawn while they have promised cover" {
  play(() => {
    (ann, sue) = (collector("Ann", 3), supervisor())
    _ = sue.send(Server.people.invite("Cy", "cy@example.com", :relief))
    cy = (sue.send(Server.people.list()).first_where(it => it.name == "Cy") else never).id
    sue.send(Server.hours.sign_up(morning(), cy, span(at(9), at(14))))
    _ = ann.book(at(10))
    expect sue.send(Server.people.withdraw(cy)) fails e and e.message.contains("Cy has promised")
  })
}

test "a relief who is disabled during a break gets no other, even if that one is canceled" {
  play(() => {
    (raj, ann, sue) = (raj_on_duty(), collector("Ann", 5), supervisor())
    seen = Seen.of(ann.book(at(10), kind: :meal))
    wait(58m)
    sue.send(Server.people.set_disabled(raj.id, true))
    expect hours_shown(ann) == ["Raj 09:00–10:38"]

    sue.send(Server.breaks.cancel(morning(), seen))
    expect ann.book(at(10, minute: 10)) fails e and e.message.starts_with("No relief has signed up")
  })
}

test "a collector who leaves gives up their lanes and breaks, on later days too" {
  play(() => {
    (_, ann, sue) = (raj_on_duty(), collector("Ann", 3), supervisor())
    friday = sheet_of("2027-03-05", :night)
    ann.send(Server.lanes.take_lane(friday, ann.id, 1))
    _ = ann.book(at(10))

    // Giving her the role that she already has changes nothing.
    sue.send(Server.people.set_role(ann.id, :collector))
    expect sue.breaks().size == 1

    sue.send(Server.people.set_disabled(ann.id, true))
    expect sue.breaks().is_empty()
    expect sue.on(friday).board().lanes.all(lane => lane.collector is none)
  })
}

test "withdrawing an invitation frees the lane that was kept for them" {
  play(() => {
    sue = supervisor()
    _ = sue.send(Server.people.invite("Cy", "cy@example.com", :collector))
    cy = (sue.send(Server.people.list()).first_where(it => it.name == "Cy") else never).id
    sue.send(Server.lanes.take_lane(morning(), cy, 5))
    sue.send(Server.people.withdraw(cy))
    expect sue.board().lanes.all(lane => lane.collector is none)
  })
}

test "a quicker layout gives a relief who has left no time for another break" {
  play(() => {
    admin = signed_in("admin")
    set_crossings(admin, 10)
    (raj, ann, bo) = (raj_on_duty(), collector("Ann", 6), collector("Bo", 5))
    _ = ann.book(at(10, minute: 5))
    wait(70m)
    admin.send(Server.people.set_disabled(raj.id, true))
    expect hours_shown(ann) == ["Raj 09:00–11:22"]

    set_crossings(admin, 1)
    expect bo.book(at(10, minute: 30)) fails e and e.message.starts_with("No relief has signed up")
    expect hours_shown(ann) == ["Raj 09:00–10:28"]
  })
}

test "a time zone that puts the clock back doesn't bring back people who have left" {
  play(() => {
    (raj, ann, bo) = (raj_on_duty(), collector("Ann", 3), collector("Bo", 4))
    mia = relief("Mia", span(at(12), at(14)))
    wait(5h)
    admin = signed_in("admin")
    for leaver in [raj, bo] { admin.send(Server.people.set_disabled(leaver.id, true)) }

    // The morning had ended, and now has three hours to run. Mia goes on as a collector.
    admin.send(Server.people.set_role(mia.id, :collector))
    mia.send(Server.lanes.take_lane(afternoon(), mia.id, 1))
    change_plaza(admin, plaza => { plaza.zone = "America/Sao_Paulo" })
    expect ann.book(at(13)) fails e and e.message.starts_with("No relief has signed up")
    expect hours_shown(ann) == ["Raj 09:00–11:00"]
    expect ann.board().lanes.filter_map(lane => lane.collector?.name) == ["Ann"]
    expect ann.on(afternoon()).board().lanes[0].collector?.name == "Mia"
  })
}

test "disabling a relief passes on the breaks that someone else can cover, and cancels the rest" {
  play(() => {
    (raj, ann, sue) = (raj_tomorrow(), collector_tomorrow("Ann", 5), supervisor(sheet: tomorrow()))
    _ = (ann.book(at(8)), ann.book(at(11), kind: :meal))
    mo = relief("Mo", span(at(6), at(10)), sheet: tomorrow())
    expect sue.send(Server.people.set_role(raj.id, :collector)) fails e and e.kind is :invalid

    sue.send(Server.people.set_disabled(raj.id, true))
    expect raj.board() fails e and e.kind is :signed_out
    expect anonymous().send(Server.account.sign_in(email_of("Raj"), "a-password")) fails _

    reassigned = "Ann's 08:00 break in lane 5 was reassigned from Raj to Mo."
    canceled = "Ann's 11:00 break in lane 5 was canceled, since nobody could take it over from Raj."
    expect news(ann) == [copy reassigned, copy canceled]
    expect news(mo) == [reassigned] and news(sue) == [canceled]

    sue.send(Server.people.set_disabled(raj.id, false))
    board = sue.board()
    expect board.breaks.map(it => (it.booking.span.from, it.relief)) == [(at(8), "Mo")]
    expect board.rounds.map(round => round.relief.name) == ["Mo"]
  })
}

test "a break that has begun stays with a relief who is disabled" {
  play(() => {
    (raj, ann, bo) = (raj_on_duty(), collector("Ann", 5), collector("Bo", 6))
    _ = (ann.book(at(9, minute: 30)), bo.book(at(12)))
    wait(35m)
    supervisor().send(Server.people.set_disabled(raj.id, true))
    expect ann.breaks() == ["09:30 Ann lane 5 by Raj"] and hours_shown(ann) == ["Raj 09:00–09:53"]
    expect news(ann).is_empty()
      and news(bo)
        == ["Bo's 12:00 break in lane 6 was canceled, since nobody could take it over from Raj."]
  })
}

test "the supervisor is told how many breaks are to come, and then which were canceled"
    with test_tabs {
  play(() => {
    (raj, ann, bo) = (raj_on_duty(), collector("Ann", 5), collector("Bo", 6))
    _ = (ann.book(at(9, minute: 30)), bo.book(at(12)), ann.book(at(13), kind: :meal))
    raj.send(Server.hours.sign_up(tomorrow(), raj.id, span(at(6), at(14))))
    ann.send(Server.lanes.take_lane(tomorrow(), ann.id, 5))
    _ = ann.on(tomorrow()).book(at(11), kind: :meal)
    _ = relief("Mo", span(at(12, minute: 30), at(14)))
    wait(35m)

    tab = supervisor().client.open_tab("/people")
    tab.click("Change {email_of("Mo")}")
    tab.click("Disable")
    expect tab.has_text(css("dialog"), "They have no breaks to come")
    tab.click("Cancel")
    tab.click("Change {email_of("Raj")}")
    tab.click("Disable")
    expect tab.has_text(css("dialog"), "They have 3 breaks to come")
    tab.click("Disable them")

    // The list outlasts the page.
    if each(false, true) { tab.reload() }
    why = "was canceled, since nobody could take it over from Raj. By Sue"
    expect tab.texts(css(".notices li")) == [
      "Mar 2, morning: Ann's 11:00 break in lane 5 {why}",
      "Mar 1, morning: Bo's 12:00 break in lane 6 {why}",
    ]
  })
}
