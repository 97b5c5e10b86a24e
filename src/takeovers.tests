import calls { ExportCall, Seen }
import random
import tasks
import test_tabs { css, role }
import server/scenarios { kill, start, wait }
import ./account
import ./board { Board }
import ./crew {
  changes, collector_tomorrow, hours_shown, news, raj_tomorrow, relief, supervisor, with_late_meal,
  Worker, worker,
}
import ./filling
import ./handovers
import ./hours
import ./lanes
import ./logins { signed_in }
import ./main { play }
import ./model { any_sheet }
import ./people
import ./samples { at, sheet_of, span, tomorrow }

with scenarios

// Mo is a relief with no hours on the sheet, and Sue is the supervisor.
data Cast { raj: Worker, mo: Worker, ann: Worker, bo: Worker, sue: Worker }

fn cast() -> Cast {
  Cast {
    raj: raj_tomorrow(),
    mo: worker("Mo", :relief, sheet: tomorrow()),
    ann: collector_tomorrow("Ann", 3),
    bo: collector_tomorrow("Bo", 4),
    sue: supervisor(sheet: tomorrow()),
  }
}

fn with_three_breaks() -> Cast {
  all = cast()
  _ = (all.ann.book(at(10), kind: :meal), all.ann.book(at(8)), all.bo.book(at(8, minute: 20)))
  all
}

// It's 10:00 on the sheet's own day, and Raj is covering Ann's meal.
fn in_mid_shift() -> Cast {
  wait(20h)
  all = cast()
  _ = (all.ann.book(at(8)), all.ann.book(at(9, minute: 45), kind: :meal))
  _ = (all.bo.book(at(11), kind: :meal), all.ann.book(at(12, minute: 15), kind: :second_rest))
  wait(5h)
  expect all.sue.board().now == at(10)
  all
}

fn taking_over(from: Worker, to: Worker) -> ExportCall<Int> {
  Server.takeovers.confirm(from.sheet, from.id, to.id)
}

fn walking(relief: Worker) -> Int? {
  relief.board().rounds.first_where(round => round.relief.id == relief.id)?.walking
}

test "a stand-in gets the hours and every break, as one change, with one notice each" {
  play(() => {
    Cast { raj, mo, ann, bo, sue } = with_three_breaks()
    before = changes(sue)
    expect sue.send(taking_over(raj, mo)) == 3

    expect hours_shown(sue) == ["Mo 06:00–14:00"] and walking(mo) == 10
    expect sue.breaks()
      == ["08:00 Ann lane 3 by Mo", "08:20 Bo lane 4 by Mo", "10:00 Ann lane 3 by Mo"]
    expect changes(sue)[0] == "Mo is standing in for Raj, 06:00–14:00. 3 breaks passed."
    expect changes(sue)[1..] == before
    expect news(mo) == [
      "Mo is standing in for Raj, 06:00–14:00. 3 breaks passed: 08:00 in lane 3, 08:20 in lane 4, 10:00 in lane 3.",
    ]
    expect news(raj) == news(mo) and news(sue).is_empty()
    expect news(ann)
      == ["Mo is standing in for Raj, and covers your Rest 1 at 08:00, Meal at 10:00."]
    expect news(bo) == ["Mo is standing in for Raj, and covers your Rest 1 at 08:20."]
  })
}

test "a takeover adds the relief's hours to the stand-in's own, and a gap in them stays" {
  play(() => {
    Cast { raj, mo, ann, bo, sue } = cast()
    for gap in [span(at(9), at(9, minute: 30)), span(at(12), at(14))] {
      raj.send(Server.hours.withdraw(tomorrow(), raj.id, gap))
    }

    mo.send(Server.hours.sign_up(tomorrow(), mo.id, span(at(12), at(14))))
    _ = (ann.book(at(8)), ann.book(at(10), kind: :meal))
    _ = bo.book(at(12, minute: 30), kind: :second_rest)
    expect sue.send(taking_over(raj, mo)) == 2

    expect hours_shown(sue) == ["Mo 06:00–09:00", "Mo 09:30–14:00"] and walking(mo) == 18
    expect sue.breaks()
      == ["08:00 Ann lane 3 by Mo", "10:00 Ann lane 3 by Mo", "12:30 Bo lane 4 by Mo"]
    expect changes(sue)[0]
      == "Mo is standing in for Raj, 06:00–09:00 and 09:30–12:00. 2 breaks passed."
    expect news(bo).is_empty()
  })
}

test "a relief who is taken over in a break keeps it, and the hours to finish it and walk back" {
  play(() => {
    Cast { raj, mo, ann, sue, .. } = in_mid_shift()
    expect sue.send(taking_over(raj, mo)) == 2

    expect hours_shown(sue) == ["Raj 06:00–10:21", "Mo 10:00–14:00"]
    expect sue.breaks() == [
      "08:00 Ann lane 3 by Raj",
      "09:45 Ann lane 3 by Raj",
      "11:00 Bo lane 4 by Mo",
      "12:15 Ann lane 3 by Mo",
    ]
    told =
      "Mo is standing in for Raj, 10:00–14:00. 2 breaks passed: 11:00 in lane 4, 12:15 in lane 3."
    expect news(mo) == [told] and news(raj) == ["{told} Your hours end at 10:21."]
    expect news(ann) == ["Mo is standing in for Raj, and covers your Rest 2 at 12:15."]

    // There's nothing for a second stand-in to do.
    expect sue.send(taking_over(raj, worker("Zoe", :relief))) fails e
      and e.message == "Raj has no hours left to take over."
  })
}

test "only a supervisor or an admin names a stand-in, who has to be another working relief" {
  play(() => {
    Cast { raj, mo, ann, sue, .. } = cast()
    zoe = worker("Zoe", :relief)
    sue.send(Server.people.set_disabled(zoe.id, true))
    for other in [raj, mo, ann] {
      expect other.send(taking_over(raj, mo)) fails e and e.kind is :forbidden
    }

    expect sue.send(taking_over(raj, raj)) fails e
      and e.message == "A relief can't be their own stand-in."
    for other in [ann, zoe, sue] {
      expect sue.send(taking_over(raj, other)) fails e
        and e.message == "That's only for someone who works here as a relief."
    }

    expect hours_shown(sue) == ["Raj 06:00–14:00"]
    staff = if each(true, false) { signed_in("admin") } else { sue.client }
    expect staff.send(taking_over(raj, mo)) == 0
    expect hours_shown(sue) == ["Mo 06:00–14:00"]
    expect news(raj) == ["Mo is standing in for Raj, 06:00–14:00. No breaks passed."]
    expect news(mo) == news(raj) and news(ann).is_empty()
  })
}

test "on a filled sheet, the stand-in has the very same route, and the other relief isn't touched" {
  set_time_limit(2m)
  play(() => {
    Cast { raj, mo, sue, .. } = cast()
    zoe = relief("Zoe", span(at(6), at(14)), sheet: tomorrow())
    for lane in [1, 2, 5, 6, 7, 8, 9, 10] { _ = collector_tomorrow("C{lane}", lane) }
    plan = sue.send(Server.filling.plan(tomorrow())).added.map(it => it.booking)
    sue.send(Server.filling.confirm(tomorrow(), plan))
    ([rajs, zoes], heard) = (sue.board().rounds, news(zoe)) else panic("not two reliefs")

    expect sue.send(taking_over(raj, mo)) == plan.count(it => it.relief == raj.id) > 10
    [mos, kept] = sue.board().rounds else panic("not two reliefs")
    expect mos.relief.name == "Mo" and (mos.legs, mos.walking) == (rajs.legs, rajs.walking)
    expect kept == zoes and news(zoe) == heard
  })
}

test "there's no takeover on a sheet that isn't open, or from a relief whose hours are over" {
  play(() => {
    (raj, mo, sue) = (relief("Raj", span(at(9), at(10))), worker("Mo", :relief), supervisor())
    wait(1h)
    expect sue.send(taking_over(raj, mo)) fails e
      and e.message == "Raj has no hours left to take over."
    closed = sheet_of(each("2027-02-28", "2027-03-20"), :morning)
    expect sue.send(Server.takeovers.confirm(closed, raj.id, mo.id)) fails e
      and (e.message.starts_with("That shift has ended") or e.message.starts_with("A sheet opens"))
  })
}

// ## When the stand-in can't make every break

// All that a takeover could change.
fn everything(sue: Worker, others: [Worker]) -> (Board, List<Text>, List<List<Text>>) {
  (sue.board(), changes(sue), others.map(news))
}

test "a clash with one of the stand-in's own breaks stops a takeover, until that's mended" {
  play(() => {
    Cast { raj, mo, ann, bo, sue } = with_three_breaks()
    mo.send(Server.hours.sign_up(tomorrow(), mo.id, span(at(10), at(12))))
    _ = bo.book(at(10, minute: 30), kind: :meal)
    before = everything(sue, [raj, mo, ann, bo])
    expect sue.send(taking_over(raj, mo)) fails e
      and e.message
        == "Mo can't take over Ann's 10:00 break in lane 3. Mo can't make both this and Bo's 10:30 break in lane 4."
    expect everything(sue, [raj, mo, ann, bo]) == before

    _ = bo.book(at(10, minute: 35), kind: :meal)
    expect sue.send(taking_over(raj, mo)) >= 3 and hours_shown(sue) == ["Mo 06:00–14:00"]
  })
}

// From the far end of the plaza, Mo needs 9 minutes to reach lane 4, and has to be there by 10:58.
test "a break that's too soon for the stand-in stops a takeover, until it has begun" {
  minute = each(48, 49, 57, 58)
  play(() => {
    Cast { raj, mo, ann, bo, sue } = in_mid_shift()
    wait(1m * minute)
    before = everything(sue, [raj, mo, ann, bo])
    if minute is 48 | 58 {
      expect sue.send(taking_over(raj, mo)) == if minute == 48 { 2 } else { 1 }
      return
    }

    why = if minute == 49 {
      "That's too soon for a relief to get there."
    } else {
      "There isn't time to walk there from the office and back."
    }

    expect sue.send(taking_over(raj, mo)) fails e
      and e.message == "Mo can't take over Bo's 11:00 break in lane 4. {why}"
    expect everything(sue, [raj, mo, ann, bo]) == before
  })
}

test "a break that no longer fits the plaza's times stops a takeover" {
  play(() => {
    ((raj, ann, bo), mo, sue) = (with_late_meal(), worker("Mo", :relief), supervisor())
    before = everything(sue, [raj, mo, ann, bo])
    expect sue.send(taking_over(raj, mo)) fails e
      and e.message
        == "Mo can't take over Bo's 11:40 break in lane 6. Mo can't make both this and Ann's 11:00 break in lane 5."
    expect everything(sue, [raj, mo, ann, bo]) == before
  })
}

test "a takeover is made just when the model allows it, and leaves the model's sheet" (seed: u32) {
  var rng = random.new(seed)
  (was, model) = any_sheet(edit rng)
  for from, _ in model.hours {
    for to in model.hours.keys().filter(other => other != from) + ["newcomer"] {
      found: OpenSheet? = some(taken_over(State {}, was, from, to)) catch _ { none }
      expected = model.taken_over(from, to, was.time.now)
      expect found?.sheet.breaks == expected?.breaks
      expect found?.sheet.hours == expected?.hours.filter((_, spans) => not spans.is_empty())
    }
  }
}

// ## Races and crashes

test "two supervisors and a collector race, and one stand-in gets everything" {
  set_time_limit(2m)
  play(() => {
    Cast { raj, mo, bo, sue, .. } = with_three_breaks()
    (stand_ins, clients) = ([mo, worker("Zoe", :relief)], [copy sue.client, signed_in("admin")])
    claiming = bo.claiming(at(11), kind: :meal)
    simulate(only: [], () => {
      statuses = tasks.map_index(3, i => {
        if i == 2 { return bo.client.post_call(claiming).status() }
        clients[i].post_call(taking_over(raj, stand_ins[i])).status()
      })

      winner = if statuses[0] < 300 { 0 } else { 1 }
      expect statuses[winner] < 300 and statuses[1 - winner] == 400 and statuses[2] < 300
      expect hours_shown(sue) == ["{["Mo", "Zoe"][winner]} 06:00–14:00"]
      expect sue.board().breaks.count(it => it.booking.relief == stand_ins[winner].id) == 4
      expect news(raj).size == 1 and news(stand_ins[1 - winner]).is_empty()
    })
  })
}

test "a takeover is saved whole and once, even if the server crashes or its disk fails" {
  set_time_limit(2m)
  play(() => {
    Cast { raj, mo, ann, bo, sue } = with_three_breaks()
    (lines, same_call) = (changes(sue).size, sue.client.with_header("idempotency-key", "takeover"))
    _ = simulate(() => same_call.post_call(taking_over(raj, mo)))
    (name, saved) = if changes(sue).size == lines { ("Raj", 0) } else { ("Mo", 1) }
    expect hours_shown(sue) == ["{name} 06:00–14:00"]
    expect sue.board().breaks.count(it => it.relief == name) == 3
    expect [raj, mo, ann, bo].all(it => news(it).size == saved)

    expect same_call.send(taking_over(raj, mo)) == 3
    kill()
    start([])
    expect hours_shown(sue) == ["Mo 06:00–14:00"] and changes(sue).size == lines + 1
    expect [raj, mo, ann, bo].all(it => news(it).size == 1)
  })
}

// ## Through the page

test "the supervisor is told how many breaks will pass, and confirming goes by the sheet as it is"
    with test_tabs {
  play(() => {
    Cast { raj, mo, ann, bo, sue } = with_three_breaks()
    raj.send(Server.handovers.set_asked(tomorrow(), Seen.of(ann.booking() else never), true))
    next_day = ann.on(sheet_of("2027-03-03", :morning))
    raj.send(Server.hours.sign_up(next_day.sheet, raj.id, span(at(6), at(14))))
    ann.send(Server.lanes.take_lane(next_day.sheet, ann.id, 3))
    _ = next_day.book(at(8))

    (tab, before) = (sue.open(), sue.board())
    tab.click("Stand-in for Raj")
    expect tab.is_disabled("Confirm")
    tab.type("Who takes over?", mo.id)
    expect tab.is_visible("3 breaks will pass to Mo, who will be signed up for 06:00–14:00.")
    expect sue.board() == before

    // The call is held up, so Bo's claim is saved first.
    tab.set_network(:late_request(5s), only: "takeovers/confirm")
    tab.click("Confirm")
    expect bo.book(at(11), kind: :meal).relief == raj.id
    wait(6s)
    expect tab.is_visible("4 breaks passed to Mo.") and tab.count(css("dialog.stand-in")) == 0
    expect sue.board().breaks.count(it => it.relief == "Mo" and not it.is_handover_asked) == 4
    expect tab.texts(css(".reliefs .name")) == ["Mo"] and tab.is_visible("Stand-in for Mo")

    expect next_day.breaks() == ["08:00 Ann lane 3 by Raj"]
    expect hours_shown(next_day) == ["Raj 06:00–14:00"]
    expect signed_in("Raj").send(Server.account.me()).role is :relief
  })
}

test "only a supervisor has the stand-in button, and only other working reliefs are listed"
    with test_tabs {
  play(() => {
    Cast { raj, mo, ann, sue, .. } = cast()
    _ = relief("Al", span(at(6), at(7)), sheet: tomorrow())
    sue.send(Server.people.set_disabled(worker("Zoe", :relief).id, true))
    for other in [raj, mo, ann] {
      expect not other.open().is_visible("Stand-in for Raj")
      expect other.send(Server.takeovers.preview(tomorrow(), raj.id)) fails e
        and e.kind is :forbidden
    }

    tab = sue.open()
    tab.click("Stand-in for Raj")
    expect tab.texts(css("dialog option")) == ["Choose a relief", "Al", "Mo"]
    tab.type("Who takes over?", mo.id)
    expect tab.is_visible("No breaks will pass to Mo, who will be signed up for 06:00–14:00.")
    tab.click("Confirm")
    expect hours_shown(sue).sorted() == ["Al 06:00–07:00", "Mo 06:00–14:00"]
  })
}

test "the page says why a relief can't take over, and when there's nobody to pick" with test_tabs {
  play(() => {
    Cast { mo, bo, sue, .. } = with_three_breaks()
    tab = sue.open()
    tab.click("Stand-in for Raj")
    tab.type("Who takes over?", mo.id)
    expect tab.is_enabled("Confirm")

    mo.send(Server.hours.sign_up(tomorrow(), mo.id, span(at(10), at(12))))
    _ = bo.book(at(10, minute: 30), kind: :meal)
    wait(2s)
    expect tab.has_text(role(:alert), "Mo can't take over Ann's 10:00 break in lane 3.")
    expect tab.is_disabled("Confirm") and not tab.screen().contains("will pass")

    sue.send(Server.people.set_disabled(mo.id, true))
    wait(2s)
    expect tab.has_text(css("dialog.stand-in"), "No other relief works at the plaza.")
    expect tab.is_disabled("Confirm")
  })
}

test "the stand-in dialog closes once someone has taken over, though a break is being finished"
    with test_tabs {
  play(() => {
    Cast { raj, mo, .. } = in_mid_shift()
    admin = signed_in("admin")
    tab = admin.open_tab("/")
    tab.click("Stand-in for Raj")
    tab.type("Who takes over?", mo.id)
    expect tab.is_visible("2 breaks will pass to Mo, who will be signed up for 10:00–14:00.")

    _ = admin.send(taking_over(raj, mo))
    wait(2s)
    expect tab.count(css("dialog.stand-in")) == 0
    expect tab.is_visible("Stand-in for Mo") and not tab.is_visible("Stand-in for Raj")
  })
}

test "a takeover that's refused in mid-shift says who is left with a break that begins"
    with test_tabs {
  play(() => {
    Cast { mo, .. } = in_mid_shift()
    wait(50m)
    tab = signed_in("admin").open_tab("/")
    tab.click("Stand-in for Raj")
    tab.type("Who takes over?", mo.id)
    expect tab.has_text(
      role(:alert),
      "Once it has begun, it no longer stands in the way, but it then stays with Raj, who is leaving.",
    )
  })
}
