import random
import tasks
import test_tabs { css }
import server/scenarios { wait }
import ./admin { change_plaza }
import ./board { Board }
import ./crew {
  collector, collector_tomorrow, raj_on_duty, raj_tomorrow, relief, supervisor, Worker, worker,
}
import ./hours
import ./lanes
import ./logins { signed_in }
import ./main { play }
import ./samples { at, morning, sheet_of, span, tomorrow }

with scenarios

fn two_reliefs() -> List<Worker> {
  ["Raj", "Mia"].map(name => relief(name, span(at(9), at(14))))
}

fn caps_on(sue: Worker, id: SheetId) -> List<Cap> { sue.on(id).board().caps }

fn make_usual_from(sue: Worker, id: SheetId) -> List<time.Date> {
  sue.send(Server.caps.make_usual(id, Seen.of(caps_on(sue, id))))
}

test "a cap holds for every minute of the rush, and for none outside it" {
  play(() => {
    (_, ann, bo) = (two_reliefs(), collector("Ann", 3), collector("Bo", 4))
    supervisor().send(Server.caps.set(morning(), span(at(10), at(11)), 1))
    _ = ann.book(at(10, minute: 50), kind: :meal)
    expect bo.book(each(at(10, minute: 40), at(10, minute: 55))) fails e
      and e.message == "Only 1 may be away at once 10:00–11:00, and that time is full."
    _ = bo.book(each(at(10, minute: 35), at(11)))

    // Her own break doesn't count against her when she moves it.
    _ = ann.book(at(10, minute: 55), kind: :meal)
  })
}

test "a shift has up to eight caps, and one that's replaced doesn't count twice" {
  play(() => {
    (_, _, sue) = (raj_tomorrow(), collector_tomorrow("Ann", 3), supervisor(sheet: tomorrow()))
    var caps = List.filled_by(8, i => Cap { span: span(at(6 + i), at(7 + i)), limit: 2 })
    for cap in caps { sue.send(Server.caps.set(tomorrow(), cap.span, cap.limit)) }

    sue.send(Server.caps.set(tomorrow(), span(at(7), at(8)), 1))
    caps[1].limit = 1
    expect sue.board().caps == caps
    expect sue.send(Server.caps.set(tomorrow(), span(at(7), at(9)), 1)) fails e
      and e.message == "A shift can have up to 8 caps."
    expect sue.board().caps == caps
  })
}

test "of two who race for the last place under a cap, one gets it" {
  play(() => {
    simulate(only: [], () => {
      (_, racers) = (two_reliefs(), [collector("Ann", 3), collector("Bo", 4)])
      supervisor().send(Server.caps.set(morning(), span(at(10), at(11)), 1))
      claims = racers.map(racer => racer.claiming(at(10)))
      replies = tasks.map_index(2, i => racers[i].client.post_call(claims[i]))
      expect replies.count(reply => reply.status() == 200) == 1 and racers[0].breaks().size == 1
    })
  })
}

test "only a supervisor sets or lifts a cap" {
  play(() => {
    (sue, cap) = (supervisor(), Cap { span: span(at(10), at(11)), limit: 0 })
    sue.send(Server.caps.set(morning(), cap.span, 0))
    for other in [collector("Ann", 3), raj_on_duty()] {
      expect other.send(Server.caps.set(morning(), cap.span, 5)) fails e and e.kind is :forbidden
      expect other.send(Server.caps.adjust(morning(), cap, 5)) fails e and e.kind is :forbidden
      expect other.send(Server.caps.lift(morning(), cap)) fails e and e.kind is :forbidden
    }

    expect sue.send(Server.caps.lift(morning(), Cap { ..cap, limit: 1 })) fails e
      and e.message == "That cap has just been changed or lifted."
  })
}

test "a supervisor sets a cap, and can't lower it below what's confirmed" with test_tabs {
  play(() => {
    (_, ann, bo) = (two_reliefs(), collector("Ann", 3), collector("Bo", 4))
    _ = (ann.book(at(10), kind: :meal), bo.book(at(10, minute: 10)))
    tab = supervisor().open()
    tab.type("From", "{at(10)}")
    tab.type("Until", "{at(11)}")
    tab.type("Most away", "2")
    tab.click("Set cap")
    expect tab.texts(css(".band")) == ["At most 2 away"]
    expect tab.attribute(css(".band"), "style") == "--from: 240; --to: 300;"
    expect tab.texts(css(".count")) == ["1", "2", "1"]
    expect tab.attribute(css(".count.full"), "style") == "--from: 250; --to: 265;"

    tab.click("Allow one fewer 10:00–11:00")
    expect tab.is_visible(
      "That's lower than the 2 already confirmed for 10:10. Move or cancel a break first."
    )
    tab.click("Allow one more 10:00–11:00")
    expect tab.texts(css(".band")) == ["At most 3 away"] and tab.count(css(".count.full")) == 0
    tab.click("Lift the cap 10:00–11:00")
    expect tab.count(css(".band")) == 0
  })
}

test "a press that was meant to lower a cap doesn't raise it" with test_tabs {
  play(() => {
    (sue, noon) = (supervisor(), span(at(12), at(13)))
    sue.send(Server.caps.set(morning(), noon, 3))
    tab = worker("Tom", :supervisor).open()
    tab.set_network(:late_request(2s))
    tab.click("Allow one fewer 12:00–13:00")
    sue.send(Server.caps.set(morning(), noon, 0))
    wait(10s)
    expect caps_on(sue, morning()) == [Cap { span: noon, limit: 0 }]
    expect tab.is_visible("That cap has just been changed or lifted.")
  })
}

test "no button on a cap acts on one that has changed since it was shown" with test_tabs {
  play(() => {
    (sue, cap) = (supervisor(), Cap { span: span(at(12), at(13)), limit: 3 })
    sue.send(Server.caps.set(morning(), cap.span, cap.limit))
    tab = worker("Tom", :supervisor).open()
    expect tab.count(css(".caps button")) == 3
    tab.set_network(:late_request(2s))
    tab.click(css(".caps button:nth-of-type({each(1, 2, 3)})"))
    sue.send(
      each(Server.caps.set(morning(), cap.span, each(0, 9)), Server.caps.lift(morning(), cap))
    )
    left = caps_on(sue, morning())
    wait(10s)
    expect caps_on(sue, morning()) == left
  })
}

test "usual caps reach other weekday mornings, but not one that's too full or has its own"
    with test_tabs {
  play(() => {
    (raj, ann, sue) = (raj_on_duty(), collector("Ann", 3), supervisor())
    [tuesday, wednesday, thursday, friday, saturday] =
      [2, 3, 4, 5, 6].map(day => sheet_of("2027-03-0{day}", :morning)) else never
    for day in [tuesday, wednesday] { raj.send(Server.hours.sign_up(day, raj.id, span(0, 480))) }
    ann.send(Server.lanes.take_lane(wednesday, ann.id, 3))
    _ = ann.on(wednesday).book(at(12), kind: :meal)
    sue.send(Server.caps.set(thursday, span(at(7), at(9)), 2))
    sue.send(Server.caps.set(morning(), span(at(12), at(13)), 0))

    tab = sue.open()
    tab.click("Do the same every weekday morning")
    expect tab.is_visible(
      "The caps didn't change on Mar 3, where more breaks are already confirmed."
    )
    expect tab.is_visible("Every weekday morning begins with these.")

    // A collector's first mark on a new sheet saves it with those caps.
    ann.send(Server.lanes.take_lane(friday, ann.id, 3))
    days = [tuesday, wednesday, thursday, friday, saturday, sheet_of("2027-03-02", :night)]
    expect days.map(day => sue.on(day).board().caps.first()?.limit)
      == [some(0), none, some(2), some(0), none, none]
    expect ann.send(Server.caps.make_usual(saturday, Seen.of([]))) fails e and e.kind is :forbidden
  })
}

test "a sheet that was too full for the usual caps isn't passed over the next time" {
  play(() => {
    (raj, ann, sue) = (raj_on_duty(), collector("Ann", 3), supervisor())
    (wednesday, noon) = (sheet_of("2027-03-03", :morning), span(at(12), at(13)))
    raj.send(Server.hours.sign_up(wednesday, raj.id, span(0, 480)))
    ann.send(Server.lanes.take_lane(wednesday, ann.id, 3))
    _ = ann.on(wednesday).book(at(12), kind: :meal)
    sue.send(Server.caps.set(morning(), noon, 0))
    expect make_usual_from(sue, morning()) == [wednesday.day]

    sue.send(Server.caps.set(morning(), noon, 1))
    expect make_usual_from(sue, morning()).is_empty()
    expect caps_on(sue, wednesday) == [Cap { span: noon, limit: 1 }]
  })
}

// The supervisor keeps changing the usual caps, while three mornings fill up, empty, or are given
// caps of their own.
test "a coming sheet has the usual caps or its own, or else the supervisor is told" (seed: u32) {
  set_time_limit(2m)
  play(() => {
    var rng = random.new(seed), has_own = Set<time.Date>()
    (raj, ann, sue) = (worker("Raj", :relief), worker("Ann", :collector), supervisor())
    days = [2, 3, 4].map(day => sheet_of("2027-03-0{day}", :morning))
    for day in days { raj.send(Server.hours.sign_up(day, raj.id, span(0, 480))) }
    for _ in 0..20 {
      day = rng.choice(days) else never
      match rng.below(8) {
        0 => {
          sue.send(Server.caps.set(day, span(at(7), at(8)), 2))
          has_own.add(day.day)
        }
        1 => ann.send(Server.lanes.leave(day, ann.id))
        2 | 3 => {
          ann.send(Server.lanes.take_lane(day, ann.id, 3))
          _ = ann.on(day).book(at(12), kind: :meal) catch _ { continue }
        }
        else => {
          (limit, earlier) = (rng.below(3), days.map(it => caps_on(sue, it)))
          sue.send(Server.caps.set(morning(), span(at(12), at(13)), limit))
          told = make_usual_from(sue, morning())
          for i, it in days {
            board = sue.on(it).board()
            is_too_full = not has_own.has(it.day) and board.breaks.size > limit
            expect told.has(it.day) == is_too_full
            is_left = has_own.has(it.day) or is_too_full
            expect board.caps == if is_left { earlier[i] } else { sue.board().caps }
          }
        }
      }
    }
  })
}

test "a usual cap keeps its time on a night when the clocks change" {
  play(() => {
    change_plaza(signed_in("admin"), plaza => { plaza.zone = "America/Chicago" })
    (sue, saturday) = (supervisor(), sheet_of("2027-03-06", :night))
    sue.send(Server.caps.set(saturday, span(360, 480), 0))
    _ = make_usual_from(sue, saturday)

    board = sue.on(sheet_of(each("2027-03-13", "2027-11-06"), :night)).board()
    expect board.caps.map(cap => board.timeline.times(cap.span)) == ["04:00–06:00"]
    expect board.has_usual_caps
  })
}

// Gives the lowest limit at each time that the clock shows in the shift, or 99 if there's none.
fn limits_by_clock(board: Board) -> Map<Text, List<Int>> {
  var limits = Map<Text, List<Int>>()
  for minute in board.timeline.marks(15) {
    limit = board.caps.filter(cap => cap.span.has(minute)).map(cap => Int(cap.limit)).min() else 99
    limits.get_or_insert(board.timeline.clock(minute).first_bytes(5), []).push(limit)
  }

  limits
}

// In each zone, the first Saturday's night is an ordinary one, and the clocks change in the second.
test "usual caps cover the same times on the clock, whichever night they come from" (seed: u32) {
  set_time_limit(2m)
  (zone, saturdays) = each(
    ("America/Chicago", ["2027-03-06", "2027-03-13"]),
    ("Australia/Sydney", ["2027-03-27", "2027-04-03"]),
  )

  play(() => {
    var rng = random.new(seed)
    change_plaza(signed_in("admin"), plaza => { plaza.zone = zone })
    if zone == "Australia/Sydney" { wait(24h * 25) }
    (sue, ann, first) = (supervisor(), worker("Ann", :collector), rng.below(2))
    (source, target) = (sheet_of(saturdays[first], :night), sheet_of(saturdays[1 - first], :night))
    if rng.chance(0.5) { ann.send(Server.lanes.take_lane(target, ann.id, 1)) }

    quarters = sue.on(source).board().timeline.length / 15
    for _ in 0..2 {
      for _ in 0..3 {
        from = rng.below(quarters)
        to = from + 1 + rng.below(quarters - from)
        sue.send(Server.caps.set(source, span(from * 15, to * 15), rng.below(5)))
      }

      expect make_usual_from(sue, source).is_empty()
      (made, taken) = (sue.on(source).board(), sue.on(target).board())
      expect made.has_usual_caps and taken.has_usual_caps
      expect taken.caps.all(cap => cap.span.to <= taken.timeline.length)
      expect Set.of(taken.caps.map(cap => cap.span)).size == taken.caps.size

      // A cap that covers part of a repeated hour may cover more of it on the other night.
      wanted = limits_by_clock(made)
      for clock, limits in limits_by_clock(taken) {
        asked = wanted.get(clock) else continue
        if asked.size == 1 and limits.size == 1 { expect limits == asked }
        expect limits.all(limit => asked.all(it => limit <= it))
      }
    }
  })
}
