// Disables a relief who has breaks on two busy sheets, and compares what's left with the model.
import calls { Seen }
import random { Rng }
import server/scenarios { wait }
import ../share/allowance { BreakKind }
import ../share/shifts { SheetId }
import ./admin { change_plaza }
import ./board { Board }
import ./crew { news, supervisor, Worker, worker }
import ./handovers
import ./hours
import ./lanes
import ./layout { Layout, usual_layout }
import ./logins { signed_in }
import ./main { play }
import ./model { Model }
import ./people
import ./plaza
import ./samples { at, morning, span, tomorrow }
import ./sheet { Break }

// The first relief is on duty throughout, and is given most of the breaks.
fn fill(id: SheetId, reliefs: [Worker], collectors: [Worker], edit rng: Rng) {
  reliefs[0].send(Server.hours.sign_up(id, reliefs[0].id, span(at(9), at(14))))
  for i, ann in collectors {
    ann.send(Server.lanes.take_lane(id, ann.id, 1 + 2 * i + rng.below(2)))
  }

  for kind in BreakKind.all {
    if kind is :second_rest {
      for mo in reliefs[1..] {
        from = at(9) + rng.below(180)
        mo.send(Server.hours.sign_up(id, mo.id, span(from, from + 30 + rng.below(90))))
      }
    }

    for ann in collectors.map(it => it.on(id)) {
      open = ann.openings(kind).filter(it => it.offer is not none)
      opening = rng.choice(open) else continue
      _ = ann.book(opening.start, kind: kind)
    }
  }

  for shown in reliefs[0].on(id).board().breaks.filter(_ => rng.chance(0.2)) {
    raj = reliefs.first_where(it => it.id == shown.booking.relief) else never
    raj.send(Server.handovers.set_asked(id, Seen.of(shown.booking), true))
  }
}

fn model_of(board: Board, plaza: Layout) -> Model {
  Model {
    layout: if board.has_old_layout { usual_layout() } else { plaza },
    plaza,
    hours: Map.of(board.rounds, round => (round.relief.id, round.hours)),
    breaks: Map.of(
      board.breaks,
      it => (
        it.booking.id,
        Break {
          lane: it.booking.lane,
          span: it.booking.span,
          relief: it.booking.relief,
          is_handover_asked: it.is_handover_asked,
        },
      ),
    ),
  }
}

test "whatever a relief has promised, disabling them passes it on or cancels it, and says so" (
  seed: u32,
) with scenarios {
  set_time_limit(5m)
  play(() => {
    var rng = random.new(seed)
    reliefs = ["Raj", "Mo", "Zoe"].map(name => worker(name, :relief))
    collectors = [1, 2, 3, 4].map(number => worker("C{number}", :collector))
    (sue, sheets) = (supervisor(), [morning(), tomorrow()])
    fill(sheets[0], reliefs, collectors, edit rng)
    wait(1m * rng.below(120))
    if rng.chance(0.5) {
      (lane, crossing, swap) = (rng.below(8), 5 + rng.below(11), 2 + rng.below(4))
      change_plaza(signed_in("admin"), plaza => {
        (plaza.layout.lanes[lane].crossing, plaza.layout.swap) = (crossing, swap)
      })
    }

    fill(sheets[1], reliefs, collectors, edit rng)
    (plaza, everyone) =
      (sue.send(Server.plaza.show()).layout, collectors + reliefs[1..] + [copy sue])
    before = sheets.map(id => sue.on(id).board())
    var notices = Map.of(everyone, it => (it.id, news(it).size))

    sue.send(Server.people.set_disabled(reliefs[0].id, true))
    for was in before {
      var model = model_of(was, plaza)
      for id in model.dismiss(reliefs[0].id, was.now) {
        notices[id.collector] += 1
        notices[model.breaks.get(id)?.relief else sue.id] += 1
      }

      now = model_of(sue.on(was.id).board(), plaza)
      expect now.breaks == model.breaks
      expect now.hours.filter((relief, _) => relief != reliefs[0].id) == model.hours
    }

    for person in everyone { expect news(person).size == notices[person.id] }
  })
}
