// Plays the rest of a morning against the real server, with everyone changing their minds. The
// reliefs walk the plaza a minute at a time, and stray as far as the sheet lets them.
import calls { Seen }
import random { Rng }
import server/scenarios { TestClient, wait }
import ../share/allowance { BreakKind }
import ./admin { change_plaza }
import ./board { Board, Booking }
import ./breaks
import ./caps
import ./crew { collector, news, relief, supervisor, Worker }
import ./handovers
import ./hours
import ./lanes
import ./layout { Layout }
import ./logins { signed_in }
import ./main { play }
import ./plaza
import ./samples { at, morning, span }
import ./takeovers

with scenarios

data Crew { collectors: List<Worker>, reliefs: List<Worker>, supervisor: Worker, admin: TestClient }

// Places are in minutes from the office. `errand` is where they'd go if they were free to.
data Walker { relief: Text, place: Int = 0, errand: Int = 0 }

fn place_of(layout: Layout, lane: Int) -> Int { layout.lanes[..lane].sum(it => it.crossing) }

// Takes the step that ends as the next minute begins.
fn Walker.walk(edit self, board: Board, layout: Layout, minute: Int, edit rng: Rng) {
  if rng.chance(0.1) { @errand = place_of(layout, rng.below(board.lanes.size + 1)) }
  hours = board.rounds.first_where(round => round.relief.id == @relief)?.hours else []
  goal = if hours.any(it => it.from < minute) { @errand } else { 0 }
  var next = @place + (goal - @place).clamp(-1, 1)

  stop = board.breaks.first_where(
    it => it.booking.relief == @relief and minute < it.booking.span.to + board.swap
  )

  if stop?.booking is some(booking) {
    (booth, spare) = (place_of(layout, booking.lane), booking.span.from - board.swap - minute)
    expect (booth - @place).abs() <= max(spare, 0)
    if (booth - next).abs() >= spare { next = @place + (booth - @place).clamp(-1, 1) }
  }

  @place = next
}

// When the crossings change, they're still just past the same booth.
fn Walker.follow_layout(edit self, was: Layout, now: Layout) {
  var passed = 0
  while passed < was.lanes.size and place_of(was, passed + 1) <= @place { passed += 1 }
  beyond = min(@place - place_of(was, passed), now.lanes.get(passed)?.crossing else 0)
  @place = place_of(now, passed) + beyond
  @errand = min(@errand, place_of(now, now.lanes.size))
}

// Whatever is offered has to be accepted. The earliest times are the ones most likely to be missed.
fn claim_a_break(ann: Worker, edit rng: Rng) {
  kind = BreakKind.all[rng.below(3)]
  if ann.board().breaks.any(it => it.booking.id == ann.own(kind) and it.progress != :ahead) {
    return
  }

  open = ann.openings(kind).filter(it => it.offer is not none)
  opening = open.get(rng.below(3)) else return
  expect opening.offer?.relief == ann.send(ann.claiming(opening.start, kind: kind))
}

fn Crew.change_something(self, board: Board, edit rng: Rng) {
  (ann, raj) = (rng.choice(@collectors) else never, rng.choice(@reliefs) else never)
  (sue, from) = (@supervisor, board.now + rng.below(10))
  soon = span(from, from + 1 + rng.below(20))
  seen = rng.choice(board.breaks.filter(it => it.progress != :over)).map(it => Seen.of(it.booking))
  match rng.below(12) {
    0 => ann.send(Server.lanes.take_lane(morning(), ann.id, 1 + rng.below(10)))
    1 => raj.send(Server.hours.withdraw(morning(), raj.id, soon))
    2 => raj.send(Server.hours.sign_up(morning(), raj.id, span(from, at(14))))
    3 => sue.send(Server.caps.set(morning(), soon, rng.below(3)))
    4 => sue.send(Server.breaks.cancel(morning(), seen else return))
    5 | 6 => sue.send(Server.handovers.reassign(morning(), seen else return, raj.id))
    7 => ann.send(Server.lanes.leave(morning(), ann.id))
    8 => {
      swap = 1 + rng.below(10)
      change_plaza(@admin, plaza => { plaza.layout.swap = swap })
    }
    9 => {
      mo = @reliefs.first_where(it => it.id != raj.id) else never
      _ = sue.send(Server.takeovers.confirm(morning(), raj.id, mo.id))
    }
    else => {
      (lane, crossing) = (rng.below(10), [1, 1, 2, 9][rng.below(4)])
      change_plaza(@admin, plaza => { plaza.layout.lanes[lane].crossing = crossing })
    }
  }
}

fn expect_nothing_undone(was: Board, now: Board) {
  for earlier in was.breaks {
    later = now.breaks.first_where(it => it.booking.id == earlier.booking.id) else continue
    expect later.progress == earlier.progress
    expect later.progress is :ahead or later.booking == earlier.booking
  }
}

// Even if the sheet has kept another layout, the route allows for each walk as the plaza has it.
fn expect_time_for_new_stops(was: Board, now: Board, plaza: Layout) {
  for shown in now.breaks.filter(it => was.breaks.all(earlier => earlier.booking != it.booking)) {
    booking = shown.booking
    round = now.rounds.first_where(it => it.relief.id == booking.relief) else never
    position = round.legs.find_where(leg => leg.stop == booking.id) else never
    (there, onward) = (round.legs[position], round.legs[position + 1])
    for leg in [there, onward] {
      walk = (place_of(plaza, leg.to) - place_of(plaza, leg.from)).abs()
      expect leg.late == 0 and leg.leaves + walk <= leg.arrives
      expect round.hours.any(it => it.from <= leg.leaves and leg.arrives <= it.to)
    }

    expect there.arrives + plaza.swap <= booking.span.from
    expect booking.span.to + plaza.swap <= onward.leaves
  }
}

// `heard` is how many notices they had before the change.
fn expect_told(raj: Worker, heard: Int, was: Board, now: Board) {
  has_lost_a_stop = was.breaks.any(
    earlier => earlier.booking.relief == raj.id
      and now.breaks.all(it => it.booking != earlier.booking)
  )

  if has_lost_a_stop { expect news(raj).size == heard + 1 }
}

test "however the sheet is changed, each relief is in the booth from one swap to the other" (
  seed: u32,
) {
  set_time_limit(5m)
  play(() => {
    var rng = random.new(seed)
    crew = Crew {
      collectors: [1, 3, 4, 6, 9, 10].map(lane => collector("C{lane}", lane)),
      reliefs: [0, 20].map(late => relief("R{late}", span(at(9) + late, at(14)))),
      supervisor: supervisor(),
      admin: signed_in("admin"),
    }

    var walkers = crew.reliefs.map(it => Walker { relief: it.id }), minute = at(9)
    var board = crew.supervisor.board(), layout = crew.admin.send(Server.plaza.show()).layout

    // By noon, every break may happen to have been canceled before it was over.
    while minute < at(12)
        or (minute < at(13, minute: 30) and board.breaks.all(it => it.progress is not :over)) {
      for _ in 0..1 + rng.below(5) {
        wait(1m)
        minute += 1
        for edit walker in walkers { walker.walk(board, layout, minute, edit rng) }
      }

      was = crew.supervisor.board()
      heard = crew.reliefs.map(it => news(it).size)
      expect was.now == minute
      if rng.chance(0.4) {
        claim_a_break(rng.choice(crew.collectors) else never, edit rng)
      } else {
        crew.change_something(was, edit rng) catch refusal {
          expect refusal.kind is :invalid
          expect crew.supervisor.board() == was
        }
      }

      board = crew.supervisor.board()
      expect_nothing_undone(was, board)
      for i, raj in crew.reliefs { expect_told(raj, heard[i], was, board) }
      plaza = crew.admin.send(Server.plaza.show()).layout
      if not board.has_old_layout {
        for edit walker in walkers { walker.follow_layout(layout, plaza) }
        layout = plaza
      }

      expect_time_for_new_stops(was, board, plaza)
    }

    expect board.breaks.any(it => it.progress is :over)
  })
}
