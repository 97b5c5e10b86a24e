// Finds who could cover a break, and how much walking it would cost them. `Sheet.book` checks the
// plan again, but a sheet has no clock, and knows neither the plaza's present layout nor the shift
// before. So it's here that a break is held to `is_in_reach`.
import ../share/allowance { BreakId }
import ../share/shifts { Span }
import ./layout { office, Place }
import ./lead_time { has_lead_time }
import ./open_sheet { OpenSheet }
import ./overruns
import ./reach_rules { is_in_reach, is_on_time, is_still_signed_up, stays_in_reach }
import ./rounds { Stop }
import ./sheet { Break, has_cover, has_room, Refusal, Sheet, waits_its_turn }
import ./slower_times

// `extra_walk` is how many minutes the break would add to the walks in this relief's route.
pub data Offer { relief: Text, extra_walk: Int }

// Returns the offer that wastes the least walking.
pub fn best_offer(open: OpenSheet, id: BreakId, lane: Place, span: Span) -> Offer {
  require open.slower.swap >= open.sheet.layout.swap
  claim succeeds
    == any relief, _ in open.sheet.hours { is_open(open, id, Break { lane, span, relief }) }

  claim if succeeds {
    is_open(open, id, Break { lane, span, relief: result.relief })
  }

  check_time(open, id, lane, span)
  best_relief(open, id, lane, span)
}

// Fails unless a break could be given this time, whoever covered it.
pub fn check_time(open: OpenSheet, id: BreakId, lane: Place, span: Span) {
  if span.from - open.sheet.layout.swap <= open.time.now { fail Refusal.too_soon }
  open.sheet.check_room(id, Break { lane, span, relief: "" })
  open.sheet.check_turns(open.slower, id, Break { lane, span, relief: "" })
}

// Picks from all the reliefs but `passed_over`. It doesn't ask whether the break has room.
pub fn best_relief(
  open: OpenSheet,
  id: BreakId,
  lane: Place,
  span: Span,
  passed_over: Text? = none,
) -> Offer {
  claim succeeds == any relief, _ in open.sheet.hours {
    passed_over != relief and can_cover(open, id, Break { lane, span, relief })
  }

  claim if succeeds {
    passed_over != result.relief
      and can_cover(open, id, Break { lane, span, relief: result.relief })
  }

  var offers = List<Offer>(), reasons = List<Refusal>()
  for relief, _ in open.sheet.hours {
    invariant every it in offers {
      passed_over != it.relief and can_cover(open, id, Break { lane, span, relief: it.relief })
    }

    invariant offers.size > 0 or every tried, _ in open.sheet.hours {
      _rest.has(tried)
        or passed_over == tried
        or not can_cover(open, id, Break { lane, span, relief: tried })
    }

    if passed_over == relief { continue }
    offers.push(offer(open, id, Break { lane, span, relief }) catch refusal {
      if refusal is not :off_duty { reasons.push(refusal) }
      continue
    })
  }

  best = offers.min_by(it => (it.extra_walk, workload(open.sheet, id, it.relief), it.relief[..]))
  best else fail main_reason(reasons)
}

spec fn is_open(open: OpenSheet, id: BreakId, wanted: Break) -> Bool {
  has_room(open.sheet, id, wanted)
    and waits_its_turn(open.sheet, open.slower, id, wanted)
    and can_cover(open, id, wanted)
}

// Its relief can get there from where they are and go on afterward, on both sets of times.
spec fn can_cover(open: OpenSheet, id: BreakId, wanted: Break) -> Bool {
  has_cover(open.sheet, id, wanted) and is_in_reach(open, id, wanted)
}

// `reasons` has one for each relief who is on duty at the time.
fn main_reason(reasons: [Refusal]) -> Refusal {
  match reasons {
    [] => :nobody_on_duty
    [only] => only
    else => if reasons.has(:too_soon) { :too_soon } else { :all_busy }
  }
}

// Returns what it would cost the relief who is named in `wanted`, or fails if they can't do it.
pub fn offer(open: OpenSheet, id: BreakId, wanted: Break) -> Offer {
  claim succeeds == can_cover(open, id, wanted)
  claim if succeeds { result.relief == wanted.relief }

  (sheet, slower) = (open.sheet, open.slower)
  sheet.check_cover(id, wanted)
  check_not_withdrawn(open, wanted)
  slower_times.check_fit(open, id, wanted)
  if overruns.held_up_until(open.overruns, slower, wanted) is some(minute) {
    fail Refusal.walking_back(wanted.relief, minute)
  }

  check_lead_time(open, id, wanted)
  hours = sheet.hours_during(wanted) else panic("check_cover has just found them")
  from = place_of(rounds.stop_before(sheet, id, wanted), hours)
  to = place_of(rounds.stop_after(sheet, id, wanted), hours)
  detour = slower.walk(from, wanted.lane) + slower.walk(wanted.lane, to)
  Offer { relief: wanted.relief, extra_walk: detour - slower.walk(from, to) }
}

// Every break that gets a new time, lane or relief is booked here.
pub fn confirm(edit open: OpenSheet, id: BreakId, wanted: Break) {
  claim if fails {
    identical(open, old open)
  } else {
    open.sheet.breaks.get(id) == wanted and is_in_reach(open, id, wanted)
  }

  claim identical(open, OpenSheet { ..old open, sheet: open.sheet })
  claim open.sheet.differs_only_in_breaks((old open).sheet)
  claim every other: BreakId {
    other == id or open.sheet.breaks.get(other) == (old open).sheet.breaks.get(other)
  }

  _ = offer(open, id, wanted)
  open.sheet.book(id, wanted)
  proof stays_in_reach(old open, open.sheet, id)
}

// Whether a confirmed break has the mark "Relief may be late".
pub fn may_be_late(open: OpenSheet, id: BreakId, held: Break) -> Bool {
  claim result != is_on_time(open, id, held)

  if held.has_begun(open.sheet.layout, open.time.now) { return false }
  slower_times.misses_last_walk(open.sheet, open.slower, id, held)
    or overruns.held_up_until(open.overruns, open.slower, held) is not none
}

fn check_not_withdrawn(open: OpenSheet, wanted: Break) {
  claim succeeds == is_still_signed_up(open.sheet, open.slower, wanted, open.time.now)

  (sheet, slower, now) = (open.sheet, open.slower, open.time.now)
  walk = slower.walk(office, wanted.lane)
  (sets_out, is_back) = (max(now, wanted.arrival(slower) - walk), wanted.release(slower) + walk)
  if sheet.withdrawn_from(wanted.relief).any(span => sets_out < span.to and span.from < is_back) {
    fail Refusal.off_duty
  }
}

// A route goes through the office between one span of hours and another.
fn place_of(neighbor: Stop?, hours: Span) -> Place {
  if neighbor is some(stop) and hours.has(stop.held.span.from) { stop.held.lane } else { office }
}

// Until their first hours begin or their previous break ends, we know where a relief will set out
// from. A gap in their hours says nothing, since they can withdraw without going to the office.
pub fn check_lead_time(open: OpenSheet, id: BreakId, wanted: Break) {
  claim if open.sheet.layout.has_lane(wanted.lane) {
    succeeds == has_lead_time(open.sheet, open.slower, id, wanted, open.time.now)
  }

  (sheet, layout, slower, now) = (open.sheet, open.sheet.layout, open.slower, open.time.now)
  first_hours = sheet.hours_of(wanted.relief).first() else return
  if now < first_hours.from { return }
  for other, held in sheet.breaks {
    is_earlier = other != id and held.relief == wanted.relief and held.span.from < wanted.span.from
    if is_earlier and now < held.release(layout) { return }
  }

  farthest = max(slower.walk(office, wanted.lane), slower.walk(wanted.lane, layout.last_lane()))
  if now + farthest >= wanted.arrival(slower) { fail Refusal.too_soon }
}

fn workload(sheet: Sheet, id: BreakId, relief: Str) -> Int {
  sheet.breaks.count((other, held) => other != id and held.relief == relief)
}
