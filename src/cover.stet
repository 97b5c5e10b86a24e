// Finds who could cover a break, and how much walking it would cost them. `Sheet.book` checks the
// plan again, but a sheet has no clock, and knows neither the plaza's present layout nor the shift
// before. So it's here that a relief is left enough lead time, and that a break is made to fit the
// slower times.
import ../share/allowance { BreakId }
import ../share/shifts { Span }
import ./layout { Layout, office, Place }
import ./lead_time { has_lead_time }
import ./overruns { Overruns }
import ./rounds
import ./rounds { Stop }
import ./sheet { Break, has_cover, has_room, Refusal, Sheet, waits_its_turn }
import ./slower_rules { is_back_in_time, is_in_reach, is_still_signed_up, stays_in_reach }
import ./slower_times

// `extra_walk` is how many minutes the break would add to the walks in this relief's route.
pub data Offer { relief: Text, extra_walk: Int }

// Returns the offer that wastes the least walking. `now` is the minute of the shift.
pub fn best_offer(
  sheet: Sheet,
  slower: Layout,
  overruns: Overruns,
  id: BreakId,
  lane: Place,
  span: Span,
  now: Int,
) -> Offer {
  require slower.swap >= sheet.layout.swap
  claim succeeds == any relief, _ in sheet.hours {
    is_open(sheet, slower, overruns, id, Break { lane, span, relief }, now)
  }

  claim if succeeds {
    is_open(sheet, slower, overruns, id, Break { lane, span, relief: result.relief }, now)
  }

  check_time(sheet, slower, id, lane, span, now)
  best_relief(sheet, slower, overruns, id, lane, span, now)
}

// Fails unless a break could be given this time, whoever covered it.
pub fn check_time(sheet: Sheet, slower: Layout, id: BreakId, lane: Place, span: Span, now: Int) {
  if span.from - sheet.layout.swap <= now { fail Refusal.too_soon }
  sheet.check_room(id, Break { lane, span, relief: "" })
  sheet.check_turns(slower, id, Break { lane, span, relief: "" })
}

// Picks from all the reliefs but `passed_over`. It doesn't ask whether the break has room.
pub fn best_relief(
  sheet: Sheet,
  slower: Layout,
  overruns: Overruns,
  id: BreakId,
  lane: Place,
  span: Span,
  now: Int,
  passed_over: Text? = none,
) -> Offer {
  claim succeeds == any relief, _ in sheet.hours {
    passed_over != relief
      and can_cover(sheet, slower, overruns, id, Break { lane, span, relief }, now)
  }

  claim if succeeds {
    passed_over != result.relief
      and can_cover(sheet, slower, overruns, id, Break { lane, span, relief: result.relief }, now)
  }

  var offers = List<Offer>(), reasons = List<Refusal>()
  for relief, _ in sheet.hours {
    invariant every it in offers {
      passed_over != it.relief
        and can_cover(sheet, slower, overruns, id, Break { lane, span, relief: it.relief }, now)
    }

    invariant offers.size > 0 or every tried, _ in sheet.hours {
      _rest.has(tried)
        or passed_over == tried
        or not can_cover(sheet, slower, overruns, id, Break { lane, span, relief: tried }, now)
    }

    if passed_over == relief { continue }
    offers.push(
      offer(sheet, slower, overruns, id, Break { lane, span, relief }, now) catch refusal {
        if refusal is not :off_duty { reasons.push(refusal) }
        continue
      }
    )
  }

  best = offers.min_by(it => (it.extra_walk, workload(sheet, id, it.relief), it.relief[..]))
  best else fail main_reason(reasons)
}

spec fn is_open(
  sheet: Sheet,
  slower: Layout,
  overruns: Overruns,
  id: BreakId,
  wanted: Break,
  now: Int,
) -> Bool {
  has_room(sheet, id, wanted)
    and waits_its_turn(sheet, slower, id, wanted)
    and can_cover(sheet, slower, overruns, id, wanted, now)
}

// Its relief can get there from where they are and go on afterward, on both sets of times.
spec fn can_cover(
  sheet: Sheet,
  slower: Layout,
  overruns: Overruns,
  id: BreakId,
  wanted: Break,
  now: Int,
) -> Bool {
  has_cover(sheet, id, wanted)
    and is_in_reach(sheet, slower, id, wanted, now)
    and is_back_in_time(overruns, slower, wanted)
}

// `reasons` has one for each relief who is on duty at the time.
fn main_reason(reasons: [Refusal]) -> Refusal {
  match reasons {
    [] => :nobody_on_duty
    [only] => only
    else => if reasons.has(:too_soon) { :too_soon } else { :all_busy }
  }
}

// Returns what it would cost the relief who is named in `wanted`, or fails if they can't do it.
pub fn offer(
  sheet: Sheet,
  slower: Layout,
  overruns: Overruns,
  id: BreakId,
  wanted: Break,
  now: Int,
) -> Offer {
  claim succeeds == can_cover(sheet, slower, overruns, id, wanted, now)
  claim if succeeds { result.relief == wanted.relief }

  sheet.check_cover(id, wanted)
  check_not_withdrawn(sheet, slower, wanted, now)
  slower_times.check_fit(sheet, slower, id, wanted, now)
  if slower_times.held_up_until(overruns, slower, wanted) is some(minute) {
    fail Refusal.walking_back(wanted.relief, minute)
  }

  check_lead_time(sheet, slower, id, wanted, now)
  hours = sheet.hours_during(wanted) else panic("check_cover has just found them")
  from = place_of(rounds.stop_before(sheet, id, wanted), hours)
  to = place_of(rounds.stop_after(sheet, id, wanted), hours)
  detour = slower.walk(from, wanted.lane) + slower.walk(wanted.lane, to)
  Offer { relief: wanted.relief, extra_walk: detour - slower.walk(from, to) }
}

// Every break that gets a new time, lane or relief is booked here.
pub fn confirm(
  edit sheet: Sheet,
  slower: Layout,
  overruns: Overruns,
  id: BreakId,
  wanted: Break,
  now: Int,
) {
  claim if fails {
    identical(sheet, old sheet)
  } else {
    sheet.breaks.get(id) == wanted
      and is_in_reach(sheet, slower, id, wanted, now)
      and is_back_in_time(overruns, slower, wanted)
  }

  claim sheet.differs_only_in_breaks(old sheet)
  claim every other: BreakId {
    other == id or sheet.breaks.get(other) == (old sheet).breaks.get(other)
  }

  _ = offer(sheet, slower, overruns, id, wanted, now)
  sheet.book(id, wanted)
  proof stays_in_reach(old sheet, sheet, slower, id, now)
}

fn check_not_withdrawn(sheet: Sheet, slower: Layout, wanted: Break, now: Int) {
  claim succeeds == is_still_signed_up(sheet, slower, wanted, now)

  walk = slower.walk(office, wanted.lane)
  (sets_out, is_back) = (max(now, wanted.arrival(slower) - walk), wanted.release(slower) + walk)
  if sheet.withdrawn_from(wanted.relief).any(span => sets_out < span.to and span.from < is_back) {
    fail Refusal.off_duty
  }
}

// A route goes through the office between one span of hours and another.
fn place_of(neighbor: Stop?, hours: Span) -> Place {
  if neighbor is some(stop) and hours.has(stop.held.span.from) { stop.held.lane } else { office }
}

// Until their first hours begin or their previous break ends, we know where a relief will set out
// from. A gap in their hours says nothing, since they can withdraw without going to the office.
pub fn check_lead_time(sheet: Sheet, slower: Layout, id: BreakId, wanted: Break, now: Int) {
  claim if sheet.layout.has_lane(wanted.lane) {
    succeeds == has_lead_time(sheet, slower, id, wanted, now)
  }

  layout = sheet.layout
  first_hours = sheet.hours_of(wanted.relief).first() else return
  if now < first_hours.from { return }
  for other, held in sheet.breaks {
    is_earlier = other != id and held.relief == wanted.relief and held.span.from < wanted.span.from
    if is_earlier and now < held.release(layout) { return }
  }

  farthest = max(slower.walk(office, wanted.lane), slower.walk(wanted.lane, layout.last_lane()))
  if now + farthest >= wanted.arrival(slower) { fail Refusal.too_soon }
}

fn workload(sheet: Sheet, id: BreakId, relief: Str) -> Int {
  sheet.breaks.count((other, held) => other != id and held.relief == relief)
}
