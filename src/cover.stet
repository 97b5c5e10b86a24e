// Finds who could cover a break, and how much walking it would cost them. `Sheet.book` checks the
// plan again, but a sheet has no clock, so it's here that a relief is left enough lead time.
import ../share/allowance { BreakId }
import ../share/shifts { Span }
import ./layout { office, Place }
import ./lead_time { has_lead_time }
import ./rounds
import ./sheet { Break, has_cover, has_room, Refusal, Sheet }

// `extra_walk` is how many minutes the break would add to the walks in this relief's route.
pub data Offer { relief: Text, extra_walk: Int }

// Returns the offer that wastes the least walking. `now` is the minute of the shift.
pub fn best_offer(sheet: Sheet, id: BreakId, lane: Place, span: Span, now: Int) -> Offer {
  claim succeeds
    == any relief, _ in sheet.hours { is_open(sheet, id, Break { lane, span, relief }, now) }
  claim if succeeds {
    is_open(sheet, id, Break { lane, span, relief: result.relief }, now)
  }

  if span.from - sheet.layout.swap <= now { fail Refusal.too_soon }
  sheet.check_room(id, Break { lane, span, relief: "" })

  var offers = List<Offer>(), reasons = List<Refusal>()
  for relief, _ in sheet.hours {
    invariant every it in offers {
      is_open(sheet, id, Break { lane, span, relief: it.relief }, now)
    }

    invariant offers.size > 0 or every tried, _ in sheet.hours {
      _rest.has(tried) or not is_open(sheet, id, Break { lane, span, relief: tried }, now)
    }

    offers.push(offer(sheet, id, Break { lane, span, relief }, now) catch refusal {
      if refusal is not :off_duty { reasons.push(refusal) }
      continue
    })
  }

  best = offers.min_by(it => (it.extra_walk, workload(sheet, id, it.relief), it.relief[..]))
  best else fail main_reason(reasons)
}

spec fn is_open(sheet: Sheet, id: BreakId, wanted: Break, now: Int) -> Bool {
  has_room(sheet, id, wanted)
    and has_cover(sheet, id, wanted)
    and has_lead_time(sheet, id, wanted, now)
}

// `reasons` has one for each relief who is on duty at the time.
fn main_reason(reasons: [Refusal]) -> Refusal {
  match reasons {
    [] => :nobody_on_duty
    [only] => only
    else => if reasons.has(:too_soon) { :too_soon } else { :all_busy }
  }
}

// Returns what it would cost the relief who is named in `wanted`, or fails if they can't do it.
pub fn offer(sheet: Sheet, id: BreakId, wanted: Break, now: Int) -> Offer {
  claim succeeds == (has_cover(sheet, id, wanted) and has_lead_time(sheet, id, wanted, now))
  claim if succeeds { result.relief == wanted.relief }

  sheet.check_cover(id, wanted)
  check_lead_time(sheet, id, wanted, now)
  hours = sheet.hours_of(wanted.relief).first_where(span => span.has(wanted.span.from))
    else panic("check_cover has just found them")

  others = rounds.stops(sheet, wanted.relief, hours).filter(stop => stop.id != id)
  previous = others.last_where(stop => stop.held.span.from < wanted.span.from)?.held
  next = others.first_where(stop => stop.held.span.from > wanted.span.from)?.held

  layout = sheet.layout
  (from, to) = (previous?.lane else office, next?.lane else office)
  detour = layout.walk(from, wanted.lane) + layout.walk(wanted.lane, to)
  Offer { relief: wanted.relief, extra_walk: detour - layout.walk(from, to) }
}

// Until their first hours begin or their previous break ends, we know where a relief will set out
// from. A gap in their hours says nothing, since they can withdraw without going to the office.
pub fn check_lead_time(sheet: Sheet, id: BreakId, wanted: Break, now: Int) {
  claim if sheet.layout.has_lane(wanted.lane) { succeeds == has_lead_time(sheet, id, wanted, now) }

  layout = sheet.layout
  first_hours = sheet.hours_of(wanted.relief).first() else return
  if now < first_hours.from { return }
  for other, held in sheet.breaks {
    is_earlier = other != id and held.relief == wanted.relief and held.span.from < wanted.span.from
    if is_earlier and now < held.release(layout) { return }
  }

  farthest = max(layout.walk(office, wanted.lane), layout.walk(wanted.lane, layout.last_lane()))
  if now + farthest >= wanted.arrival(layout) { fail Refusal.too_soon }
}

fn workload(sheet: Sheet, id: BreakId, relief: Str) -> Int {
  sheet.breaks.count((other, held) => other != id and held.relief == relief)
}
