// Finds who could cover a break, and how much walking it would cost them. This only proposes.
// `Sheet.book` decides, so a mistake here can't confirm a break that nobody can reach.
import ../share/allowance { BreakId }
import ../share/shifts { Span }
import ./layout { office, Place }
import ./rounds
import ./sheet { Break, Refusal, Sheet }

// `extra_walk` is how many minutes the break would add to the walks in this relief's route.
pub data Offer { relief: Text, extra_walk: Int }

// Returns the offer that wastes the least walking. `now` is the minute of the shift.
pub fn best_offer(sheet: Sheet, id: BreakId, lane: Place, span: Span, now: Int) -> Offer {
  if span.from - sheet.layout.swap <= now { fail Refusal.too_soon }
  sheet.check_room(id, Break { lane, span, relief: "" })

  var offers = List<Offer>(), reasons = List<Refusal>()
  for relief, _ in sheet.hours {
    offers.push(offer(sheet, id, Break { lane, span, relief }, now) catch refusal {
      if refusal is not :off_duty { reasons.push(refusal) }
      continue
    })
  }

  best = offers.min_by(it => (it.extra_walk, workload(sheet, id, it.relief), it.relief[..]))
  best else fail main_reason(reasons)
}

// `reasons` has one for each relief who is on duty at the time.
fn main_reason(reasons: [Refusal]) -> Refusal {
  match reasons {
    [] => :nobody_on_duty
    [only] => only
    else => if reasons.has(:too_soon) { :too_soon } else { :all_busy }
  }
}

// Returns what it would cost the relief who is named in `wanted`, or fails if they can't do it.
pub fn offer(sheet: Sheet, id: BreakId, wanted: Break, now: Int) -> Offer {
  sheet.check_cover(id, wanted)
  hours = sheet.hours_of(wanted.relief).first_where(span => span.has(wanted.span.from))
    else panic("check_cover has just found them")

  others = rounds.stops(sheet, wanted.relief, hours).filter(stop => stop.id != id)
  previous = others.last_where(stop => stop.held.span.from < wanted.span.from)?.held
  next = others.first_where(stop => stop.held.span.from > wanted.span.from)?.held

  // Until their hours begin or their previous break ends, we know where they'll set out from.
  layout = sheet.layout
  is_free_now = (previous?.release(layout) else hours.from) <= now
  farthest = max(layout.walk(office, wanted.lane), layout.walk(wanted.lane, layout.last_lane()))
  if is_free_now and now + farthest >= wanted.arrival(layout) { fail Refusal.too_soon }

  (from, to) = (previous?.lane else office, next?.lane else office)
  detour = layout.walk(from, wanted.lane) + layout.walk(wanted.lane, to)
  Offer { relief: wanted.relief, extra_walk: detour - layout.walk(from, to) }
}

fn workload(sheet: Sheet, id: BreakId, relief: Str) -> Int {
  sheet.breaks.count((other, held) => other != id and held.relief == relief)
}
