// Claiming, moving and giving back breaks.
import calls { Seen }
import server/backend { Now, Tx, User }
import ../share/allowance { BreakId, BreakKind }
import ../share/shifts { Minute, SheetId, Span, step }
import ../share/spacing { Spread }
import ./access
import ./account { name_of }
import ./board { Booking }
import ./cover
import ./duty
import ./history { News }
import ./layout { Place }
import ./open_sheet { keeps_other_breaks, OpenSheet, saved_break }
import ./reach_rules { is_in_reach }
import ./sheet { Break }
import ./state { State }
import ./wording

const not_yours = "You can only change your own breaks."

// A time at which a break might start. It has either an offer, or the reason why there's none.
pub data Opening { key start: Minute, offer: ShownOffer? = none, reason: Text = "" }

// `too_close_to` has the collector's other breaks from which it wouldn't keep the gap. `is_best`
// marks the offers that waste the least walking, of those with the best spread that's open.
pub data ShownOffer {
  relief: Text,
  extra_walk: Int,
  spread: Spread,
  too_close_to: List<BreakKind>,
  is_best: Bool = false,
}

// Tries this break at each of the grid's columns. There are none if no break is being chosen, or if
// its collector has no lane.
export query openings(
  user: User,
  db: State,
  now: Now,
  sheet_id: SheetId,
  break_id: BreakId?,
) -> List<Opening> {
  id = break_id else return []
  access.check_acts_for(user, id.collector, not_yours)
  open = open_sheet.to_read(db, sheet_id, now)
  lane = open.sheet.posts.get(id.collector) else return []
  spans = open.time.timeline.marks(step).filter_map(start => span_from(open, id, start))
  var found = spans.map(span => opening(db, open, id, lane, span))

  least = found.filter_map(it => it.offer.map(rank_of)).min()
  for edit it in found {
    if edit it.offer is some(offer) { offer.is_best = least == rank_of(offer) }
  }

  found
}

fn rank_of(offer: ShownOffer) -> (Int, Int) { (Int(offer.spread), offer.extra_walk) }

fn opening(db: State, open: OpenSheet, id: BreakId, lane: Place, span: Span) -> Opening {
  offer = cover.best_offer(open, id, lane, span) catch refusal {
    return Opening { start: span.from, reason: wording.explain(db, open, refusal) }
  }

  spacing = db.plaza.spacing
  close = open.sheet.siblings(id).filter((_, held) => not spacing.keeps_gap(held.span, span))
  is_in_window = spacing.window(id.kind).distance(span.from) == 0
  shown = ShownOffer {
    relief: name_of(db, offer.relief),
    extra_walk: offer.extra_walk,
    spread: if not close.is_empty() {
      :crowded
    } else if is_in_window {
      :ideal
    } else {
      :keeps_gap
    },
    too_close_to: BreakKind.all.filter(kind => close.has(BreakId { ..id, kind })),
  }

  Opening { start: span.from, offer: shown }
}

// Claims a break, or moves it if it's already held. `held` is the time that it had on this person's
// screen. It's all one transaction, so whoever loses a race for an opening keeps what they had.
// Returns the relief's name.
export mutation book(
  user: User,
  edit db: State,
  edit tx: Tx,
  sheet_id: SheetId,
  id: BreakId,
  held: Seen<Span?>,
  start: Minute,
) -> Text {
  claim if fails {
    identical(db, old db)
  } else {
    saved_break(db, sheet_id, id) is some(booked)
      and booked.span.from == start
      and result == name_of(db, booked.relief)
  }

  claim keeps_other_breaks(old db, db, sheet_id, id)

  access.check_acts_for(user, id.collector, not_yours)
  var open = open_sheet.to_change(db, sheet_id, tx.now)
  lane = open.sheet.posts.get(id.collector) else fail calls.invalid("Pick a lane first.")
  span = span_from(open, id, start)
    else fail calls.invalid("A break starts on a five-minute mark, and ends within the shift.")

  held.check_unchanged(open.sheet.breaks.get(id)?.span)
  if open.has_begun(id) { fail calls.invalid(wording.has_begun) }

  relief = book_best(edit open, id, lane, span) catch refusal {
    fail calls.invalid(wording.explain(db, open, refusal) + wording.what_is_kept(open, id))
  }

  how = if held.value is some(was) {
    "moved from {open.time.timeline.clock(was.from)}"
  } else {
    "confirmed"
  }

  line = "{wording.describe(db, open, id)} was {how}, and is covered by {name_of(db, relief)}."
  open.save(edit db, edit tx, News(line, tell: [id.collector]))
  name_of(db, relief)
}

// Books the break with whichever relief walks least for it, and returns their id. If they had it
// already and asked to hand it over, that request stands.
fn book_best(edit open: OpenSheet, id: BreakId, lane: Place, span: Span) -> Text {
  claim if succeeds {
    open.sheet.breaks.get(id) is some(held) and is_in_reach(open, id, held)
  }

  offer = cover.best_offer(open, id, lane, span)
  is_handover_asked = open.sheet.breaks.get(id) is some(held)
    and held.relief == offer.relief
    and held.is_handover_asked
  wanted = Break { lane, span, relief: offer.relief, is_handover_asked }
  cover.confirm(edit open, id, wanted)
  offer.relief
}

// A supervisor can cancel a break even after it has begun, so that one which never happened can be
// claimed again.
export mutation cancel(
  user: User,
  edit db: State,
  edit tx: Tx,
  sheet_id: SheetId,
  seen: Seen<Booking>,
) {
  claim if succeeds { saved_break(db, sheet_id, seen.value.id) is none }
  claim keeps_other_breaks(old db, db, sheet_id, seen.value.id)

  id = seen.value.id
  access.check_acts_for(user, id.collector, not_yours)
  var open = open_sheet.to_change(db, sheet_id, tx.now)
  held = open.sheet.breaks.get(id) else return
  seen.check_unchanged(Booking(id, held))
  if open.has_begun(id) and not access.is_supervisor(user) { fail calls.invalid(wording.has_begun) }

  line = "{wording.describe(db, open, id)} was canceled."
  (relief, had_begun) = (seen.value.relief, open.has_begun(id))
  open.sheet.cancel(id)
  if had_begun { duty.end_withdrawn(edit open, relief) }
  open.save(edit db, edit tx, News(line, tell: [id.collector]))
}

pub fn span_from(open: OpenSheet, id: BreakId, start: Minute) -> Span? {
  end = start + id.kind.minutes
  if start % step != 0 or end > open.time.timeline.length { return none }
  Span { from: start, to: end }
}
