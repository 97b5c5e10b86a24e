// Who works which lane in a shift.
import calls
import server/backend { Tx, User }
import ../share/allowance { BreakId }
import ../share/shifts { SheetId }
import ./access
import ./account { name_of }
import ./cover
import ./history { News }
import ./layout { Place }
import ./open_sheet { OpenSheet, saved_break }
import ./reach_rules { is_in_reach, stays_in_reach }
import ./sheet { Break }
import ./sheet_changes { keeps_breaks_with_collectors, keeps_others_requests }
import ./state { key_of, State }
import ./wording

const not_yours = "You can only change your own lane."

// The collector's coming breaks go with them. If one can't be covered there, nothing changes.
export mutation take_lane(
  user: User,
  edit db: State,
  edit tx: Tx,
  sheet_id: SheetId,
  collector: Text,
  lane: Place,
) {
  claim every id: BreakId {
    (was, now) = (saved_break(old db, sheet_id, id), saved_break(db, sheet_id, id))
    if id.collector == collector { now?.span == was?.span } else { now == was }
  }

  access.check_acts_for(user, collector, not_yours)
  access.check_works_as(tx, collector, :collector)
  var open = open_sheet.to_change(db, sheet_id, tx.now)
  if open.sheet.posts.get(collector) == lane { return }

  coming = coming_breaks(open, collector)
  take_off(edit open, collector)
  open.sheet.post(collector, lane) catch refusal { fail wording.refused(db, open, refusal) }
  spec emptied = open
  for id, held in coming {
    invariant identical(open, OpenSheet { ..emptied, sheet: open.sheet })
    invariant open.sheet.differs_only_in_breaks(emptied.sheet)
    invariant every other: BreakId {
      if coming.get(other) is some(was) and not _rest.has(other) {
        is_rebooked(open, other, lane, was)
      } else {
        open.sheet.breaks.get(other) == emptied.sheet.breaks.get(other)
      }
    }

    rebook(edit open, id, Break { ..held, lane }) catch refusal {
      clock = open.time.timeline.clock(held.span.from)
      problem =
        "The {clock} break can't be covered in lane {lane}, so move it or give it back first."
      fail calls.invalid("{problem} {wording.explain(db, open, refusal)}")
    }
  }

  prove keeps_breaks_with_collectors(open.time.now, db.sheets.row(key_of(sheet_id)), open.sheet)
  prove keeps_others_requests(user.id, db.sheets.row(key_of(sheet_id)), open.sheet)
  open.save(edit db, edit tx, lane_news(db, open, collector, lane))
}

// A break may have another relief in the new lane, so this names each one.
fn lane_news(db: State, open: OpenSheet, collector: Str, lane: Place) -> News {
  var line = "{name_of(db, collector)} took lane {lane}."
  for held in coming_breaks(open, collector).values().sorted_by(it => it.span.from) {
    clock = open.time.timeline.clock(held.span.from)
    line.add(" {name_of(db, held.relief)} covers the {clock} break there.")
  }

  News(line, tell: [collector])
}

export mutation leave(user: User, edit db: State, edit tx: Tx, sheet_id: SheetId, collector: Text) {
  access.check_acts_for(user, collector, not_yours)
  var open = open_sheet.to_change(db, sheet_id, tx.now)
  lane = copy (open.sheet.posts.get(collector) else return)
  take_off(edit open, collector)
  line = "{name_of(db, collector)} left lane {lane}, and has no more breaks there."
  open.save(edit db, edit tx, News(line, tell: [collector]))
}

// Frees the collector's lane, and gives back their breaks that haven't begun.
pub fn take_off(edit open: OpenSheet, collector: Str) {
  claim identical(open, OpenSheet { ..old open, sheet: open.sheet })
  claim identical(open.sheet.layout, (old open).sheet.layout)
  claim identical(open.sheet.hours, (old open).sheet.hours)
  claim identical(open.sheet.caps, (old open).sheet.caps)
  claim every other: Text {
    open.sheet.posts.get(other)
      == if other == collector { none } else { (old open).sheet.posts.get(other) }
  }

  claim every id: BreakId {
    is_given_back = id.collector == collector and not (old open).has_begun(id)
    open.sheet.breaks.get(id) == if is_given_back { none } else { (old open).sheet.breaks.get(id) }
  }

  for id in coming_breaks(open, collector).keys() { open.sheet.cancel(id) }
  open.sheet.unpost(collector)
}

fn coming_breaks(open: OpenSheet, collector: Str) -> Map<BreakId, Break> {
  open.sheet.breaks.filter((id, _) => id.collector == collector and not open.has_begun(id))
}

// The break keeps its relief if they can still make it.
fn rebook(edit open: OpenSheet, id: BreakId, wanted: Break) {
  proved require not open.sheet.breaks.has(id)
  claim identical(open, OpenSheet { ..old open, sheet: open.sheet })
  claim open.sheet.differs_only_in_breaks((old open).sheet)
  claim if succeeds { is_rebooked(open, id, wanted.lane, wanted) }
  claim every other: BreakId {
    other == id or open.sheet.breaks.get(other) == (old open).sheet.breaks.get(other)
  }

  claim every other, held in (old open).sheet.breaks {
    if is_in_reach(old open, other, held) { is_in_reach(open, other, held) }
  }

  open.sheet.check_turns(open.slower, id, wanted)
  offer = cover.offer(open, id, wanted) catch _ {
    cover.best_offer(open, id, wanted.lane, wanted.span)
  }

  covered = if offer.relief == wanted.relief { wanted } else { wanted.given_to(offer.relief) }
  cover.confirm(edit open, id, covered)

  prove every other, held in (old open).sheet.breaks {
    if is_in_reach(old open, other, held) { is_in_reach(open, other, held) }
  } by {
    stays_in_reach(old open, open.sheet, other)
  }
}

spec fn is_rebooked(open: OpenSheet, id: BreakId, lane: Place, was: Break) -> Bool {
  open.sheet.breaks.get(id) is some(moved)
    and moved.lane == lane
    and moved.span == was.span
    and moved.is_handover_asked == (moved.relief == was.relief and was.is_handover_asked)
    and is_in_reach(open, id, moved)
}
