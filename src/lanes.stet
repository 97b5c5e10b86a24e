// Who works which lane in a shift.
import calls
import server/backend { Tx, User }
import ../share/allowance { BreakId }
import ../share/shifts { SheetId }
import ./access
import ./account { name_of }
import ./cover
import ./layout { Place }
import ./open_sheet
import ./open_sheet { OpenSheet }
import ./sheet { Break }
import ./state { State }
import ./wording

const not_yours = "You can only change your own lane."

// The collector's coming breaks go with them. If one can't be covered there, nothing changes.
export mutation take_lane(
  user: User,
  edit db: State,
  edit tx: Tx,
  sheet_id: SheetId,
  collector: Text,
  lane: Place,
) {
  access.check_acts_for(user, collector, not_yours)
  access.check_works_as(tx, collector, :collector)
  var open = open_sheet.to_change(db, sheet_id, tx.now)
  if open.sheet.posts.get(collector) == lane { return }

  coming = coming_breaks(open, collector)
  take_off(edit open, collector)
  open.sheet.post(collector, lane) catch refusal { fail wording.refused(db, open, refusal) }
  for id, held in coming {
    rebook(edit open, id, Break { ..held, lane }) catch refusal {
      clock = open.time.timeline.clock(held.span.from)
      problem =
        "The {clock} break can't be covered in lane {lane}, so move it or give it back first."
      fail calls.invalid("{problem} {wording.explain(db, open, refusal)}")
    }
  }

  open.save(edit db, edit tx, "{name_of(db, collector)} took lane {lane}.", tell: [collector])
}

export mutation leave(user: User, edit db: State, edit tx: Tx, sheet_id: SheetId, collector: Text) {
  access.check_acts_for(user, collector, not_yours)
  var open = open_sheet.to_change(db, sheet_id, tx.now)
  lane = copy (open.sheet.posts.get(collector) else return)
  take_off(edit open, collector)
  news = "{name_of(db, collector)} left lane {lane}, and has no more breaks there."
  open.save(edit db, edit tx, news, tell: [collector])
}

// Frees the collector's lane, and gives back their breaks that haven't begun.
pub fn take_off(edit open: OpenSheet, collector: Str) {
  for id in coming_breaks(open, collector).keys() { open.sheet.cancel(id) }
  open.sheet.unpost(collector)
}

fn coming_breaks(open: OpenSheet, collector: Str) -> Map<BreakId, Break> {
  open.sheet.breaks.filter((id, _) => id.collector == collector and not open.has_begun(id))
}

// The break keeps its relief if they can still make it.
fn rebook(edit open: OpenSheet, id: BreakId, wanted: Break) {
  offer = cover.offer(open.sheet, id, wanted, open.time.now) catch _ {
    cover.best_offer(open.sheet, id, wanted.lane, wanted.span, open.time.now)
  }

  open.sheet.book(
    id,
    if offer.relief == wanted.relief { wanted } else { wanted.given_to(offer.relief) },
  )
}
