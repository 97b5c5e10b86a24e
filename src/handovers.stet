// Passing promised cover from one relief to another. A relief can ask for that, but the break stays
// theirs until a supervisor reassigns it.
import calls { Seen }
import server/backend { Now, Staff, Tx, User }
import ../share/allowance { BreakId }
import ../share/shifts { SheetId }
import ./access
import ./account { name_of }
import ./board { Booking, Named }
import ./cover
import ./history { News }
import ./open_sheet { keeps_other_breaks, OpenSheet, saved_break }
import ./sheet { Break }
import ./state { key_of, State }
import ./wording

// Another relief on the sheet, with either the walking that the break would add, or the reason why
// they can't take it.
pub data Candidate { relief: Named, extra_walk: Int? = none, reason: Text = "" }

// Those who could take the break come first, starting with whoever would walk least.
export query candidates(
  _: Staff,
  db: State,
  now: Now,
  sheet_id: SheetId,
  id: BreakId,
) -> List<Candidate> {
  open = open_sheet.to_read(db, sheet_id, now)
  held = open.sheet.breaks.get(id) else return []
  others = open.sheet.hours.keys().filter(relief => relief != held.relief)
  found = others.map(relief => candidate(db, open, id, held.given_to(relief)))
  found.sorted_by(it => (it.extra_walk is none, it.extra_walk else 0))
}

fn candidate(db: State, open: OpenSheet, id: BreakId, wanted: Break) -> Candidate {
  relief = board.named(db, wanted.relief)
  offer = cover.offer(open, id, wanted) catch refusal {
    return Candidate { relief, reason: wording.explain(db, open, refusal) }
  }

  Candidate { relief, extra_walk: offer.extra_walk }
}

// Asks for a handover, or else takes the request back. A supervisor declines one the same way.
export mutation set_asked(
  user: User,
  edit db: State,
  edit tx: Tx,
  sheet_id: SheetId,
  seen: Seen<Booking>,
  is_asked: Bool,
) {
  claim if succeeds {
    saved_break(old db, sheet_id, seen.value.id) is some(was)
      and saved_break(db, sheet_id, seen.value.id) == Break { ..was, is_handover_asked: is_asked }
  }

  claim keeps_other_breaks(old db, db, sheet_id, seen.value.id)

  access.check_acts_for(
    user,
    seen.value.relief,
    "You can only hand over a break that you're covering.",
  )
  var open = open_sheet.to_change(db, sheet_id, tx.now)
  held = coming_break(open, seen)
  open.sheet.book(seen.value.id, Break { ..held, is_handover_asked: is_asked }) catch refusal {
    fail wording.refused(db, open, refusal)
  }

  verb = if is_asked { "asked to hand over" } else { "is still covering" }
  line = "{name_of(db, held.relief)} {verb} {wording.describe(db, open, seen.value.id)}."
  open.save(edit db, edit tx, News(line, tell: [held.relief]))
}

export mutation reassign(
  _: Staff,
  edit db: State,
  edit tx: Tx,
  sheet_id: SheetId,
  seen: Seen<Booking>,
  relief: Text,
) {
  claim if succeeds {
    saved_break(old db, sheet_id, seen.value.id) is some(was)
      and saved_break(db, sheet_id, seen.value.id)
        == Break { lane: was.lane, span: was.span, relief }
  }

  claim keeps_other_breaks(old db, db, sheet_id, seen.value.id)

  var open = open_sheet.to_change(db, sheet_id, tx.now)
  (id, held) = (seen.value.id, coming_break(open, seen))
  cover.confirm(edit open, id, held.given_to(relief)) catch refusal {
    fail wording.refused(db, open, refusal)
  }

  line = wording.reassigned(db, open, id, held.relief)
  open.save(edit db, edit tx, News(line, tell: [id.collector]))
}

// Returns the break that was seen, provided that it hasn't changed or begun.
fn coming_break(open: OpenSheet, seen: Seen<Booking>) -> Break {
  id = seen.value.id
  held =
    open.sheet.breaks.get(id) else fail calls.not_found("That break is no longer on the sheet.")
  seen.check_unchanged(Booking(id, held))
  if open.has_begun(id) { fail calls.invalid(wording.has_begun) }
  held
}
