// The supervisor's caps on how many collectors may be away at once.
import calls { Seen }
import time
import server/backend { Staff, Tx }
import ../share/allowance { Cap, Limit }
import ../share/shifts { SheetId, Span }
import ./history { News }
import ./open_sheet { OpenSheet }
import ./state { State, UsualCaps }
import ./sweeps { only_trims }
import ./wording

const most_caps = 8

// This replaces a cap that has the same span. Where two caps overlap, both apply.
export mutation set(
  _: Staff,
  edit db: State,
  edit tx: Tx,
  sheet_id: SheetId,
  span: Span,
  limit: Limit,
) {
  var open = open_sheet.to_change(db, sheet_id, tx.now)
  if span.to > open.time.timeline.length { fail calls.invalid("The shift ends before that.") }

  put(edit db, edit tx, edit open, Cap { span, limit })
}

export mutation adjust(
  _: Staff,
  edit db: State,
  edit tx: Tx,
  sheet_id: SheetId,
  seen: Cap,
  limit: Limit,
) {
  var open = open_sheet.to_change(db, sheet_id, tx.now)
  check_still_set(open, seen)
  put(edit db, edit tx, edit open, Cap { ..seen, limit })
}

fn put(edit db: State, edit tx: Tx, edit open: OpenSheet, added: Cap) {
  var caps = open.sheet.caps.filter(cap => cap.span != added.span)
  if caps.size >= most_caps {
    fail calls.invalid("A shift can have up to {most_caps} caps.")
  }

  caps.push(added)
  caps.sort_by(cap => cap.span.from)
  open.sheet.set_caps(caps) catch refusal { fail wording.refused(db, open, refusal) }
  open.save(edit db, edit tx, News("{added.text()} {open.time.timeline.times(added.span)}."))
}

export mutation lift(_: Staff, edit db: State, edit tx: Tx, sheet_id: SheetId, seen: Cap) {
  var open = open_sheet.to_change(db, sheet_id, tx.now)
  check_still_set(open, seen)
  caps = open.sheet.caps.filter(cap => cap != seen)
  open.sheet.set_caps(caps) catch refusal { fail wording.refused(db, open, refusal) }
  open.save(edit db, edit tx, News("The cap for {open.time.timeline.times(seen.span)} was lifted."))
}

fn check_still_set(open: OpenSheet, seen: Cap) {
  if not open.sheet.caps.has(seen) {
    fail calls.invalid("That cap has just been changed or lifted.")
  }
}

// Has every shift of this kind begin with this sheet's caps. Coming sheets that have none of their
// own change too. Returns the days of those that couldn't, since too much is confirmed.
export mutation make_usual(
  _: Staff,
  edit db: State,
  edit tx: Tx,
  sheet_id: SheetId,
  seen: Seen<List<Cap>>,
) -> List<time.Date> {
  source = open_sheet.to_change(db, sheet_id, tx.now)
  seen.check_unchanged(source.sheet.caps)

  var usual = UsualCaps { caps: source.sheet.caps, change: source.time.timeline.change }
  for id in open_sheet.unfinished(db, tx.now) {
    invariant only_trims(old db, db, tx.now)

    var open = open_sheet.to_read(db, id, tx.now)
    if id.kind_name() != sheet_id.kind_name() or has_own_caps(db, open) { continue }
    open.sheet.set_caps(usual.placed_on(open.time.timeline)) catch _ {
      usual.skipped[id.day] = open.sheet.caps
      continue
    }

    open.save(edit db, edit tx, News("The caps are now the usual ones for a {id.kind_name()}."))
  }

  db.usual_caps.put(sheet_id.kind_name(), usual)
  usual.skipped.keys()
}

fn has_own_caps(db: State, open: OpenSheet) -> Bool {
  usual = db.usual_caps.get(open.id.kind_name())
  open.sheet.caps != db.caps_for(open.id) and usual?.skipped.get(open.id.day) != open.sheet.caps
}
