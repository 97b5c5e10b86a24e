// Signing up for hours, and withdrawing from them.
import calls
import server/backend { Tx, User }
import ../share/shifts { SheetId, Span }
import ./access
import ./account { name_of }
import ./duty
import ./duty_rules { has_given_up }
import ./history { News }
import ./open_sheet
import ./slower_rules { keeps_what_fits }
import ./spans { part_from }
import ./state { key_of, State }
import ./wording

const not_yours = "You can only change your own hours."

// Any part of the span that has passed is left out.
export mutation sign_up(
  user: User,
  edit db: State,
  edit tx: Tx,
  sheet_id: SheetId,
  relief: Text,
  span: Span,
) {
  access.check_acts_for(user, relief, not_yours)
  access.check_works_as(tx, relief, :relief)
  var open = open_sheet.to_change(db, sheet_id, tx.now)
  if span.to > open.time.timeline.length { fail calls.invalid("The shift ends before that.") }

  added = part_from(span, open.time.now) else fail calls.invalid("Those hours have already passed.")
  duty.add_hours(edit open, relief, [added]) catch refusal {
    fail wording.refused(db, open, refusal)
  }

  line = "{name_of(db, relief)} signed up for {open.time.timeline.times(added)}."
  open.save(edit db, edit tx, News(line, tell: [relief]))
}

export mutation withdraw(
  user: User,
  edit db: State,
  edit tx: Tx,
  sheet_id: SheetId,
  relief: Text,
  span: Span,
) {
  claim if (old db).sheets.row(key_of(sheet_id)) is some(was)
      and db.sheets.row(key_of(sheet_id)) is some(sheet) {
    now = (old db).time_of(key_of(sheet_id), old tx.now).now
    keeps_what_fits(was, sheet, was.layout.slowed_to(db.plaza.layout), relief, now)
  }

  claim if succeeds and db.sheets.row(key_of(sheet_id)) is some(sheet) {
    now = (old db).time_of(key_of(sheet_id), old tx.now).now
    has_given_up(sheet, relief, max(span.from, now), span.to)
  }

  access.check_acts_for(user, relief, not_yours)
  var open = open_sheet.to_change(db, sheet_id, tx.now)
  removed = part_from(span, duty.free_from(open, relief))
    else fail calls.invalid("Those hours have passed, or are needed to finish a break.")

  duty.mark_withdrawn(edit open, relief, span.from)
  duty.cut_hours(edit open, relief, removed) catch refusal {
    fail wording.refused(db, open, refusal)
  }

  prove has_given_up(open.sheet, relief, max(span.from, open.time.now), span.to)
  line = "{name_of(db, relief)} withdrew from {open.time.timeline.times(removed)}."
  open.save(edit db, edit tx, News(line, tell: [relief]))
}
