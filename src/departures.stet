// Takes people off the coming sheets when they leave the plaza or change their role, so that no
// break is left with a relief who won't be there.
import calls
import server/backend { Tx }
import ../share/shifts { SheetId }
import ./access
import ./account { name_of }
import ./duty
import ./history { News }
import ./lanes
import ./open_sheet
import ./state { key_of, State }
import ./sweeps { is_trimmed, is_unfinished, only_trims }
import ./wording

// This fails if one of them has promised cover that hasn't begun. Their own coming breaks are given
// back.
pub fn take_off_sheets(edit db: State, edit tx: Tx) {
  claim only_trims(old db, db, old tx.now)

  for id in open_sheet.unfinished(db, tx.now) {
    invariant only_trims(old db, db, tx.now)

    for person in misplaced(db, tx, id) {
      invariant only_trims(old db, db, tx.now)

      take_off_sheet(edit db, edit tx, id, person)
    }
  }
}

// Lists those who are on this sheet for a job that they no longer have.
fn misplaced(db: State, tx: Tx, id: SheetId) -> List<Text> {
  sheet = open_sheet.to_read(db, id, tx.now).sheet
  sheet.posts.keys().filter(person => not access.works_as(tx, person, :collector))
    + sheet.hours.keys().filter(person => not access.works_as(tx, person, :relief))
}

fn take_off_sheet(edit db: State, edit tx: Tx, id: SheetId, person: Str) {
  proved require is_unfinished(db, id, tx.now)
  claim only_trims(old db, db, old tx.now)

  var open = open_sheet.to_read(db, id, tx.now)
  spec was = open.sheet
  if not access.works_as(tx, person, :collector) { lanes.take_off(edit open, person) }
  if not access.works_as(tx, person, :relief) {
    duty.end_hours(edit open, person) catch refusal {
      fail calls.invalid("{wording.shift_name(id)}: {wording.explain(db, open, refusal)}")
    }
  }

  prove is_trimmed(was, open.sheet, db.time_of(key_of(id), tx.now).now)
  line = "{name_of(db, person)} was taken off the sheet."
  open.save(edit db, edit tx, News(line, tell: [person]))
}
