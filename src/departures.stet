// Takes people off the coming sheets when they leave the plaza or change their role, so that no
// break is left with a relief who won't be there.
import calls
import server/backend { Tx }
import ../share/shifts { SheetId }
import ./access
import ./account { name_of }
import ./hours
import ./lanes
import ./open_sheet
import ./state { State }
import ./wording

// This fails if one of them has promised cover that hasn't begun. Their own coming breaks are given
// back.
pub fn take_off_sheets(edit db: State, edit tx: Tx) {
  for id in open_sheet.unfinished(db, tx.now) {
    for person in misplaced(db, tx, id) { take_off_sheet(edit db, edit tx, id, person) }
  }
}

// Lists those who are on this sheet for a job that they no longer have.
fn misplaced(db: State, tx: Tx, id: SheetId) -> List<Text> {
  sheet = open_sheet.to_read(db, id, tx.now).sheet
  sheet.posts.keys().filter(person => not access.works_as(tx, person, :collector))
    + sheet.hours.keys().filter(person => not access.works_as(tx, person, :relief))
}

fn take_off_sheet(edit db: State, edit tx: Tx, id: SheetId, person: Str) {
  var open = open_sheet.to_read(db, id, tx.now)
  if not access.works_as(tx, person, :collector) { lanes.take_off(edit open, person) }
  if not access.works_as(tx, person, :relief) {
    hours.end_hours(edit open, person) catch refusal {
      fail calls.invalid("{wording.shift_name(id)}: {wording.explain(db, open, refusal)}")
    }
  }

  open.save(edit db, edit tx, "{name_of(db, person)} was taken off the sheet.", tell: [person])
}
