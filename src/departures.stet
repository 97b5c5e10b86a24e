// Takes someone off the coming sheets when they leave the plaza or change their role, so that no
// break is left with a relief who won't be there.
import calls
import server/backend { Tx }
import ./account { name_of }
import ./hours
import ./lanes
import ./open_sheet
import ./state { State }
import ./wording

// This fails if they've promised cover that hasn't begun. Their own coming breaks are given back.
pub fn take_off_sheets(edit db: State, edit tx: Tx, person: Str) {
  for id in open_sheet.unfinished(db, tx.now) {
    var open = open_sheet.to_read(db, id, tx.now)
    lanes.take_off(edit open, person)
    hours.end_hours(edit open, person) catch refusal {
      fail calls.invalid("{wording.shift_name(id)}: {wording.explain(db, open, refusal)}")
    }

    open.save(edit db, edit tx, "{name_of(db, person)} was taken off the sheet.", tell: [person])
  }
}
