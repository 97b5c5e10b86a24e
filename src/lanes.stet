// Who works which lane in a shift.
import server/backend { Tx, User }
import ../share/shifts { SheetId }
import ./access
import ./layout { Place }
import ./open_sheet
import ./state { State }
import ./wording

const not_yours = "You can only change your own lane."

export mutation take_lane(
  user: User,
  edit db: State,
  edit tx: Tx,
  sheet_id: SheetId,
  collector: Text,
  lane: Place,
) {
  access.check_acts_for(user, collector, not_yours)
  access.check_works_as(tx, collector, :collector)
  var open = open_sheet.to_change(db, sheet_id, tx.now)
  open.sheet.post(collector, lane) catch refusal { fail wording.refused(db, open, refusal) }
  open.save(edit db)
}

export mutation leave(user: User, edit db: State, edit tx: Tx, sheet_id: SheetId, collector: Text) {
  access.check_acts_for(user, collector, not_yours)
  var open = open_sheet.to_change(db, sheet_id, tx.now)
  open.sheet.unpost(collector)
  open.save(edit db)
}
