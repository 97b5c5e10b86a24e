// Disabling a relief counts as the supervisor reassigning all the cover that they've promised.
import server/backend { Tx }
import ../share/allowance { BreakId }
import ../share/shifts { SheetId }
import ./account { name_of }
import ./cover
import ./duty
import ./history { News }
import ./open_sheet { OpenSheet }
import ./state { State }
import ./sweeps { is_unfinished, only_passes_on, passing_on_adds_up }
import ./wording

// Takes a relief off every sheet that hasn't ended, apart from any break that has begun.
pub fn dismiss(edit db: State, edit tx: Tx, relief: Str) {
  claim only_passes_on(old db, db, relief, old tx.now)

  for sheet_id in open_sheet.unfinished(db, tx.now) {
    invariant only_passes_on(old db, db, relief, tx.now)

    for id in open_sheet.to_read(db, sheet_id, tx.now).coming_cover(relief) {
      invariant only_passes_on(old db, db, relief, tx.now)

      spec before = db
      pass_on(edit db, edit tx, sheet_id, id, relief)
      proof passing_on_adds_up(old db, before, db, relief, tx.now)
    }

    spec before = db
    take_off_duty(edit db, edit tx, sheet_id, relief)
    proof passing_on_adds_up(old db, before, db, relief, tx.now)
  }
}

pub fn breaks_to_come(db: State, relief: Str, now: Moment) -> Int {
  sheets = open_sheet.unfinished(db, now)
  sheets.sum(id => open_sheet.to_read(db, id, now).coming_cover(relief).size)
}

// Gives the break to whichever other relief the sheet would pick, or else cancels it.
fn pass_on(edit db: State, edit tx: Tx, sheet_id: SheetId, id: BreakId, relief: Str) {
  proved require is_unfinished(db, sheet_id, tx.now)
  claim only_passes_on(old db, db, relief, old tx.now)

  var open = open_sheet.to_read(db, sheet_id, tx.now)
  held = copy open.sheet.breaks[id]
  if held.relief != relief or open.has_begun(id) { panic("coming_cover has just listed it") }
  offer = cover.best_relief(open, id, held.lane, held.span, passed_over: held.relief) catch _ {
    reason = "nobody could take it over from {name_of(db, held.relief)}"
    line = "{wording.describe(db, open, id)} was canceled, since {reason}."
    var news = News(line, tell: [id.collector])
    news.tell_in_words(tx.user_id, line)  // The supervisor couldn't know which would be canceled.
    open.sheet.cancel(id)
    open.save(edit db, edit tx, news)
    return
  }

  cover.confirm(edit open, id, held.given_to(offer.relief)) catch _ {
    panic("it has both room and cover")
  }

  line = wording.reassigned(db, open, id, held.relief)
  open.save(edit db, edit tx, News(line, tell: [id.collector]))
}

// Ends the hours of a relief whose coming breaks have all been passed on.
fn take_off_duty(edit db: State, edit tx: Tx, sheet_id: SheetId, relief: Str) {
  proved require is_unfinished(db, sheet_id, tx.now)
  claim only_passes_on(old db, db, relief, old tx.now)

  var open = open_sheet.to_read(db, sheet_id, tx.now)
  duty.end_hours(edit open, relief) catch _ { panic("they have no cover left to come") }
  line = "{name_of(db, relief)} was taken off the sheet."
  open.save(edit db, edit tx, News(line, tell: [relief]))
}
