// A sheet that has been taken out of the store, together with the time at the plaza.
import calls
import server/backend { Tx }
import ../share/allowance { BreakId }
import ../share/shifts { SheetId }
import ./calendar { ShiftTime }
import ./history { News }
import ./layout { Layout }
import ./overruns { Overruns }
import ./sheet { Break, Sheet }
import ./state { id_of, key_of, State }
import ./sweeps { is_unfinished, keeps_history }

// `slower` has the times that reliefs go by. They're the sheet's own, unless it has kept an older
// layout than the plaza's. A break begins and ends by the sheet's own either way.
pub data OpenSheet {
  id: SheetId,
  time: ShiftTime,
  sheet: Sheet,
  slower: Layout,
  overruns: Overruns,
}

pub fn to_read(db: State, id: SheetId, now: Moment) -> OpenSheet {
  sheet = db.sheets.get(key_of(id)) else blank_sheet(db, id)
  slower = sheet.layout.slowed_to(db.plaza.layout)
  time = calendar.shift_time(db.plaza.zone, id, now)
  OpenSheet { id, time, sheet, slower, overruns: db.overruns_into(key_of(id), now) }
}

fn blank_sheet(db: State, id: SheetId) -> Sheet {
  var sheet = Sheet(db.plaza.layout)
  sheet.set_caps(db.caps_for(id)) catch _ { panic("a sheet with no breaks is under any cap") }
  sheet
}

pub fn to_change(db: State, id: SheetId, now: Moment) -> OpenSheet {
  open = to_read(db, id, now)
  match open.time.stage() {
    :ended => fail calls.invalid("That shift has ended, so its sheet can't be changed.")
    :too_far_ahead =>
      fail calls.invalid("A sheet opens {calendar.days_ahead} days before its shift.")
    :coming | :under_way => open
  }
}

// Lists the saved sheets whose shifts haven't ended, earliest first.
pub fn unfinished(db: State, now: Moment) -> List<SheetId> {
  claim every id in result { is_unfinished(db, id, now) }

  current = calendar.shift_at(db.plaza.zone, now)
  saved = db.sheets.all().from(key_of(current)).keys().map(key => id_of(key))
  saved.filter(id => calendar.shift_time(db.plaza.zone, id, now).stage() != :ended)
}

// For a claim that holds a changed sheet to the times that applied when it was opened.
pub spec fn OpenSheet.with_sheet(self, sheet: Sheet) -> OpenSheet { OpenSheet { ..self, sheet } }

pub fn OpenSheet.has_begun(self, id: BreakId) -> Bool {
  @sheet.breaks.get(id) is some(held) and held.has_begun(@sheet.layout, @time.now)
}

// Lists the relief's breaks that haven't begun, earliest first.
pub fn OpenSheet.coming_cover(self, relief: Str) -> List<BreakId> {
  claim every id: BreakId {
    result.has(id) == (@sheet.breaks.get(id)?.relief == relief and not @has_begun(id))
  }

  coming = @sheet.breaks.filter((id, held) => held.relief == relief and not @has_begun(id))
  coming.keys().sorted_by(id => coming[id].span.from)
}

// Saves the sheet and records the news. The reliefs of any break that has moved or gone are told it
// too. If nothing has changed, nothing is said.
pub fn OpenSheet.save(self, edit db: State, edit tx: Tx, take news: News) {
  claim identical(db.plaza, (old db).plaza) and keeps_history(old db, db)
  claim db.sheets.differs_only_at((old db).sheets, key_of(@id))
  claim identical(db.sheets, (old db).sheets) or identical(db.sheets.row(key_of(@id)), some(@sheet))
  claim every id: BreakId { saved_break(db, @id, id) == @sheet.breaks.get(id) }
  claim if db.sheets.row(key_of(@id)) is some(saved) {
    every relief: Text { saved.has_same_hours(@sheet, relief) }
  }

  was = to_read(db, @id, tx.now)
  if @sheet == was.sheet { return }
  db.sheets.put(key_of(@id), @sheet)
  for relief in rerouted(was.sheet, @sheet) { news.tell(relief) }
  history.record(edit db, edit tx, @id, news)
}

// Lists the old and the new relief of each break that's no longer the stop that it was.
fn rerouted(was: Sheet, now: Sheet) -> List<Text> {
  var reliefs = List<Text>()
  for id, held in was.breaks {
    if now.breaks.get(id) is some(kept) {
      if kept.is_same_stop(held) { continue }
      reliefs.push(kept.relief)
    }

    reliefs.push(held.relief)
  }

  reliefs
}

// The mutations that are about one break say what they do with these two.
pub spec fn saved_break(db: State, sheet_id: SheetId, id: BreakId) -> Break? {
  (try db.sheets.row(key_of(sheet_id))).breaks.get(id)
}

pub spec fn keeps_other_breaks(
  before: State,
  after: State,
  sheet_id: SheetId,
  id: BreakId,
) -> Bool {
  after.sheets.differs_only_at(before.sheets, key_of(sheet_id)) and every other: BreakId {
    other == id or saved_break(after, sheet_id, other) == saved_break(before, sheet_id, other)
  }
}
