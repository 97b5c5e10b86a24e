// What has been done on each sheet, and notices for those whose plans someone else has changed.
import server/backend { Now, Tx, User }
import ../share/shifts { SheetId }
import ./account { name_of }
import ./calendar
import ./state { Entry, key_of, Notice, State }

const shown_entries = 40

// `tell` has the people whom this affects. Whoever did it isn't told.
pub fn record(edit db: State, edit tx: Tx, sheet_id: SheetId, text: Str, tell: [Text]) {
  (day, shift) = key_of(sheet_id)
  id = tx.new_id()
  db.history.insert((day, shift, id), Entry { text, by: tx.user_id, at: tx.now })
  for person in tell {
    if person != tx.user_id {
      db.notices.put((person, id), Notice { sheet_id, text, by: tx.user_id })
    }
  }
}

// Leaves a notice for one person, with no entry in the history.
pub fn notify(edit db: State, edit tx: Tx, sheet_id: SheetId, person: Str, text: Str) {
  id = tx.new_id()
  db.notices.put((person, id), Notice { sheet_id, text, by: tx.user_id })
}

pub data ShownEntry { key id: Text, text: Text, by: Text, time: Text }

// Gives the newest first.
export query recent(_user: User, db: State, sheet_id: SheetId) -> List<ShownEntry> {
  rows = db.history.all().under(key_of(sheet_id)).reversed().limit(shown_entries).to_list()
  rows.map(((key, entry)) => ShownEntry {
    id: key.2,
    text: entry.text,
    by: name_of(db, entry.by),
    time: calendar.stamp(db.plaza.zone, entry.at),
  })
}

pub data ShownNotice { key id: Text, sheet_id: SheetId, text: Text, by: Text }

// Gives the user's own notices, oldest first. One about a shift that has ended is no longer news.
export query notices(user: User, db: State, now: Now) -> List<ShownNotice> {
  var shown = List<ShownNotice>()
  for (key, notice) in db.notices.all().under(user.id).to_list() {
    if is_past(db, notice, now) { continue }
    (sheet_id, by) = (notice.sheet_id, name_of(db, notice.by))
    shown.push(ShownNotice { id: key.1, sheet_id, text: notice.text, by })
  }

  shown
}

// Removes the user's notices that the page has shown, and clears away any that are no longer news.
export mutation dismiss(user: User, edit db: State, edit tx: Tx, shown: List<Text>) {
  for (key, notice) in db.notices.all().under(user.id).to_list() {
    if shown.has(key.1) or is_past(db, notice, tx.now) { db.notices.remove(key) }
  }
}

fn is_past(db: State, notice: Notice, now: Moment) -> Bool {
  calendar.shift_time(db.plaza.zone, notice.sheet_id, now).stage() is :ended
}
