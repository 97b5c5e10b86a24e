// What has been done on each sheet, and notices for those whose plans someone else has changed.
import server/backend { Now, Tx, User }
import ../share/shifts { SheetId }
import ./account { name_of }
import ./calendar
import ./state { Entry, key_of, Notice, State }

const shown_entries = 40

// All that's said about one change: a line for the sheet's history, and at most one notice for each
// person. A notice that has no words of its own repeats the line.
pub type News { line: Text, notices: Map<Text, Text?> }

pub fn News.new(line: Str, tell: [Text] = []) -> News {
  News { line, notices: Map.of(tell, person => (person, none)) }
}

// Tells someone the line, unless they're the one who made the change, or have words of their own.
pub fn News.tell(edit self, person: Str) {
  if not @notices.has(person) { @notices[person] = none }
}

// Tells someone these words instead, even if they made the change.
pub fn News.tell_in_words(edit self, person: Str, words: Text) { @notices[person] = some(words) }

// Each item is for one person. Everyone who has any is told `opening`, and then theirs in order.
pub fn News.tell_lists(edit self, opening: Str, items: [(Text, Text)]) {
  var lists = Map<Text, List<Text>>()
  for (person, item) in items { lists.get_or_insert(person, []).push(item) }
  for person, own in lists { @tell_in_words(person, "{opening} {own.join(", ")}.") }
}

pub fn record(edit db: State, edit tx: Tx, sheet_id: SheetId, news: News) {
  (day, shift) = key_of(sheet_id)
  id = tx.new_id()
  db.history.insert((day, shift, id), Entry { text: news.line, by: tx.user_id, at: tx.now })
  for person, words in news.notices {
    if words is none and person == tx.user_id { continue }
    db.notices.put((person, id), Notice { sheet_id, text: words else news.line, by: tx.user_id })
  }
}

pub data ShownEntry { key id: Text, text: Text, by: Text, time: Text }

// Gives the newest first.
export query recent(_user: User, db: State, sheet_id: SheetId) -> List<ShownEntry> {
  rows = db.history.all().under(key_of(sheet_id)).reversed().limit(shown_entries).to_list()
  rows.map(((key, entry)) => ShownEntry {
    id: key.2,
    text: entry.text,
    by: name_of(db, entry.by),
    time: calendar.stamp(db.plaza.zone, entry.at),
  })
}

pub data ShownNotice { key id: Text, sheet_id: SheetId, text: Text, by: Text }

// Gives the user's own notices, oldest first. One about a shift that has ended is no longer news.
export query notices(user: User, db: State, now: Now) -> List<ShownNotice> {
  var shown = List<ShownNotice>()
  for (key, notice) in db.notices.all().under(user.id).to_list() {
    if is_past(db, notice, now) { continue }
    (sheet_id, by) = (notice.sheet_id, name_of(db, notice.by))
    shown.push(ShownNotice { id: key.1, sheet_id, text: notice.text, by })
  }

  shown
}

// Removes the user's notices that the page has shown, and clears away any that are no longer news.
export mutation dismiss(user: User, edit db: State, edit tx: Tx, shown: List<Text>) {
  for (key, notice) in db.notices.all().under(user.id).to_list() {
    if shown.has(key.1) or is_past(db, notice, tx.now) { db.notices.remove(key) }
  }
}

fn is_past(db: State, notice: Notice, now: Moment) -> Bool {
  calendar.shift_time(db.plaza.zone, notice.sheet_id, now).stage() is :ended
}
