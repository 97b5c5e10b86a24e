// The sheet's history, and this person's notices.
import locale
import ../../share/shifts { SheetId }
import ../../src/history

// A notice names its shift, unless that's the one whose sheet is on the screen.
pub view Notices(sheet_id: SheetId? = none) {
  live notices = Server.history.notices()

  if @notices?.last() is some(last) {
    <div class="callout notices" role="status">
      <ul>
        for notice in @notices else [] {
          about = notice.sheet_id
          <li>
            if sheet_id != about {
              <b>"{locale.date(about.day, :month_and_day)}, {about.shift.name}: "</b>
            }
            "{notice.text} "
            <span class="muted">"By {notice.by}"</span>
          </li>
        }
      </ul>
      <button class="small" on.click={await Server.history.dismiss(last.id)}>"Got it"</button>
    </div>
  }
}

pub view HistoryCard(sheet_id: SheetId) {
  live entries = Server.history.recent(sheet_id)

  <section class="card panel" aria-label="Latest changes">
    <h2>"Latest changes"</h2>
    if @entries?.is_empty() == true {
      <p class="muted">"Nobody has written on this sheet yet."</p>
    } else {
      <ol class="history" tabindex="0" aria-label="Changes, newest first">
        for entry in @entries else [] {
          <li><span>{entry.text}</span> <small class="muted">"{entry.by}, {entry.time}"</small></li>
        }
      </ol>
    }
  </section>
}
