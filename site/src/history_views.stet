// The sheet's history, and this person's notices.
import icons { Icon }
import locale
import ../../share/shifts { SheetId }
import ../../src/history { ShownNotice }

// A page of notices holds about ten lines on a phone, which leaves a relief's next stop in sight.
const letters_per_page = 400
const letters_per_line = 40

// Puts the newest first. No notice is ever cut, so a long one gets a page to itself.
fn pages_of(notices: [ShownNotice]) -> List<List<ShownNotice>> {
  var pages = List<List<ShownNotice>>(), room = 0
  for notice in notices.reversed() {
    letters = notice.text.char_count() + notice.by.char_count() + letters_per_line
    if letters > room {
      pages.push([])
      room = letters_per_page
    }

    pages[pages.size - 1].push(notice)
    room -= letters
  }

  pages
}

// A notice names its shift, unless that's the one whose sheet is on the screen.
pub view Notices(sheet_id: SheetId? = none) {
  var turned_to = 0
  live notices = Server.history.notices()
  live pages = pages_of(@notices else [])
  live at = min(@turned_to, @pages.size - 1)

  task turn_to_the_newest {
    restart on @notices?.last()?.id

    @turned_to = 0
  }

  if @pages.get(@at) is some(page) {
    (newer, older) = (@pages[..@at].sum(it => it.size), @pages[@at + 1..].sum(it => it.size))
    <div class="callout notices" role="status">
      <ul>
        for notice in page {
          about = notice.sheet_id
          <li>
            if sheet_id != about {
              <b>"{locale.date(about.day, :month_and_day)}, {about.shift.name}: "</b>
            }
            "{notice.text} "
            <span class="muted">"By {notice.by}"</span>
          </li>
        }
      </ul>
      <div class="row">
        if newer > 0 {
          <button class="small newer" on.click={@turned_to = @at - 1}>
            <Icon name={icons.chevron_left}/>{newer.with_noun("newer notice", "newer notices")}
          </button>
        }
        if older > 0 {
          <button class="small older" on.click={@turned_to = @at + 1}>
            {older.with_noun("older notice", "older notices")}<Icon name={icons.chevron_right}/>
          </button>
        }
        <button class="small" on.click={await Server.history.dismiss(page.map(it => it.id))}>
          "Got it"
        </button>
      </div>
    </div>
  }
}

pub view HistoryCard(sheet_id: SheetId) {
  live entries = Server.history.recent(sheet_id)

  <section class="card panel" aria-label="Latest changes">
    <h2>"Latest changes"</h2>
    if @entries?.is_empty() == true {
      <p class="muted">"Nobody has written on this sheet yet."</p>
    } else {
      <ol class="history" tabindex="0" aria-label="Changes, newest first">
        for entry in @entries else [] {
          <li><span>{entry.text}</span> <small class="muted">"{entry.by}, {entry.time}"</small></li>
        }
      </ol>
    }
  </section>
}
