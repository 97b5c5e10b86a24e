// Says which shift a sheet is for, and leads to the others.
import icons { Icon }
import locale
import router
import ../../share/shifts { SheetId, Shift }
import ../../src/board { Board }

fn address(id: SheetId) -> Href { "/sheets/{id.day}/{id.shift.name}" }

pub view SheetHeader(board: Board) {
  live timeline = board.timeline
  live id = board.id

  <title>"{@id.shift.title}, {locale.date(@id.day, :month_and_day)}"</title>
  <header class="row">
    <hgroup>
      <h1>"{@id.shift.title} shift" <StageBadge board={board}/></h1>
      <p>
        "{board.plaza} · {locale.date(@id.day, :full)} · "
        "{@timeline.clock(0)}–{@timeline.clock(@timeline.length)} {board.zone}"
      </p>
    </hgroup>
    <nav class="row end" aria-label="Shifts">
      if @id != board.current { <a class="button" href="/">"Back to now"</a> }
      if @id.previous() is some(previous) {
        <a class="button icon" href={address(previous)} aria-label="Previous shift">
          <Icon name={icons.chevron_left}/>
        </a>
      }
      <input
        type="date"
        aria-label="Day"
        value={@id.day}
        on.change={router.push(address(SheetId { day: value, shift: @id.shift }))}
      />
      if @id.next() is some(next) {
        <a class="button icon" href={address(next)} aria-label="Next shift">
          <Icon name={icons.chevron_right}/>
        </a>
      }
    </nav>
  </header>
}

view StageBadge(board: Board) {
  match board.stage {
    :under_way => <span class="badge success">"Now {board.timeline.clock(board.now)}"</span>
    :coming => <span class="badge">"Not started"</span>
    :ended => <span class="badge">"Ended"</span>
    :too_far_ahead => <span class="badge warning">"Not open yet"</span>
  }
}
