// The break sheet: the grid, with a panel above it for whatever this person does.
import locale
import time
import ../../share/shifts { SheetId, Shift }
import ../../src/account { Me }
import ../../src/board { Board }
import ./acting_for { ActingFor, Subject }
import ./break_dialog { BreakDialog }
import ./caps_card { CapsCard }
import ./collector_panel { CollectorPanel }
import ./frames { Shell }
import ./grid { Grid }
import ./history_views { HistoryCard, Notices }
import ./legend { Legend }
import ./picking
import ./relief_panel { ReliefPanel, round_of }
import ./route_card { RouteCard }
import ./sheet_header { SheetHeader }
import ./stand_ins { StandIns }
import ./supervisor_panel { SupervisorPanel }

// This moves on to the next shift by itself.
view CurrentSheet() at "/" in Shell {
  live me = await Server.account.me()
  live board = await Server.board.show(none)

  <SheetPage key={@board.id} board={@board} me={@me}/>
}

view ChosenSheet(day: time.Date, shift: Shift) at "/sheets/{day}/{shift}" in Shell {
  live me = await Server.account.me()
  live board = await Server.board.show(SheetId { day, shift })

  <SheetPage board={@board} me={@me}/>
}

view SheetPage(board: Board, me: Me) {
  var acting_for: Subject? = none
  live own = Subject { id: me.id, role: me.role }
  live subject = if me.is_supervisor { @acting_for else @own } else { @own }
  live picker = picking.picker(board, @subject.id)
  live is_supervising = me.is_supervisor and board.is_open

  // Times go out of reach as the clock moves, even if nobody changes anything.
  task follow_the_clock {
    loop {
      await sleep(20s)
      Server.refresh()
    }
  }

  <main class="sheet-page">
    <SheetHeader board={board}/>
    if me.is_admin and board.zone == "UTC" and locale.zone_name() != "UTC" {
      <div class="callout">
        <p>"The plaza's clock is still on UTC, so shifts may not match the time on the wall."</p>
        <a class="button small" href="/plaza">"Set the time zone"</a>
      </div>
    }
    <Notices sheet_id={board.id}/>
    if @is_supervising {
      <SupervisorPanel board={board}/>
      <ActingFor subject={@acting_for} on.choose={@acting_for = value}/>
    }
    if board.is_open and @subject.role is :collector {
      <CollectorPanel key={@subject.id} board={board} collector={@subject.id} picker={@picker}/>
    }
    if board.is_open and @subject.role is :relief {
      <ReliefPanel key={@subject.id} board={board} relief={@subject.id}/>
    }
    <Grid board={board} picker={@picker}/>
    <Legend board={board} has_openings={@picker.kind is not none}/>
    if @is_supervising { <StandIns board={board}/> }
    <div class="columns">
      if round_of(board, @subject.id) is some(round) { <RouteCard board={board} round={round}/> }
      if @is_supervising { <CapsCard board={board}/> }
      <HistoryCard sheet_id={board.id}/>
    </div>
    <BreakDialog board={board} me={me}/>
  </main>
}
