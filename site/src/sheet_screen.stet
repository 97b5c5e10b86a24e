// The break sheet: the grid, with a panel above it for whatever this person does.
import time
import ../../share/shifts { SheetId, Shift }
import ../../src/account { Me }
import ../../src/board { Board, BoardLane }
import ../../src/lanes
import ./break_dialog { BreakDialog }
import ./caps_card { CapsCard }
import ./collector_panel { CollectorPanel }
import ./frames { Shell }
import ./grid { Grid }
import ./legend { Legend }
import ./picking
import ./relief_panel { ReliefPanel, round_of }
import ./route_card { RouteCard }
import ./sheet_header { SheetHeader }

// This moves on to the next shift by itself.
view CurrentSheet() at "/" in Shell {
  live me = await Server.account.me()
  live board = await Server.board.show(none)

  <SheetPage key={@board.id} board={@board} me={@me}/>
}

view ChosenSheet(day: time.Date, shift: Shift) at "/sheets/{day}/{shift}" in Shell {
  live me = await Server.account.me()
  live board = await Server.board.show(SheetId { day, shift })

  <SheetPage board={@board} me={@me}/>
}

view SheetPage(board: Board, me: Me) {
  live picker = picking.picker(board, me.id)

  // Times go out of reach as the clock moves, even if nobody changes anything.
  task follow_the_clock {
    loop {
      await sleep(20s)
      Server.refresh()
    }
  }

  <main class="sheet-page">
    <SheetHeader board={board}/>
    if board.is_open and me.role is :collector {
      <CollectorPanel board={board} collector={me.id} picker={@picker}/>
    }
    if board.is_open and me.role is :relief { <ReliefPanel board={board} relief={me.id}/> }
    <Grid board={board} picker={@picker}/>
    <Legend swap={board.swap} has_openings={@picker.kind is not none}/>
    <div class="columns">
      if round_of(board, me.id) is some(round) { <RouteCard board={board} round={round}/> }
      if board.is_open and me.is_supervisor { <CapsCard board={board}/> }
    </div>
    <BreakDialog board={board} me={me}/>
  </main>
}
