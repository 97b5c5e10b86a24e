// Test helpers for the people in a scene, and the calls that they make most.
import calls { ExportCall, Seen }
import test_tabs { BrowserTab }
import server/scenarios { TestClient, wait }
import ../share/allowance { BreakId, BreakKind }
import ../share/shifts { Minute, SheetId, Span }
import ./admin { change_plaza, set_walk }
import ./board { Board, Booking }
import ./breaks { Opening }
import ./history
import ./hours
import ./lanes
import ./layout { Place }
import ./logins { invited, signed_in }
import ./roles { Role }
import ./samples { at, morning, span, tomorrow }

// `sheet` is the one that their calls are about.
pub data Worker { client: TestClient, id: Text, sheet: SheetId = morning() }

pub fn worker(name: Str, role: Role, sheet: SheetId = morning()) -> Worker {
  (client, id) = invited(name, role)
  Worker { client, id, sheet }
}

pub fn supervisor(sheet: SheetId = morning()) -> Worker { worker("Sue", :supervisor, sheet: sheet) }

pub fn collector(name: Str, lane: Place, sheet: SheetId = morning()) -> Worker {
  hired = worker(name, :collector, sheet: sheet)
  hired.send(Server.lanes.take_lane(sheet, hired.id, lane))
  hired
}

pub fn relief(name: Str, span: Span, sheet: SheetId = morning()) -> Worker {
  hired = worker(name, :relief, sheet: sheet)
  hired.send(Server.hours.sign_up(sheet, hired.id, span))
  hired
}

// Raj works all that's left of this morning, or all of tomorrow's.
pub fn raj_on_duty() -> Worker { relief("Raj", span(at(9), at(14))) }
pub fn raj_tomorrow() -> Worker { relief("Raj", span(at(6), at(14)), sheet: tomorrow()) }

pub fn collector_tomorrow(name: Str, lane: Place) -> Worker {
  collector(name, lane, sheet: tomorrow())
}

// The same person, making their calls about another sheet.
pub fn Worker.on(self, sheet: SheetId) -> Worker { Worker { ..self, sheet } }

pub fn Worker.send<T: Owned>(self, call: ExportCall<T>) -> T { @client.send(call) }

pub fn Worker.open(self) -> BrowserTab {
  @client.open_tab(
    if @sheet == morning() { "/" } else { "/sheets/{@sheet.day}/{@sheet.shift.name}" }
  )
}

pub fn Worker.board(self) -> Board { @send(Server.board.show(@sheet)) }

pub fn Worker.own(self, kind: BreakKind) -> BreakId { BreakId { collector: @id, kind } }

pub fn Worker.booking(self, kind: BreakKind = :first_rest) -> Booking? {
  @board().breaks.first_where(it => it.booking.id == @own(kind))?.booking
}

pub fn Worker.openings(self, kind: BreakKind = :first_rest) -> List<Opening> {
  @send(Server.breaks.openings(@sheet, @own(kind)))
}

// The earliest time that's open for their Rest 1.
pub fn Worker.first_open(self) -> Minute? {
  @openings().first_where(it => it.offer is not none)?.start
}

// The call that claims or moves their break, from a screen that's up to date.
pub fn Worker.claiming(self, start: Minute, kind: BreakKind = :first_rest) -> ExportCall<Text> {
  Server.breaks.book(@sheet, @own(kind), Seen.of(@booking(kind)?.span), start)
}

pub fn Worker.book(self, start: Minute, kind: BreakKind = :first_rest) -> Booking {
  _ = @send(@claiming(start, kind: kind))
  @booking(kind) else panic("it wasn't booked")
}

// Lists every break on their sheet, as in "10:00 Ann lane 3 by Raj".
pub fn Worker.breaks(self) -> List<Text> {
  board = @board()
  board.breaks.map(
    it => "{board.timeline.clock(it.booking.span.from)} {it.collector} lane {it.booking.lane} by {it.relief}"
  )
}

// Lists everyone's hours on their sheet, as in "Raj 09:00–14:00".
pub fn hours_shown(viewer: Worker) -> List<Text> {
  board = viewer.board()
  board.rounds.flat_map(
    round => round.hours.map(it => "{round.relief.name} {board.timeline.times(it)}")
  )
}

// Their notices, oldest first.
pub fn news(worker: Worker) -> List<Text> {
  worker.send(Server.history.notices()).map(notice => notice.text)
}

// Their sheet's latest changes, newest first.
pub fn changes(worker: Worker) -> List<Text> {
  worker.send(Server.history.recent(worker.sheet)).map(entry => entry.text)
}

// Returns Raj, Ann and Bo at 10:00. He has covered her rest in lane 5 at 07:00 and Bo's in lane 6
// at 07:25, and those two keep the morning on its layout.
pub fn mid_shift() -> (Worker, Worker, Worker) {
  // In this zone, a scene starts at 06:00.
  change_plaza(signed_in("admin"), plaza => { plaza.zone = "America/Sao_Paulo" })
  (raj, ann, bo) = (relief("Raj", span(at(6), at(14))), collector("Ann", 5), collector("Bo", 6))
  _ = (ann.book(at(7)), bo.book(at(7, minute: 25)))
  wait(4h)
  (raj, ann, bo)
}

// Ann's meal at 11:00 and Bo's at 11:40 are confirmed before the walk goes up to 15 minutes.
pub fn with_late_meal() -> (Worker, Worker, Worker) {
  (raj, ann, bo) = mid_shift()
  _ = (ann.book(at(11), kind: :meal), bo.book(at(11, minute: 40), kind: :meal))
  set_walk(15)
  (raj, ann, bo)
}
