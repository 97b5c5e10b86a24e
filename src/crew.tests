// The people in a scene, and the calls that they make most. A scene starts just after 09:00 on
// Monday 2027-03-01, three hours into the morning shift, at a plaza with the usual layout.
import calls { ExportCall, Seen }
import test_tabs { BrowserTab }
import server/scenarios { TestClient }
import ../share/allowance { BreakId, BreakKind }
import ../share/shifts { Minute, SheetId, Span }
import ./board { Board, Booking }
import ./breaks
import ./calendar { sheet_of }
import ./hours
import ./lanes
import ./layout { Place }
import ./people { invited }
import ./roles { Role }
import ./sheet { span }

// `sheet` is the one that their calls are about.
pub data Worker { client: TestClient, id: Text, sheet: SheetId = morning() }

pub fn morning() -> SheetId { sheet_of("2027-03-01", :morning) }
pub fn tomorrow() -> SheetId { sheet_of("2027-03-02", :morning) }

// The minute of the morning shift at which the clock shows this.
pub fn at(hour: Int, minute: Int = 0) -> Minute { (hour - 6) * 60 + minute }

pub fn worker(name: Str, role: Role, sheet: SheetId = morning()) -> Worker {
  (client, id) = invited(name, role)
  Worker { client, id, sheet }
}

pub fn supervisor(sheet: SheetId = morning()) -> Worker { worker("Sue", :supervisor, sheet: sheet) }

pub fn collector(name: Str, lane: Place, sheet: SheetId = morning()) -> Worker {
  hired = worker(name, :collector, sheet: sheet)
  hired.send(Server.lanes.take_lane(sheet, hired.id, lane))
  hired
}

pub fn relief(name: Str, span: Span, sheet: SheetId = morning()) -> Worker {
  hired = worker(name, :relief, sheet: sheet)
  hired.send(Server.hours.sign_up(sheet, hired.id, span))
  hired
}

// These two are on tomorrow's sheet.
pub fn raj_tomorrow() -> Worker { relief("Raj", span(at(6), at(14)), sheet: tomorrow()) }
pub fn in_lane(name: Str, lane: Place) -> Worker { collector(name, lane, sheet: tomorrow()) }

pub fn Worker.send<T: Owned>(self, call: ExportCall<T>) -> T { @client.send(call) }

pub fn Worker.open(self) -> BrowserTab {
  @client.open_tab(
    if @sheet == morning() { "/" } else { "/sheets/{@sheet.day}/{@sheet.shift.name}" }
  )
}

pub fn Worker.board(self) -> Board { @send(Server.board.show(@sheet)) }

pub fn Worker.own(self, kind: BreakKind) -> BreakId { BreakId { collector: @id, kind } }

pub fn Worker.booking(self, kind: BreakKind = :first_rest) -> Booking? {
  @board().breaks.first_where(it => it.booking.id == @own(kind))?.booking
}

// The call that claims or moves their break, from a screen that's up to date.
pub fn Worker.claiming(self, start: Minute, kind: BreakKind = :first_rest) -> ExportCall<Text> {
  Server.breaks.book(@sheet, @own(kind), Seen.of(@booking(kind)?.span), start)
}

pub fn Worker.book(self, start: Minute, kind: BreakKind = :first_rest) -> Booking {
  _ = @send(@claiming(start, kind: kind))
  @booking(kind) else panic("it wasn't booked")
}

// Lists every break on their sheet, as in "10:00 Ann lane 3 by Raj".
pub fn Worker.breaks(self) -> List<Text> {
  board = @board()
  board.breaks.map(
    it => "{board.timeline.clock(it.booking.span.from)} {it.collector} lane {it.booking.lane} by {it.relief}"
  )
}
