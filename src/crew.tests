// The people in a scene, and the calls that they make most. A scene starts just after 09:00 on
// Monday 2027-03-01, three hours into the morning shift, at a plaza with the usual layout.
import calls { ExportCall }
import test_tabs { BrowserTab }
import server/scenarios { TestClient }
import ../share/shifts { Minute, SheetId, Span }
import ./board { Board }
import ./calendar { sheet_of }
import ./hours
import ./lanes
import ./layout { Place }
import ./people { invited }
import ./roles { Role }

pub data Worker { client: TestClient, id: Text }

pub fn morning() -> SheetId { sheet_of("2027-03-01", :morning) }

// The minute of the morning shift at which the clock shows this.
pub fn at(hour: Int, minute: Int = 0) -> Minute { (hour - 6) * 60 + minute }

pub fn worker(name: Str, role: Role) -> Worker {
  (client, id) = invited(name, role)
  Worker { client, id }
}

pub fn supervisor() -> Worker { worker("Sue", :supervisor) }

pub fn collector(name: Str, lane: Place) -> Worker {
  hired = worker(name, :collector)
  hired.send(Server.lanes.take_lane(morning(), hired.id, lane))
  hired
}

pub fn relief(name: Str, span: Span) -> Worker {
  hired = worker(name, :relief)
  hired.send(Server.hours.sign_up(morning(), hired.id, span))
  hired
}

pub fn Worker.send<T: Owned>(self, call: ExportCall<T>) -> T { @client.send(call) }
pub fn Worker.open(self) -> BrowserTab { @client.open_tab("/") }
pub fn Worker.board(self) -> Board { @send(Server.board.show(morning())) }
