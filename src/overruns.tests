// A longer crossing can keep a relief out past the end of one shift, and into their hours on the
// next. Here Raj works both, and his last break of the morning is Ann's at 13:25 in lane 10.
import test_tabs { css }
import server/scenarios { wait }
import ../share/shifts { Minute, SheetId }
import ./account { signed_in }
import ./breaks
import ./calendar { sheet_of }
import ./crew { at, collector, relief, Worker }
import ./hours
import ./main { play }
import ./plaza { change_plaza }
import ./sheet { span }

fn afternoon() -> SheetId { sheet_of("2027-03-01", :afternoon) }

// Returns Raj and Bo, who is in lane 1 in the afternoon, at 12:00. Raj's hours then begin at
// `from`.
fn at_noon(from: Minute = 0) -> (Worker, Worker) {
  raj = Worker { ..relief("Raj", span(at(9), at(14))), sheet: afternoon() }
  _ = collector("Ann", 10).book(at(13, minute: 25), kind: :second_rest)
  raj.send(Server.hours.sign_up(afternoon(), raj.id, span(from, 480)))
  bo = collector("Bo", 1, sheet: afternoon())
  wait(3h)
  (raj, bo)
}

// At 15 minutes, Raj is back at the office at 14:07.
fn set_walk(minutes: Int) {
  change_plaza(signed_in("admin"), plaza => { plaza.layout.lanes[5].crossing = minutes })
}

fn first_open(bo: Worker) -> Minute? {
  openings = bo.send(Server.breaks.openings(afternoon(), bo.own(:first_rest)))
  openings.first_where(it => it.offer is not none)?.start
}

const walking_back = "Raj can't be back at the office from the shift before until 14:07."

test "a time is closed until its relief can get there from the shift before" with scenarios {
  play(() => {
    (_, bo) = at_noon()
    expect first_open(bo) == 5
    set_walk(15)
    expect first_open(bo) == 15
    for start in [5, 10] { expect bo.book(start) fails e and e.message == walking_back }
    _ = bo.book(15)
    expect bo.board().breaks.all(it => not it.may_be_late)
  })
}

test "it stays closed once the shift before has ended" with scenarios {
  play(() => {
    (_, bo) = at_noon(from: 5)
    set_walk(15)
    wait(121m)
    expect first_open(bo) == 15
    expect bo.book(10) fails e and e.message == walking_back
  })
}

test "a break that was confirmed earlier stays, and is marked until the walk is set back"
    with scenarios, test_tabs {
  play(() => {
    (raj, bo) = at_noon()
    _ = bo.book(5)
    set_walk(15)
    (own, reliefs) = (bo.open(), raj.open())
    expect bo.breaks() == ["14:05 Bo lane 1 by Raj"]
    expect own.texts(css(".ticket .badge.danger")) == ["Relief may be late"]
    expect reliefs.texts(css(".stop small"))
      == ["For Bo. Leave the office by 14:07 to get there at 14:09."]

    set_walk(4)
    wait(2s)
    expect not own.screen().contains("Relief may be late")
    expect reliefs.texts(css(".stop small")) == ["For Bo. Leave the office by 14:01."]
  })
}
