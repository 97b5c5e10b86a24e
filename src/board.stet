// A sheet as the page draws it. Everyone who is signed in sees the same one.
import server/backend { Now, User }
import ../share/shifts { SheetId, Span, Timeline }
import ./account
import ./calendar { Stage }
import ./layout { Place }
import ./open_sheet
import ./rounds
import ./sheet { Sheet }
import ./state { State }

// `now` is the minute of the shift by the server's clock, since a booth's own may be wrong.
// `current` is the shift that's under way.
pub data Board {
  id: SheetId,
  current: SheetId,
  plaza: Text,
  zone: Text,
  timeline: Timeline,
  now: Int,
  stage: Stage,
  is_open: Bool,
  swap: Int,
  lanes: List<BoardLane>,
  rounds: List<Round>,
}

pub data Named { id: Text, name: Text }
pub data BoardLane { key number: Place, label: Text, crossing: Int, collector: Named? }

// One relief's shift. `walking` is in minutes.
pub data Round { relief: Named, hours: List<Span>, walking: Int }

// With no `sheet_id`, this shows the shift that's under way.
export query show(_user: User, db: State, now: Now, sheet_id: SheetId?) -> Board {
  current = calendar.shift_at(db.plaza.zone, now)
  open = open_sheet.to_read(db, sheet_id else current, now)
  Board {
    id: open.id,
    current,
    plaza: db.plaza.name,
    zone: db.plaza.zone,
    timeline: open.time.timeline,
    now: open.time.now,
    stage: open.time.stage(),
    is_open: open.time.stage() is :coming | :under_way,
    swap: open.sheet.layout.swap,
    lanes: lanes_of(db, open.sheet),
    rounds: open.sheet.hours.keys().map(relief => round_of(db, open.sheet, relief)),
  }
}

pub fn named(db: State, id: Str) -> Named { Named { id, name: account.name_of(db, id) } }

fn lanes_of(db: State, sheet: Sheet) -> List<BoardLane> {
  var lanes = List<BoardLane>()
  for i, lane in sheet.layout.lanes {
    collector = sheet.collector_in(i + 1).map(id => named(db, id))
    lanes.push(BoardLane { number: i + 1, label: lane.label, crossing: lane.crossing, collector })
  }

  lanes
}

fn round_of(db: State, sheet: Sheet, relief: Str) -> Round {
  Round {
    relief: named(db, relief),
    hours: sheet.hours_of(relief),
    walking: rounds.walking(sheet, relief),
  }
}
