// A sheet as the page draws it. Everyone who is signed in sees the same one.
import server/backend { Now, User }
import ../share/allowance { BreakId, Cap }
import ../share/shifts { SheetId, Span, step, Timeline }
import ../share/spacing { Spacing }
import ./account
import ./calendar { Stage }
import ./cover
import ./duty
import ./layout { Layout, office, Place }
import ./open_sheet { OpenSheet }
import ./rounds { Leg }
import ./sheet { Break, Sheet }
import ./state { State }

// `now` is the minute of the shift by the server's clock, since a booth's own may be wrong.
// `current` is the shift that's under way. The lanes and rounds have the slower times, and `swap`
// is the sheet's own, by which its breaks begin and end.
pub data Board {
  id: SheetId,
  current: SheetId,
  plaza: Text,
  zone: Text,
  timeline: Timeline,
  now: Int,
  stage: Stage,
  is_open: Bool,
  has_old_layout: Bool,
  swap: Int,
  spacing: Spacing,
  lanes: List<BoardLane>,
  rounds: List<Round>,
  breaks: List<BoardBreak>,  // earliest first
  caps: List<Cap>,
  has_usual_caps: Bool,
  away: List<AwayRun>,
}

pub data Named { id: Text, name: Text }

// `crossing` is the walk to this lane from the one before it.
pub data BoardLane {
  key number: Place,
  label: Text,
  crossing: Int,
  from_office: Int,
  collector: Named?,
}

// One relief's shift. `walking` is in minutes.
pub data Round {
  relief: Named,
  hours: List<Span>,
  has_hours_to_come: Bool,
  legs: List<Leg>,
  walking: Int,
}

// A break as someone saw it when they chose to cancel or reassign it.
pub data Booking { id: BreakId, lane: Place, span: Span, relief: Text }

pub fn Booking.new(id: BreakId, held: Break) -> Booking {
  Booking { id, lane: held.lane, span: held.span, relief: held.relief }
}

// A break is under way from the start of one drawer swap to the end of the other.
pub type Progress = ahead | under_way | over

pub data BoardBreak {
  booking: Booking,
  collector: Text,
  relief: Text,
  progress: Progress,
  is_handover_asked: Bool,
  may_be_late: Bool,
}

// A stretch of time in which the same number are away. `is_full` means that a cap allows no more.
pub data AwayRun { span: Span, count: Int, is_full: Bool }

// With no `sheet_id`, this shows the shift that's under way.
export query show(_user: User, db: State, now: Now, sheet_id: SheetId?) -> Board {
  current = calendar.shift_at(db.plaza.zone, now)
  open = open_sheet.to_read(db, sheet_id else current, now)

  // What the plaza becomes after a shift has no bearing on it.
  walked = if open.time.stage() is :ended { open.sheet.layout } else { open.slower }
  Board {
    id: open.id,
    current,
    plaza: db.plaza.name,
    zone: db.plaza.zone,
    timeline: open.time.timeline,
    now: open.time.now,
    stage: open.time.stage(),
    is_open: open.time.stage() is :coming | :under_way,
    has_old_layout: open.sheet.layout != db.plaza.layout,
    swap: open.sheet.layout.swap,
    spacing: db.plaza.spacing,
    lanes: lanes_of(db, open.sheet, walked),
    rounds: open.sheet.hours.keys().map(relief => round_of(db, open, walked, relief)),
    breaks: breaks_of(db, open),
    caps: open.sheet.caps,
    has_usual_caps: open.sheet.caps == db.caps_for(open.id),
    away: away_runs(open),
  }
}

pub fn named(db: State, id: Str) -> Named { Named { id, name: account.name_of(db, id) } }

fn lanes_of(db: State, sheet: Sheet, walked: Layout) -> List<BoardLane> {
  var lanes = List<BoardLane>()
  for i, lane in walked.lanes {
    collector = sheet.collector_in(i + 1).map(id => named(db, id))
    from_office = walked.walk(office, i + 1)
    lanes.push(BoardLane {
      number: i + 1,
      label: lane.label,
      crossing: lane.crossing,
      from_office,
      collector,
    })
  }

  lanes
}

fn round_of(db: State, open: OpenSheet, walked: Layout, relief: Str) -> Round {
  is_back = if open.time.stage() is :ended { none } else { open.overruns.get(relief) }
  Round {
    relief: named(db, relief),
    hours: open.sheet.hours_of(relief),
    has_hours_to_come: duty.has_any_to_come(open, relief),
    legs: rounds.legs(open.sheet, walked, relief, is_back: is_back else 0),
    walking: rounds.walking(open.sheet, walked, relief),
  }
}

fn breaks_of(db: State, open: OpenSheet) -> List<BoardBreak> {
  shown = open.sheet.breaks.map((id, held) => BoardBreak {
    booking: Booking(id, held),
    collector: account.name_of(db, id.collector),
    relief: account.name_of(db, held.relief),
    progress: progress_of(open, held),
    is_handover_asked: held.is_handover_asked and not open.has_begun(id),
    may_be_late: cover.may_be_late(open, id, held),
  })

  shown.sorted_by(it => (it.booking.span.from, it.booking.lane))
}

pub fn progress_of(open: OpenSheet, held: Break) -> Progress {
  (layout, now) = (open.sheet.layout, open.time.now)
  if held.release(layout) <= now { return :over }
  if held.has_begun(layout, now) { :under_way } else { :ahead }
}

fn away_runs(open: OpenSheet) -> List<AwayRun> {
  var runs = List<AwayRun>()
  for minute in open.time.timeline.marks(step) {
    count = open.sheet.away_at(minute)
    if count == 0 { continue }

    is_full = open.sheet.caps.any(cap => cap.span.has(minute) and count >= cap.limit)
    goes_on = runs.last() is some(last)
      and (last.span.to, last.count, last.is_full) == (minute, count, is_full)
    from = if goes_on and runs.pop() is some(last) { last.span.from } else { minute }
    runs.push(AwayRun { span: Span { from, to: minute + step }, count, is_full })
  }

  runs
}
