// The plaza's name, time zone and layout, and how its breaks are spread.
import calls { Edit }
import tzdata
import server/backend { Tx, User }
import ../share/shifts { SheetId, Span, Timeline }
import ../share/spacing { Spacing }
import ./access
import ./account { name_of }
import ./board { progress_of }
import ./calendar
import ./cover
import ./departures
import ./history { News }
import ./layout { Layout }
import ./open_sheet { OpenSheet }
import ./state { Plaza, PlazaName, State }
import ./sweeps { is_unfinished, only_lays_out }
import ./wording

pub data Details { name: PlazaName, zone: Text, layout: Layout }

fn Details.new(plaza: Plaza) -> Details {
  Details { name: plaza.name, zone: plaza.zone, layout: plaza.layout }
}

export query show(_user: User, db: State) -> Details { Details(db.plaza) }

export query zones(_user: User) -> List<Text> { tzdata.names() }

export mutation change(user: User, edit db: State, edit tx: Tx, change: Edit<Details>) -> Details {
  access.check_admin(user)
  Details { name, zone, layout } = change.over(Details(db.plaza))
  if tzdata.load(zone) is none {
    fail calls.invalid("Choose a time zone, such as America/Chicago.", field: "zone")
  }

  old_zone = copy db.plaza.zone
  db.plaza = Plaza { ..db.plaza, name, zone, layout }
  spec first = db
  for id in open_sheet.unfinished(db, tx.now) {
    invariant only_lays_out(first, db, tx.now)

    if zone != old_zone { check_new_zone(db, tx, id, old_zone) }
    lay_out(edit db, edit tx, id)
  }

  // An earlier clock, or a shorter walk back, gives someone who has left time on a sheet again.
  departures.take_off_sheets(edit db, edit tx)
  Details(db.plaza)
}

export query spacing(_user: User, db: State) -> Spacing { db.plaza.spacing }

// This is apart from `change`, which goes through the sheets and may be refused by one.
export mutation change_spacing(user: User, edit db: State, change: Edit<Spacing>) -> Spacing {
  claim identical(db.sheets, (old db).sheets)

  access.check_admin(user)
  db.plaza.spacing = change.over(db.plaza.spacing)
  db.plaza.spacing
}

// A new zone moves the present minute, so a break that was over may be still to come. It may also
// have its own nights on which the clocks change.
fn check_new_zone(db: State, tx: Tx, id: SheetId, old_zone: Str) {
  open = open_sheet.to_read(db, id, tx.now)
  if first_moved(db, open, calendar.timeline_of(old_zone, id)) is some(moved) {
    problem = "The clocks change during that shift, so {moved} would move."
    fail calls.invalid("{wording.shift_name(id)}: {problem} Change that sheet first.")
  }

  for break_id, held in open.sheet.breaks {
    is_staffed = open.sheet.posts.get(break_id.collector) == held.lane
      and access.works_as(tx, held.relief, :relief)
    if not is_staffed and not open.has_begun(break_id) {
      coming = "In that time zone, {wording.describe(db, open, break_id)} is still to come"
      problem = "{coming}, but its collector or its relief has moved on."
      fail calls.invalid("{wording.shift_name(id)}: {problem} Try again once it has begun there.")
    }
  }
}

// Names something on the sheet that's no longer at the times on the clock that it had in `was`.
fn first_moved(db: State, open: OpenSheet, was: Timeline) -> Text? {
  timeline = open.time.timeline
  if timeline == was { return none }
  for id, held in open.sheet.breaks {
    if has_moved(held.span, was, timeline) {
      return "{name_of(db, id.collector)}'s {was.clock(held.span.from)} break"
    }
  }

  for relief, spans in open.sheet.hours {
    span = spans.first_where(it => has_moved(it, was, timeline)) else continue
    return "{name_of(db, relief)}'s hours {was.times(span)}"
  }

  cap = try open.sheet.caps.first_where(it => has_moved(it.span, was, timeline))
  "the cap for {was.times(cap.span)}"
}

fn has_moved(span: Span, was: Timeline, now: Timeline) -> Bool {
  span.to > now.length
    or any minute in span.from..span.to { now.clock(minute) != was.clock(minute) }
}

// Gives a sheet the plaza's layout. A shift that's under way keeps its own if the new one doesn't
// fit, since the breaks that are in the way may already have been taken.
fn lay_out(edit db: State, edit tx: Tx, id: SheetId) {
  proved require is_unfinished(db, id, tx.now)
  claim only_lays_out(old db, db, old tx.now)

  was = open_sheet.to_read(db, id, tx.now)
  var open = copy was
  open.sheet.set_layout(db.plaza.layout) catch refusal {
    if open.time.stage() is :under_way { return }
    reason = wording.explain(db, open, refusal)
    fail calls.invalid("{wording.shift_name(id)}: {reason} Change that sheet first.")
  }

  open.slower = open.sheet.layout  // Its times are now the same as the plaza's.
  if comes_too_late(was, open) { return }
  open.save(edit db, edit tx, News("The plaza's layout was changed."))
}

// A layout can fit the plan and still come too late for a shift that's under way. A relief may
// already have had to set out, or be in a lane that's going, or a drawer swap may now begin or end
// on the other side of the present minute.
fn comes_too_late(was: OpenSheet, open: OpenSheet) -> Bool {
  if open.sheet.layout.lanes.size < was.sheet.layout.lanes.size and has_relief_out(was) {
    return true
  }

  if open.sheet.layout.is_as_quick_as(was.sheet.layout) { return false }
  for id, held in open.sheet.breaks {
    if progress_of(open, held) != progress_of(was, held) { return true }
    if open.has_begun(id) { continue }
    cover.check_lead_time(open, id, held) catch _ { return true }
  }

  false
}

// From their first hours to their last, a relief could be anywhere.
fn has_relief_out(open: OpenSheet) -> Bool {
  now = open.time.now
  open.sheet.hours.any(
    (_, spans) => spans.any(it => it.from <= now) and spans.any(it => now < it.to)
  )
}
