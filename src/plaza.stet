// The plaza's name, time zone and layout.
import calls { Edit }
import tzdata
import server/backend { Tx, User }
import ../share/shifts { SheetId }
import ./access
import ./board { progress_of }
import ./cover
import ./layout { Layout }
import ./open_sheet
import ./open_sheet { OpenSheet }
import ./state { Plaza, PlazaName, State }
import ./wording

pub data Details { name: PlazaName, zone: Text, layout: Layout }

fn Details.new(plaza: Plaza) -> Details {
  Details { name: plaza.name, zone: plaza.zone, layout: plaza.layout }
}

export query show(_user: User, db: State) -> Details { Details(db.plaza) }

export query zones(_user: User) -> List<Text> { tzdata.names() }

export mutation change(user: User, edit db: State, edit tx: Tx, change: Edit<Details>) -> Details {
  access.check_admin(user)
  Details { name, zone, layout } = change.over(Details(db.plaza))
  if tzdata.load(zone) is none {
    fail calls.invalid("Choose a time zone, such as America/Chicago.", field: "zone")
  }

  db.plaza = Plaza { name, zone, layout }
  for id in open_sheet.unfinished(db, tx.now) { lay_out(edit db, edit tx, id) }
  Details(db.plaza)
}

// Gives a sheet the plaza's layout. A shift that's under way keeps its own if the new one doesn't
// fit, since the breaks that are in the way may already have been taken.
fn lay_out(edit db: State, edit tx: Tx, id: SheetId) {
  was = open_sheet.to_read(db, id, tx.now)
  var open = copy was
  open.sheet.set_layout(db.plaza.layout) catch refusal {
    if open.time.stage() is :under_way { return }
    reason = wording.explain(db, open, refusal)
    fail calls.invalid("{wording.shift_name(id)}: {reason} Change that sheet first.")
  }

  if comes_too_late(was, open) { return }
  open.save(edit db, edit tx, "The plaza's layout was changed.")
}

// A layout can fit the plan and still come too late for a shift that's under way. A relief may
// already have had to set out, or a drawer swap may now begin or end on the other side of the
// present minute.
fn comes_too_late(was: OpenSheet, open: OpenSheet) -> Bool {
  if open.sheet.layout.is_as_quick_as(was.sheet.layout) { return false }
  for id, held in open.sheet.breaks {
    if progress_of(open, held) != progress_of(was, held) { return true }
    if open.has_begun(id) { continue }
    cover.check_lead_time(open.sheet, id, held, open.time.now) catch _ { return true }
  }

  false
}
