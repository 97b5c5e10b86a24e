// A stand-in takes over the rest of a relief's shift: their hours, and every break that's to come.
import calls
import server/backend { Now, Staff, Tx }
import ../share/allowance { BreakId }
import ../share/shifts { SheetId, Span }
import ./access
import ./account { name_of }
import ./board { Named }
import ./cover
import ./dismissal { coming_cover }
import ./history
import ./hours
import ./open_sheet
import ./open_sheet { OpenSheet }
import ./roles { Role }
import ./sheet { Refusal }
import ./state { database, State }
import ./wording

// The hours and the number of breaks that would pass, and every other relief at the plaza, by name.
pub data Preview { hours: List<Span>, breaks: Int, stand_ins: List<StandIn> }

// `obstacle` says why they can't take over, if they can't.
pub data StandIn { relief: Named, obstacle: Text? = none }

// This saves nothing and holds nothing.
export query preview(_: Staff, now: Now, sheet_id: SheetId, relief: Text) -> Preview {
  db = database.state()
  open = open_sheet.to_read(db, sheet_id, now)
  others = database.members()
    .list().items
    .filter(it => it.role == Role.relief.rank() and not it.disabled and it.id != relief)
  Preview {
    hours: hours.from_now_on(open, relief),
    breaks: coming_cover(open, relief).size,
    stand_ins: others.map(it => tried(db, open, relief, it.id)).sorted_by(it => it.relief.name[..]),
  }
}

fn tried(db: State, open: OpenSheet, relief: Str, stand_in: Str) -> StandIn {
  named = board.named(db, stand_in)
  _ = taken_over(db, open, relief, stand_in) catch error {
    return StandIn { relief: named, obstacle: error.message }
  }

  StandIn { relief: named }
}

// This goes by the sheet as it now is, and not as it was shown. Returns how many breaks passed.
export mutation confirm(
  _: Staff,
  edit db: State,
  edit tx: Tx,
  sheet_id: SheetId,
  relief: Text,
  stand_in: Text,
) -> Int {
  access.check_works_as(tx, stand_in, :relief)
  was = open_sheet.to_change(db, sheet_id, tx.now)
  open = taken_over(db, was, relief, stand_in)

  passed = coming_cover(was, relief)
  times = hours.from_now_on(was, relief).map(span => was.time.timeline.times(span)).join(" and ")
  headline = "{name_of(db, stand_in)} is standing in for {name_of(db, relief)}, {times}."
  open.save(edit db, edit tx, "{headline} {count_of(passed)} passed.", except: [relief, stand_in])
  tell_reliefs(edit db, edit tx, open, relief, stand_in, headline, passed)
  tell_collectors(edit db, edit tx, open, relief, stand_in, passed)
  passed.size
}

// Returns the sheet as the takeover would leave it. Every break needs a relief who can get there,
// and none may be canceled or moved, so one that the stand-in can't make stops all of it.
fn taken_over(db: State, was: OpenSheet, relief: Str, stand_in: Str) -> OpenSheet {
  if stand_in == relief { fail calls.invalid("A relief can't be their own stand-in.") }
  if not hours.has_any_to_come(was, relief) {
    fail calls.invalid("{name_of(db, relief)} has no hours left to take over.")
  }

  var open = copy was
  hours.add_hours(edit open, stand_in, hours.from_now_on(was, relief)) catch _ {
    panic("more hours strand no break")
  }

  // Earliest first, so that each stop is reached from the one before it.
  for id in coming_cover(was, relief) {
    wanted = was.sheet.breaks[id].given_to(stand_in)
    cover.confirm(edit open.sheet, open.slower, id, wanted, open.time.now) catch refusal {
      problem = "{name_of(db, stand_in)} can't take over {wording.describe(db, open, id)}."
      fail calls.invalid("{problem} {why_not(db, open, refusal)}")
    }
  }

  hours.end_hours(edit open, relief) catch _ { panic("they have no cover left to come") }
  open
}

// The stand-in has just been given the hours, so it would mislead to say that it's outside them.
fn why_not(db: State, open: OpenSheet, refusal: Refusal) -> Text {
  if refusal is :off_duty {
    return "There isn't time to walk there from the office and back."
  }

  wording.explain(db, open, refusal)
}

fn count_of(passed: [BreakId]) -> Text {
  if passed.is_empty() { "No breaks" } else { passed.size.with_noun("break", "breaks") }
}

fn tell_reliefs(
  edit db: State,
  edit tx: Tx,
  open: OpenSheet,
  relief: Str,
  stand_in: Str,
  headline: Str,
  passed: [BreakId],
) {
  timeline = open.time.timeline
  stops = passed
    .map(id => open.sheet.breaks[id])
    .map(held => "{timeline.clock(held.span.from)} in lane {held.lane}")
  news = "{headline} {count_of(passed)} passed{if stops.is_empty() { "" } else { ": " }}{stops.join(", ")}."
  history.notify(edit db, edit tx, open.id, stand_in, news)

  // They may have a break to finish.
  kept = hours.from_now_on(open, relief).last()
  ending = if kept is some(span) { " Your hours end at {timeline.clock(span.to)}." } else { "" }
  history.notify(edit db, edit tx, open.id, relief, news + ending)
}

fn tell_collectors(
  edit db: State,
  edit tx: Tx,
  open: OpenSheet,
  relief: Str,
  stand_in: Str,
  passed: [BreakId],
) {
  var times = Map<Text, List<Text>>()
  for id in passed {
    clock = open.time.timeline.clock(open.sheet.breaks[id].span.from)
    times.get_or_insert(id.collector, []).push("{id.kind.title} at {clock}")
  }

  change = "{name_of(db, stand_in)} is standing in for {name_of(db, relief)}"
  for collector, own in times {
    history.notify(
      edit db,
      edit tx,
      open.id,
      collector,
      "{change}, and covers your {own.join(", ")}.",
    )
  }
}
