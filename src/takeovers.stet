// A stand-in takes over the rest of a relief's shift: their hours, and every break that's to come.
import calls
import server/backend { Now, Staff, Tx }
import ../share/allowance { BreakId, count_of }
import ../share/shifts { SheetId, Span }
import ./access
import ./account { name_of }
import ./board { Named }
import ./cover
import ./duty
import ./duty_rules { is_needed_at }
import ./history { News }
import ./open_sheet { OpenSheet }
import ./reach_rules { is_in_reach, stays_in_reach }
import ./roles { Role }
import ./sheet { Refusal }
import ./state { database, key_of, State }
import ./takeover_rules { can_make_new_stops, is_taken_over, passes_breaks }
import ./wording

// The hours and the number of breaks that would pass, and every other relief at the plaza, by name.
pub data Preview { hours: List<Span>, breaks: Int, stand_ins: List<StandIn> }

// `obstacle` says why they can't take over, if they can't.
pub data StandIn { relief: Named, obstacle: Text? = none }

// This saves nothing and holds nothing.
export query preview(_: Staff, now: Now, sheet_id: SheetId, relief: Text) -> Preview {
  db = database.state()
  open = open_sheet.to_read(db, sheet_id, now)
  others = database.members()
    .list().items
    .filter(it => it.role == Role.relief.rank() and not it.disabled and it.id != relief)
  Preview {
    hours: duty.from_now_on(open, relief),
    breaks: open.coming_cover(relief).size,
    stand_ins: others.map(it => tried(db, open, relief, it.id)).sorted_by(it => it.relief.name[..]),
  }
}

fn tried(db: State, open: OpenSheet, relief: Str, stand_in: Str) -> StandIn {
  named = board.named(db, stand_in)
  _ = taken_over(db, open, relief, stand_in) catch error {
    return StandIn { relief: named, obstacle: error.message }
  }

  StandIn { relief: named }
}

// This goes by the sheet as it now is, and not as it was shown. Returns how many breaks passed.
export mutation confirm(
  _: Staff,
  edit db: State,
  edit tx: Tx,
  sheet_id: SheetId,
  relief: Text,
  stand_in: Text,
) -> Int {
  spec before = open_sheet.to_read(old db, sheet_id, old tx.now)
  claim if fails {
    identical(db, old db)
  } else {
    is_taken_over(before, db.sheets.row(key_of(sheet_id)) else before.sheet, relief, stand_in)
  }

  claim db.sheets.differs_only_at((old db).sheets, key_of(sheet_id))

  access.check_works_as(tx, stand_in, :relief)
  was = open_sheet.to_change(db, sheet_id, tx.now)
  open = taken_over(db, was, relief, stand_in)
  prove identical(open.slower, open.sheet.layout.slowed_to(db.plaza.layout))
  prove every id, held in open.sheet.breaks {
    was.sheet.breaks.get(id) == held or is_in_reach(open, id, held)
  }

  open.save(edit db, edit tx, news_of(db, was, open, relief, stand_in))
  prove identical(db.sheets.row(key_of(sheet_id)), some(open.sheet))
  was.coming_cover(relief).size
}

// Returns the sheet as the takeover would leave it. Every break needs a relief who can get there,
// and none may be canceled or moved, so one that the stand-in can't make stops all of it.
fn taken_over(db: State, was: OpenSheet, relief: Str, stand_in: Str) -> OpenSheet {
  claim if succeeds {
    identical(result, OpenSheet { ..was, sheet: result.sheet })
      and is_taken_over(was, result.sheet, relief, stand_in)
      and result.sheet != was.sheet
  }

  if stand_in == relief { fail calls.invalid("A relief can't be their own stand-in.") }
  if not duty.has_any_to_come(was, relief) {
    fail calls.invalid("{name_of(db, relief)} has no hours left to take over.")
  }

  var open = copy was
  duty.add_hours(edit open, stand_in, duty.from_now_on(was, relief)) catch _ {
    panic("more hours strand no break")
  }

  pass_breaks(db, edit open, relief, stand_in)
  prove every minute: Int {
    is_needed_at(open, relief, minute) == is_needed_at(was, relief, minute)
  }

  spec passed = open
  duty.end_hours(edit open, relief) catch _ { panic("they have no cover left to come") }
  prove every id, held in open.sheet.breaks {
    was.sheet.breaks.get(id) == held or is_in_reach(open, id, held)
  } by {
    stays_in_reach(passed, open.sheet, id)
  }

  prove open.sheet.hours_of(relief) != was.sheet.hours_of(relief)
  open
}

// This takes the earliest first, so that each stop is reached from the one before it.
fn pass_breaks(db: State, edit open: OpenSheet, relief: Str, stand_in: Str) {
  proved require relief != stand_in
  claim identical(open, OpenSheet { ..old open, sheet: open.sheet })
  claim open.sheet.differs_only_in_breaks((old open).sheet)
  claim if succeeds {
    passes_breaks(old open, open.sheet, relief, stand_in)
      and can_make_new_stops(old open, open.sheet)
  }

  coming = open.coming_cover(relief)
  for done, id in coming {
    invariant identical(open, OpenSheet { ..old open, sheet: open.sheet })
    invariant open.sheet.differs_only_in_breaks((old open).sheet)
    invariant every other: BreakId {
      if coming[..done].has(other) and (old open).sheet.breaks.get(other) is some(held) {
        open.sheet.breaks.get(other) == held.given_to(stand_in)
      } else {
        open.sheet.breaks.get(other) == (old open).sheet.breaks.get(other)
      }
    }

    invariant can_make_new_stops(old open, open.sheet)

    spec before = open
    wanted = open.sheet.breaks[id].given_to(stand_in)
    cover.confirm(edit open, id, wanted) catch refusal {
      problem = "{name_of(db, stand_in)} can't take over {wording.describe(db, open, id)}."
      fail calls.invalid("{problem} {why_not(db, open, refusal)}")
    }

    prove every other, held in open.sheet.breaks {
      (old open).sheet.breaks.get(other) == held or is_in_reach(open, other, held)
    } by {
      stays_in_reach(before, open.sheet, other)
    }
  }
}

// The stand-in has just been given the hours, so it would mislead to say that it's outside them.
fn why_not(db: State, open: OpenSheet, refusal: Refusal) -> Text {
  if refusal is :off_duty {
    return "There isn't time to walk there from the office and back."
  }

  wording.explain(db, open, refusal)
}

// Both reliefs are told of every break that passed, and each collector of their own.
fn news_of(db: State, was: OpenSheet, open: OpenSheet, relief: Str, stand_in: Str) -> News {
  (timeline, passed) = (was.time.timeline, was.coming_cover(relief))
  change = "{name_of(db, stand_in)} is standing in for {name_of(db, relief)}"
  times = duty.from_now_on(was, relief).map(span => timeline.times(span)).join(" and ")
  headline = "{change}, {times}. {count_of(passed.size)} passed"
  var news = News("{headline}."), stops = List<Text>(), own_breaks = List<(Text, Text)>()
  for id in passed {
    held = open.sheet.breaks[id]
    clock = timeline.clock(held.span.from)
    stops.push("{clock} in lane {held.lane}")
    own_breaks.push((id.collector, "{id.kind.title} at {clock}"))
  }

  route = if stops.is_empty() { "{headline}." } else { "{headline}: {stops.join(", ")}." }
  news.tell_in_words(stand_in, route)

  // They may have a break to finish.
  left = duty.from_now_on(open, relief).last()
  ending = if left is some(span) { " Your hours end at {timeline.clock(span.to)}." } else { "" }
  news.tell_in_words(relief, route + ending)
  news.tell_lists("{change}, and covers your", own_breaks)
  news
}
