// Filling a sheet: a supervisor is shown a plan for the unclaimed breaks, and confirms all of it.
import calls
import server/backend { Now, Staff, Tx }
import ../share/allowance { BreakId }
import ../share/shifts { SheetId }
import ./account { name_of }
import ./board { Booking }
import ./breaks { span_from }
import ./cover
import ./fill_rules { adds_exactly, adds_fairly, could_be_claimed, keeps_gap }
import ./history { News }
import ./layout { Place }
import ./open_sheet { OpenSheet, saved_break }
import ./planner
import ./reach_rules { is_in_reach, stays_in_reach }
import ./sheet { Break }
import ./state { key_of, State }
import ./wording

pub data Plan {
  added: List<PlannedBreak>,  // earliest first
  left_out: List<LeftOut>,    // by lane
}

pub data PlannedBreak { booking: Booking, collector: Text, relief: Text, is_in_window: Bool }
pub data LeftOut { id: BreakId, collector: Text, lane: Place }

// This saves nothing and holds nothing.
export query plan(_: Staff, db: State, now: Now, sheet_id: SheetId) -> Plan {
  pencil = planner.plan(open_sheet.to_change(db, sheet_id, now), db.plaza.spacing)
  var added = List<PlannedBreak>(), left_out = List<LeftOut>()
  for index, need in pencil.needs {
    collector = name_of(db, need.id.collector)
    if pencil.booking(index) is some(booking) {
      is_in_window = need.window.distance(booking.span.from) == 0
      added.push(PlannedBreak {
        booking,
        collector,
        relief: name_of(db, booking.relief),
        is_in_window,
      })
    } else {
      left_out.push(LeftOut { id: need.id, collector, lane: need.lane })
    }
  }

  Plan { added: added.sorted_by(it => it.booking.span.from), left_out }
}

// Adds just the breaks that were shown, or none of them. They come from the browser, so each is
// tested as a claim by hand would be.
export mutation confirm(
  _: Staff,
  edit db: State,
  edit tx: Tx,
  sheet_id: SheetId,
  shown: List<Booking>,
) {
  spec was = open_sheet.to_read(old db, sheet_id, old tx.now)
  claim if fails {
    identical(db, old db)
  } else {
    sheet = db.sheets.row(key_of(sheet_id)) else was.sheet
    adds_exactly(was.sheet, sheet, shown) and adds_fairly(was, sheet, (old db).plaza.spacing.gap)
  }

  claim db.sheets.differs_only_at((old db).sheets, key_of(sheet_id))

  var open = open_sheet.to_change(db, sheet_id, tx.now)
  if shown.is_empty() { return }
  add_all(db, edit open, shown)
  prove open.sheet.breaks.has(shown[0].id) and not was.sheet.breaks.has(shown[0].id)
  prove open.sheet != open_sheet.to_read(db, open.id, tx.now).sheet

  open.save(edit db, edit tx, news_of(db, open, shown))
  prove identical(db.sheets.row(key_of(sheet_id)), some(open.sheet))
}

fn add_all(db: State, edit open: OpenSheet, shown: [Booking]) {
  claim identical(open, OpenSheet { ..old open, sheet: open.sheet })
  claim if succeeds {
    adds_exactly((old open).sheet, open.sheet, shown)
      and adds_fairly(old open, open.sheet, db.plaza.spacing.gap)
  }

  for done, booking in shown {
    invariant identical(open, OpenSheet { ..old open, sheet: open.sheet })
    invariant adds_exactly((old open).sheet, open.sheet, shown[..done])
    invariant adds_fairly(old open, open.sheet, db.plaza.spacing.gap)

    spec before = open
    add(db, edit open, booking)
    prove every id, held in before.sheet.breaks {
      (old open).sheet.breaks.has(id) or is_in_reach(open, id, held)
    } by {
      stays_in_reach(before, open.sheet, id)
    }
  }
}

fn add(db: State, edit open: OpenSheet, booking: Booking) {
  claim identical(open, OpenSheet { ..old open, sheet: open.sheet })
  claim open.sheet.differs_only_in_breaks((old open).sheet)
  claim every other: BreakId {
    other == booking.id or open.sheet.breaks.get(other) == (old open).sheet.breaks.get(other)
  }

  claim if succeeds {
    held = Break { lane: booking.lane, span: booking.span, relief: booking.relief }
    not (old open).sheet.breaks.has(booking.id)
      and open.sheet.breaks.get(booking.id) == held
      and could_be_claimed(old open, open.sheet, booking.id, held)
      and keeps_gap(open.sheet, booking.id, held, db.plaza.spacing.gap)
  }

  Booking { id, lane, span, relief } = booking
  name = name_of(db, id.collector)
  if open.sheet.breaks.has(id) {
    fail out_of_date("{name}'s {id.kind.title} has been claimed.")
  }

  if open.sheet.posts.get(id.collector) != lane { fail out_of_date("{name} isn't in lane {lane}.") }
  if span_from(open, id, span.from) != span {
    fail out_of_date("A break's time isn't on the grid.")
  }

  planned = "{name}'s {open.time.timeline.clock(span.from)} break"
  if open.sheet.siblings(id).any((_, held) => not db.plaza.spacing.keeps_gap(held.span, span)) {
    fail out_of_date("{planned} wouldn't keep the gap.")
  }

  book(edit open, id, Break { lane, span, relief }) catch refusal {
    fail out_of_date("{planned} no longer fits. {wording.explain(db, open, refusal)}")
  }
}

fn book(edit open: OpenSheet, id: BreakId, wanted: Break) {
  cover.check_time(open, id, wanted.lane, wanted.span)
  cover.confirm(edit open, id, wanted)
}

fn out_of_date(reason: Str) -> calls.CallError {
  calls.invalid("Nothing was saved, since the plan is out of date. {reason}")
    .with_code("out_of_date")
}

// Each collector and relief is told their new times, in order.
fn news_of(db: State, open: OpenSheet, added: [Booking]) -> News {
  var times = List<(Text, Text)>()
  for it in added.sorted_by(it => it.span.from) {
    clock = open.time.timeline.clock(it.span.from)
    times.push((it.id.collector, "{it.id.kind.title} at {clock} with {name_of(db, it.relief)}"))
    times.push((it.relief, "{clock} in lane {it.lane}"))
  }

  var news = News("The sheet was filled with {added.size.with_noun("break", "breaks")}.")
  news.tell_lists("The sheet was filled. New for you:", times)
  news
}
