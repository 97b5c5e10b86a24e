// The hours that reliefs sign up to cover.
import calls
import server/backend { Tx, User }
import ../share/shifts { longest_shift, SheetId, Span }
import ./access
import ./account { name_of }
import ./layout { Layout, office }
import ./open_sheet
import ./open_sheet { OpenSheet }
import ./sheet { are_in_order, Break, Sheet }
import ./slower_rules { keeps_what_fits }
import ./slower_times
import ./state { key_of, State }
import ./wording

const not_yours = "You can only change your own hours."

// Any part of the span that has passed is left out.
export mutation sign_up(
  user: User,
  edit db: State,
  edit tx: Tx,
  sheet_id: SheetId,
  relief: Text,
  span: Span,
) {
  access.check_acts_for(user, relief, not_yours)
  access.check_works_as(tx, relief, :relief)
  var open = open_sheet.to_change(db, sheet_id, tx.now)
  if span.to > open.time.timeline.length { fail calls.invalid("The shift ends before that.") }

  added = part_from(span, open.time.now) else fail calls.invalid("Those hours have already passed.")
  add_hours(edit open, relief, [added]) catch refusal { fail wording.refused(db, open, refusal) }
  news = "{name_of(db, relief)} signed up for {open.time.timeline.times(added)}."
  open.save(edit db, edit tx, news, tell: [relief])
}

export mutation withdraw(
  user: User,
  edit db: State,
  edit tx: Tx,
  sheet_id: SheetId,
  relief: Text,
  span: Span,
) {
  claim if (old db).sheets.row(key_of(sheet_id)) is some(was)
      and db.sheets.row(key_of(sheet_id)) is some(sheet) {
    now = (old db).time_of(key_of(sheet_id), old tx.now).now
    keeps_what_fits(was, sheet, was.layout.slowed_to(db.plaza.layout), relief, now)
  }

  claim if succeeds and db.sheets.row(key_of(sheet_id)) is some(sheet) {
    now = (old db).time_of(key_of(sheet_id), old tx.now).now
    has_given_up(sheet, relief, max(span.from, now), span.to)
  }

  access.check_acts_for(user, relief, not_yours)
  var open = open_sheet.to_change(db, sheet_id, tx.now)
  removed = part_from(span, free_from(open, relief))
    else fail calls.invalid("Those hours have passed, or are needed to finish a break.")

  note_kept(edit open, relief, span.from)
  cut_hours(edit open, relief, removed) catch refusal { fail wording.refused(db, open, refusal) }
  prove has_given_up(open.sheet, relief, max(span.from, open.time.now), span.to)
  news = "{name_of(db, relief)} withdrew from {open.time.timeline.times(removed)}."
  open.save(edit db, edit tx, news, tell: [relief])
}

fn cut_hours(edit open: OpenSheet, relief: Str, removed: Span) {
  was = copy open.sheet
  open.sheet.set_hours(relief, without(was.hours_of(relief), removed))
  slower_times.check_still_fit(was, open, relief)
}

// Records that a relief is withdrawn from the minute `from` on, though they have a break to finish.
fn note_kept(edit open: OpenSheet, relief: Str, from: Int) {
  claim changes_only_hours(old open, open, relief)
  claim identical(open.sheet.hours, (old open).sheet.hours)
  claim every minute in max(from, open.time.now)..free_from(old open, relief) {
    is_on(open.sheet.withdrawn_from(relief), minute)
  }

  (first, is_free) = (max(from, open.time.now), free_from(open, relief))
  if first >= is_free { return }
  kept = Span { from: first, to: is_free }
  open.sheet.set_withdrawn(relief, joined(open.sheet.withdrawn_from(relief), kept))
}

// Ends the hours that a relief kept for a break, now that it's been canceled. Any that the walk to
// a later break has come to need are left.
pub fn drop_kept(edit open: OpenSheet, relief: Str) {
  claim changes_only_hours(old open, open, relief)

  for span in open.sheet.withdrawn_from(relief) {
    invariant changes_only_hours(old open, open, relief)

    spare = part_from(span, free_from(open, relief)) else continue
    var shorter = copy open
    cut_hours(edit shorter, relief, spare) catch _ { continue }
    open = shorter
  }
}

// Hours that a relief only needs to finish a break don't count, since they can't give those up.
pub fn has_any_to_come(open: OpenSheet, relief: Str) -> Bool {
  claim result == any minute: Int {
    is_on(open.sheet.hours_of(relief), minute) and not is_needed_at(open, relief, minute)
  }

  is_free = free_from(open, relief)
  prove every span in open.sheet.hours_of(relief) {
    is_on(open.sheet.hours_of(relief), span.to - 1)
      and is_needed_at(open, relief, span.to - 1) == (span.to <= is_free)
  }

  open.sheet.hours_of(relief).any(span => is_free < span.to)
}

pub fn from_now_on(open: OpenSheet, relief: Str) -> List<Span> {
  claim every minute: Int {
    is_on(result, minute)
      == (is_on(open.sheet.hours_of(relief), minute) and open.time.now <= minute)
  }

  open.sheet.hours_of(relief).filter_map(span => part_from(span, open.time.now))
}

// Signs a relief up for these hours, besides their own.
pub fn add_hours(edit open: OpenSheet, relief: Str, added: [Span]) {
  claim changes_only_hours(old open, open, relief)
  claim if succeeds {
    every minute: Int {
      is_on(open.sheet.hours_of(relief), minute)
        == (is_on((old open).sheet.hours_of(relief), minute) or is_on(added, minute))
    }
  }

  for done, span in added {
    invariant changes_only_hours(old open, open, relief)
    invariant every minute: Int {
      is_on(open.sheet.hours_of(relief), minute)
        == (is_on((old open).sheet.hours_of(relief), minute) or is_on(added[..done], minute))
    }

    open.sheet.set_hours(relief, joined(open.sheet.hours_of(relief), span))
    open.sheet.set_withdrawn(relief, without(open.sheet.withdrawn_from(relief), span))
  }
}

// Withdraws from all that's left of a relief's hours.
pub fn end_hours(edit open: OpenSheet, relief: Str) {
  claim succeeds == every id, held in (old open).sheet.breaks {
    held.relief != relief or (old open).has_begun(id)
  }

  claim changes_only_hours(old open, open, relief)
  claim if succeeds {
    every minute: Int {
      is_on(open.sheet.hours_of(relief), minute)
        == (is_on((old open).sheet.hours_of(relief), minute)
          and is_needed_at(old open, relief, minute))
    }
  }

  claim if succeeds {
    has_given_up(open.sheet, relief, open.time.now, longest_shift)
  }

  note_kept(edit open, relief, 0)
  whole_shift = Span { from: 0, to: longest_shift }
  removed = part_from(whole_shift, free_from(open, relief)) else return
  open.sheet.set_hours(relief, without(open.sheet.hours_of(relief), removed))
}

// The first minute at which a relief's hours could end. If a break of theirs has begun, they have
// to finish it and walk back to the office.
fn free_from(open: OpenSheet, relief: Str) -> Int {
  claim result >= open.time.now
  claim is_needed_at(open, relief, result - 1)
  claim every id, held in open.sheet.breaks {
    held.relief != relief or open.has_begun(id) == (back_at(open.sheet.layout, held) <= result)
  }

  layout = open.sheet.layout
  var is_back = open.time.now
  for id, held in open.sheet.breaks {
    invariant is_back >= open.time.now and is_needed_at(open, relief, is_back - 1)
    invariant every other, stop in open.sheet.breaks {
      stop.relief != relief
        or if open.has_begun(other) {
          _rest.has(other) or back_at(layout, stop) <= is_back
        } else {
          is_back < back_at(layout, stop)
        }
    }

    if held.relief == relief and open.has_begun(id) {
      is_back = max(is_back, held.release(layout) + layout.walk(held.lane, office))
    }
  }

  is_back
}

fn part_from(span: Span, minute: Int) -> Span? {
  if minute < span.to { Span { from: max(span.from, minute), to: span.to } } else { none }
}

// Spans that touch become one, so that the relief needn't go back to the office between them.
fn joined(spans: [Span], added: Span) -> List<Span> {
  proved require are_in_order(spans)
  claim are_in_order(result)
  claim every minute: Int {
    is_on(result, minute) == (is_on(spans, minute) or added.has(minute))
  }

  var apart = List<Span>(), whole = added
  for at, span in spans {
    invariant are_in_order(apart) and come_before(apart, spans[at..])
    invariant whole.from <= added.from and added.to <= whole.to
    invariant whole.to == added.to or come_before([whole], spans[at..])
    invariant every kept in apart { kept.to < whole.from or whole.to < kept.from }

    if span.to < added.from or added.to < span.from {
      apart.push(span)
    } else {
      whole = Span { from: min(whole.from, span.from), to: max(whole.to, span.to) }
    }
  }

  apart.push(whole)
  apart.sorted_by(span => span.from)
}

fn without(spans: [Span], removed: Span) -> List<Span> {
  proved require are_in_order(spans)
  claim are_in_order(result)
  claim every minute: Int {
    is_on(result, minute) == (is_on(spans, minute) and not removed.has(minute))
  }

  claim every span in result { span.to <= removed.from or removed.to <= span.from }
  claim every span in spans { keeps_start(result, span, removed.from) }

  var left = List<Span>()
  for at, span in spans {
    invariant are_in_order(left) and come_before(left, spans[at..])

    invariant every done in spans[..at] { keeps_start(left, done, removed.from) }

    if span.from < removed.from {
      left.push(Span { from: span.from, to: min(span.to, removed.from) })
    }

    if part_from(span, removed.to) is some(rest) { left.push(rest) }
  }

  left
}

// The minute has passed, or is one in which they finish a break that has begun and walk back.
pub spec fn is_needed_at(open: OpenSheet, relief: Str, minute: Int) -> Bool {
  (layout, now) = (open.sheet.layout, open.time.now)
  minute < now or any _, held in open.sheet.breaks {
    held.relief == relief and held.span.from - layout.swap <= now and minute < back_at(layout, held)
  }
}

pub spec fn is_on(spans: [Span], minute: Int) -> Bool {
  any span in spans { span.from <= minute < span.to }
}

// No new break can use any of these minutes: each is gone from their hours, or marked as withdrawn.
pub spec fn has_given_up(sheet: Sheet, relief: Str, from: Int, to: Int) -> Bool {
  every minute in from..to {
    not is_on(sheet.hours_of(relief), minute) or is_on(sheet.withdrawn_from(relief), minute)
  }
}

spec fn changes_only_hours(was: OpenSheet, open: OpenSheet, relief: Str) -> Bool {
  identical(open, OpenSheet { ..was, sheet: open.sheet })
    and open.sheet.differs_only_in_hours_and_breaks(was.sheet)
    and identical(open.sheet.breaks, was.sheet.breaks)
    and every other: Text {
      other == relief or open.sheet.has_same_hours(was.sheet, other)
    }
}

spec fn come_before(earlier: [Span], later: [Span]) -> Bool {
  every first in earlier {
    every second in later { first.to < second.from }
  }
}

spec fn back_at(layout: Layout, held: Break) -> Int {
  held.span.to + layout.swap + layout.walk(held.lane, office)
}

// The part of the span that's before this minute is still in one piece.
spec fn keeps_start(spans: [Span], span: Span, minute: Int) -> Bool {
  minute <= span.from
    or any kept in spans { kept.from == span.from and kept.to == min(span.to, minute) }
}
