// The hours that reliefs sign up to cover.
import calls
import server/backend { Tx, User }
import ../share/shifts { SheetId, Span }
import ./access
import ./layout { office }
import ./open_sheet
import ./open_sheet { OpenSheet }
import ./state { State }
import ./wording

const not_yours = "You can only change your own hours."
const have_passed = "Those hours have already passed."

// Any part of the span that has passed is left out.
export mutation sign_up(
  user: User,
  edit db: State,
  edit tx: Tx,
  sheet_id: SheetId,
  relief: Text,
  span: Span,
) {
  access.check_acts_for(user, relief, not_yours)
  access.check_works_as(tx, relief, :relief)
  var open = open_sheet.to_change(db, sheet_id, tx.now)
  if span.to > open.time.timeline.length { fail calls.invalid("The shift ends before that.") }

  added = part_from(span, open.time.now) else fail calls.invalid(have_passed)
  spans = joined(open.sheet.hours_of(relief), added)
  open.sheet.set_hours(relief, spans) catch refusal { fail wording.refused(db, open, refusal) }
  open.save(edit db)
}

export mutation withdraw(
  user: User,
  edit db: State,
  edit tx: Tx,
  sheet_id: SheetId,
  relief: Text,
  span: Span,
) {
  access.check_acts_for(user, relief, not_yours)
  var open = open_sheet.to_change(db, sheet_id, tx.now)
  if span.to <= open.time.now { fail calls.invalid(have_passed) }

  give_up(edit open, relief, span) catch refusal { fail wording.refused(db, open, refusal) }
  open.save(edit db)
}

// Takes a span out of a relief's hours. What has passed stays, and so does the time that they need
// to finish a break that has begun and walk back to the office.
pub fn give_up(edit open: OpenSheet, relief: Str, span: Span) {
  (layout, now) = (copy open.sheet.layout, open.time.now)
  var is_back = now
  for _, held in open.sheet.breaks {
    if held.relief == relief and held.has_begun(layout, now) {
      is_back = max(is_back, held.release(layout) + layout.walk(held.lane, office))
    }
  }

  removed = part_from(span, is_back) else return
  open.sheet.set_hours(relief, without(open.sheet.hours_of(relief), removed))
}

fn part_from(span: Span, minute: Int) -> Span? {
  if minute < span.to { Span { from: max(span.from, minute), to: span.to } } else { none }
}

// Spans that touch become one, so that the relief needn't go back to the office between them.
fn joined(spans: [Span], added: Span) -> List<Span> {
  var apart = List<Span>(), whole = added
  for span in spans {
    if span.to < added.from or added.to < span.from {
      apart.push(span)
    } else {
      whole = Span { from: min(whole.from, span.from), to: max(whole.to, span.to) }
    }
  }

  apart.push(whole)
  apart.sorted_by(span => span.from)
}

fn without(spans: [Span], removed: Span) -> List<Span> {
  var left = List<Span>()
  for span in spans {
    if span.from < removed.from {
      left.push(Span { from: span.from, to: min(span.to, removed.from) })
    }

    if part_from(span, removed.to) is some(rest) { left.push(rest) }
  }

  left
}
