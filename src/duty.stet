// Reads and changes a relief's hours on a sheet. A relief who leaves during a break stays on duty
// to finish it and walk back. Those hours are marked as withdrawn, so that no other break uses
// them.
import ../share/shifts { longest_shift, Span }
import ./duty_rules { back_at, changes_only_hours, has_given_up, is_needed_at }
import ./layout { office }
import ./open_sheet { OpenSheet }
import ./slower_times
import ./spans { is_on, joined, part_from, without }

// The first minute at which a relief's hours could end. If a break of theirs has begun, they have
// to finish it and walk back to the office.
pub fn free_from(open: OpenSheet, relief: Str) -> Int {
  claim result >= open.time.now
  claim is_needed_at(open, relief, result - 1)
  claim every id, held in open.sheet.breaks {
    held.relief != relief or open.has_begun(id) == (back_at(open.sheet.layout, held) <= result)
  }

  layout = open.sheet.layout
  var is_back = open.time.now
  for id, held in open.sheet.breaks {
    invariant is_back >= open.time.now and is_needed_at(open, relief, is_back - 1)
    invariant every other, stop in open.sheet.breaks {
      stop.relief != relief
        or if open.has_begun(other) {
          _rest.has(other) or back_at(layout, stop) <= is_back
        } else {
          is_back < back_at(layout, stop)
        }
    }

    if held.relief == relief and open.has_begun(id) {
      is_back = max(is_back, held.release(layout) + layout.walk(held.lane, office))
    }
  }

  is_back
}

// Hours that a relief only needs to finish a break don't count, since they can't give those up.
pub fn has_any_to_come(open: OpenSheet, relief: Str) -> Bool {
  claim result == any minute: Int {
    is_on(open.sheet.hours_of(relief), minute) and not is_needed_at(open, relief, minute)
  }

  is_free = free_from(open, relief)
  prove every span in open.sheet.hours_of(relief) {
    is_on(open.sheet.hours_of(relief), span.to - 1)
      and is_needed_at(open, relief, span.to - 1) == (span.to <= is_free)
  }

  open.sheet.hours_of(relief).any(span => is_free < span.to)
}

pub fn from_now_on(open: OpenSheet, relief: Str) -> List<Span> {
  claim every minute: Int {
    is_on(result, minute)
      == (is_on(open.sheet.hours_of(relief), minute) and open.time.now <= minute)
  }

  open.sheet.hours_of(relief).filter_map(span => part_from(span, open.time.now))
}

// Signs a relief up for these hours, besides their own.
pub fn add_hours(edit open: OpenSheet, relief: Str, added: [Span]) {
  claim changes_only_hours(old open, open, relief)
  claim if succeeds {
    every minute: Int {
      is_on(open.sheet.hours_of(relief), minute)
        == (is_on((old open).sheet.hours_of(relief), minute) or is_on(added, minute))
    }
  }

  for done, span in added {
    invariant changes_only_hours(old open, open, relief)
    invariant every minute: Int {
      is_on(open.sheet.hours_of(relief), minute)
        == (is_on((old open).sheet.hours_of(relief), minute) or is_on(added[..done], minute))
    }

    open.sheet.set_hours(relief, joined(open.sheet.hours_of(relief), span))
    open.sheet.set_withdrawn(relief, without(open.sheet.withdrawn_from(relief), span))
  }
}

// Fails if a coming break needs any of those hours.
pub fn cut_hours(edit open: OpenSheet, relief: Str, removed: Span) {
  was = copy open.sheet
  open.sheet.set_hours(relief, without(was.hours_of(relief), removed))
  slower_times.check_still_fit(was, open, relief)
}

// Withdraws from all that's left of a relief's hours.
pub fn end_hours(edit open: OpenSheet, relief: Str) {
  claim succeeds == every id, held in (old open).sheet.breaks {
    held.relief != relief or (old open).has_begun(id)
  }

  claim changes_only_hours(old open, open, relief)
  claim if succeeds {
    every minute: Int {
      is_on(open.sheet.hours_of(relief), minute)
        == (is_on((old open).sheet.hours_of(relief), minute)
          and is_needed_at(old open, relief, minute))
    }
  }

  claim if succeeds {
    has_given_up(open.sheet, relief, open.time.now, longest_shift)
  }

  mark_withdrawn(edit open, relief, 0)
  whole_shift = Span { from: 0, to: longest_shift }
  removed = part_from(whole_shift, free_from(open, relief)) else return
  open.sheet.set_hours(relief, without(open.sheet.hours_of(relief), removed))
}

// Records that a relief is withdrawn from the minute `from` on, though they have a break to finish.
pub fn mark_withdrawn(edit open: OpenSheet, relief: Str, from: Int) {
  claim changes_only_hours(old open, open, relief)
  claim identical(open.sheet.hours, (old open).sheet.hours)
  claim every minute in max(from, open.time.now)..free_from(old open, relief) {
    is_on(open.sheet.withdrawn_from(relief), minute)
  }

  (first, is_free) = (max(from, open.time.now), free_from(open, relief))
  if first >= is_free { return }
  withdrawn = Span { from: first, to: is_free }
  open.sheet.set_withdrawn(relief, joined(open.sheet.withdrawn_from(relief), withdrawn))
}

// Ends a relief's withdrawn hours, now that the break they were finishing has been canceled. Any
// that the walk to a later break has come to need are left.
pub fn end_withdrawn(edit open: OpenSheet, relief: Str) {
  claim changes_only_hours(old open, open, relief)

  for span in open.sheet.withdrawn_from(relief) {
    invariant changes_only_hours(old open, open, relief)

    spare = part_from(span, free_from(open, relief)) else continue
    var shorter = copy open
    cut_hours(edit shorter, relief, spare) catch _ { continue }
    open = shorter
  }
}
