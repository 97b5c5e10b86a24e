// A shift that's under way may keep an older layout than the plaza's. A relief then has to make
// each walk and swap in the slower of the two times, which the sheet itself knows nothing about.
import ../share/allowance { BreakId }
import ./layout { Layout, office }
import ./open_sheet { OpenSheet }
import ./rounds
import ./sheet { Break, Refusal, Sheet }
import ./slower_rules {
  can_get_to, can_go_on, can_make_last_walk, fits, has_made_stop, keeps_what_fits,
}

pub fn check_fit(open: OpenSheet, id: BreakId, wanted: Break) {
  claim succeeds == fits(open.sheet, open.slower, id, wanted, open.time.now)

  (sheet, slower) = (open.sheet, open.slower)
  if obstacle_before(sheet, slower, id, wanted, open.time.now) is some(refusal) { fail refusal }
  if obstacle_after(sheet, slower, id, wanted) is some(refusal) { fail refusal }
}

// Whether its relief would be late for a break even if they had made the one before it.
pub fn misses_last_walk(sheet: Sheet, slower: Layout, id: BreakId, held: Break) -> Bool {
  claim result != can_make_last_walk(sheet, slower, id, held)

  obstacle_before(sheet, slower, id, held, held.span.from) is not none
}

// Fails if new hours leave a relief too little time to get to a coming break, or to go on from one,
// where they had enough on the sheet as it `was`.
pub fn check_still_fit(was: Sheet, open: OpenSheet, relief: Str) {
  claim succeeds == keeps_what_fits(was, open.sheet, open.slower, relief, open.time.now)

  for id, held in open.sheet.breaks {
    if held.relief != relief or open.has_begun(id) { continue }
    before = troubles(was, open.slower, id, held, open.time.now)
    after = troubles(open.sheet, open.slower, id, held, open.time.now)
    if any i in 0..3 { after[i] and not before[i] } { fail Refusal.promised(id) }
  }
}

// The ways in which a break may not fit. Having one of them doesn't excuse another.
fn troubles(sheet: Sheet, slower: Layout, id: BreakId, held: Break, now: Int) -> [Bool; 3] {
  [
    obstacle_before(sheet, slower, id, held, now) is not none,
    misses_last_walk(sheet, slower, id, held),
    obstacle_after(sheet, slower, id, held) is not none,
  ]
}

// Says why the break's relief can't get to it in time, if they can't. They may never get to a stop
// that's still to come, so this looks back as far as the last one that has begun.
fn obstacle_before(sheet: Sheet, slower: Layout, id: BreakId, wanted: Break, now: Int) -> Refusal? {
  claim (result is none) == can_get_to(sheet, slower, id, wanted, now)

  earlier = rounds.stops_before(sheet, id, wanted)
  begun = earlier.filter(stop => stop.held.has_begun(sheet.layout, now))
  last_made = begun.map(stop => Int(stop.held.span.from)).max() else -1
  prove every from: Int {
    from < 0 or has_made_stop(sheet, id, wanted, from, now) == (from <= last_made)
  }

  for stop in earlier {
    if stop.held.span.from >= last_made and not has_time(slower, stop.held, wanted) {
      return :relief_busy(stop.id)
    }
  }

  hours = try sheet.hours_during(wanted)
  sets_out = wanted.arrival(slower) - slower.walk(office, wanted.lane)
  if last_made < hours.from and sets_out < hours.from { :off_duty } else { none }
}

// Says why they can't go on from it in time, if they can't.
fn obstacle_after(sheet: Sheet, slower: Layout, id: BreakId, wanted: Break) -> Refusal? {
  claim (result is none) == can_go_on(sheet, slower, id, wanted)

  next = rounds.stop_after(sheet, id, wanted)
  if next is some(stop) and not has_time(slower, wanted, stop.held) { return :relief_busy(stop.id) }

  hours = try sheet.hours_during(wanted)
  if next is some(stop) and hours.has(stop.held.span.from) { return none }
  is_back = wanted.release(slower) + slower.walk(wanted.lane, office)
  if hours.to < is_back { :off_duty } else { none }
}

fn has_time(slower: Layout, first: Break, second: Break) -> Bool {
  second.arrival(slower) - first.release(slower) >= slower.walk(first.lane, second.lane)
}
