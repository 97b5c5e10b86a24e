// A shift that's under way may keep an older layout than the plaza's. A relief then has to make
// each walk and swap in the slower of the two times, which the sheet itself knows nothing about.
import ../share/allowance { BreakId }
import ./layout { Layout, office }
import ./open_sheet { OpenSheet }
import ./rounds
import ./sheet { Break, Refusal, Sheet }
import ./slower_rules { can_get_to, can_go_on, fits, keeps_what_fits }

pub fn check_fit(sheet: Sheet, slower: Layout, id: BreakId, wanted: Break) {
  claim succeeds == fits(sheet, slower, id, wanted)

  if obstacle_before(sheet, slower, id, wanted) is some(refusal) { fail refusal }
  if obstacle_after(sheet, slower, id, wanted) is some(refusal) { fail refusal }
}

pub fn is_out_of_reach(sheet: Sheet, slower: Layout, id: BreakId, held: Break) -> Bool {
  claim result != can_get_to(sheet, slower, id, held)

  obstacle_before(sheet, slower, id, held) is not none
}

// Fails if new hours leave a relief too little time to get to a coming break, or to go on from one,
// where they had enough on the sheet as it `was`.
pub fn check_still_fit(was: Sheet, open: OpenSheet, relief: Str) {
  claim succeeds == keeps_what_fits(was, open.sheet, open.slower, relief, open.time.now)

  (sheet, slower) = (open.sheet, open.slower)
  for id, held in sheet.breaks {
    if held.relief != relief or held.has_begun(sheet.layout, open.time.now) { continue }
    if obstacle_before(was, slower, id, held) is none
        and obstacle_before(sheet, slower, id, held) is not none {
      fail Refusal.promised(id)
    }

    if obstacle_after(was, slower, id, held) is none
        and obstacle_after(sheet, slower, id, held) is not none {
      fail Refusal.promised(id)
    }
  }
}

// Says why the break's relief can't get to it in time, if they can't.
fn obstacle_before(sheet: Sheet, slower: Layout, id: BreakId, wanted: Break) -> Refusal? {
  claim (result is none) == can_get_to(sheet, slower, id, wanted)

  previous = rounds.stop_before(sheet, id, wanted)
  if previous is some(stop) and not has_time(slower, stop.held, wanted) {
    return :relief_busy(stop.id)
  }

  hours = try sheet.hours_during(wanted)
  if previous is some(stop) and hours.has(stop.held.span.from) { return none }
  sets_out = wanted.arrival(slower) - slower.walk(office, wanted.lane)
  if sets_out < hours.from { :off_duty } else { none }
}

// Says why they can't go on from it in time, if they can't.
fn obstacle_after(sheet: Sheet, slower: Layout, id: BreakId, wanted: Break) -> Refusal? {
  claim (result is none) == can_go_on(sheet, slower, id, wanted)

  next = rounds.stop_after(sheet, id, wanted)
  if next is some(stop) and not has_time(slower, wanted, stop.held) { return :relief_busy(stop.id) }

  hours = try sheet.hours_during(wanted)
  if next is some(stop) and hours.has(stop.held.span.from) { return none }
  is_back = wanted.release(slower) + slower.walk(wanted.lane, office)
  if hours.to < is_back { :off_duty } else { none }
}

fn has_time(slower: Layout, first: Break, second: Break) -> Bool {
  second.arrival(slower) - first.release(slower) >= slower.walk(first.lane, second.lane)
}
