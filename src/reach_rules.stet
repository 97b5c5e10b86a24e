// What a break has to obey as it's given a time, a lane or a relief, beyond the rules that every
// Sheet keeps. Claims and rules are made of these. The code doesn't call them, so that one slip
// can't change both.
import ../share/allowance { BreakId }
import ./layout { Layout, office }
import ./lead_time { has_lead_time }
import ./open_sheet { OpenSheet }
import ./overruns { Overruns }
import ./sheet { Break, Sheet }
import ./slower_rules { can_make_last_walk, fits, only_gains_stops, still_fits }

// The whole rule. `State.rules` holds every change to each of its four parts.
pub spec fn is_in_reach(open: OpenSheet, id: BreakId, wanted: Break) -> Bool {
  has_lead_time(open.sheet, open.slower, id, wanted, open.time.now)
    and fits(open.sheet, open.slower, id, wanted, open.time.now)
    and is_still_signed_up(open.sheet, open.slower, wanted, open.time.now)
    and is_back_in_time(open.overruns, open.slower, wanted)
}

// Its relief hasn't been withdrawn from any minute that's left of the trip there and back.
pub fn is_still_signed_up(sheet: Sheet, slower: Layout, wanted: Break, now: Int) -> Bool {
  margin = slower.swap + slower.walk(office, wanted.lane)
  sheet.withdrawn_from(wanted.relief).all(span => {
    span.to <= now or span.to + margin <= wanted.span.from or wanted.span.to + margin <= span.from
  })
}

// Its relief can be back at the office from the shift before, and still get there.
pub fn is_back_in_time(overruns: Overruns, slower: Layout, wanted: Break) -> Bool {
  is_back = overruns.get(wanted.relief) else return true
  is_back <= wanted.span.from - slower.swap - slower.walk(office, wanted.lane)
}

// The opposite of "Relief may be late".
pub spec fn is_on_time(open: OpenSheet, id: BreakId, held: Break) -> Bool {
  held.span.from - open.sheet.layout.swap <= open.time.now
    or (can_make_last_walk(open.sheet, open.slower, id, held)
      and is_back_in_time(open.overruns, open.slower, held))
}

// So a mutation may confirm several breaks in turn, and test each just once.
pub proof fn stays_in_reach(was: OpenSheet, sheet: Sheet, id: BreakId) {
  claim if sheet.breaks.get(id) is some(held)
      and only_gains_stops(was.sheet, sheet, was.slower, id, held.relief, was.time.now)
      and is_in_reach(was, id, held) {
    is_in_reach(was.with_sheet(sheet), id, held)
  }

  still_fits(was.sheet, sheet, was.slower, id, was.time.now)
}
