// What a fill has to do to a sheet, in the words of NOTES.md. Claims are made of these.
import ../share/allowance { BreakId }
import ./board { Booking }
import ./open_sheet { OpenSheet }
import ./reach_rules { is_in_reach }
import ./sheet { Break, Sheet, waits_its_turn }

// Each break that was shown is new, and is there as it was shown. Nothing else has changed.
pub spec fn adds_exactly(was: Sheet, sheet: Sheet, shown: [Booking]) -> Bool {
  sheet.differs_only_in_breaks(was)
    and (every it in shown {
      not was.breaks.has(it.id)
        and sheet.breaks.get(it.id) == Break { lane: it.lane, span: it.span, relief: it.relief }
    })
    and every id: BreakId {
      sheet.breaks.get(id) == was.breaks.get(id) or any it in shown { it.id == id }
    }
}

// Each new break is held to the finished sheet, and not just to those that were added before it.
pub spec fn adds_fairly(was: OpenSheet, sheet: Sheet, gap: Int) -> Bool {
  every id, held in sheet.breaks {
    was.sheet.breaks.has(id)
      or (could_be_claimed(was, sheet, id, held) and keeps_gap(sheet, id, held, gap))
  }
}

// These are the rules of a claim by hand, beyond those that every Sheet keeps.
pub spec fn could_be_claimed(was: OpenSheet, sheet: Sheet, id: BreakId, held: Break) -> Bool {
  (from, to) = (held.span.from, held.span.to)
  was.sheet.posts.get(id.collector) == held.lane
    and to - from == id.kind.minutes
    and from % 5 == 0
    and to <= was.time.timeline.length
    and was.time.now < from - was.sheet.layout.swap
    and waits_its_turn(sheet, was.slower, id, held)
    and is_in_reach(was.with_sheet(sheet), id, held)
}

pub spec fn keeps_gap(sheet: Sheet, id: BreakId, held: Break, gap: Int) -> Bool {
  every other, sibling in sheet.breaks {
    other == id
      or other.collector != id.collector
      or sibling.span.to + gap <= held.span.from
      or held.span.to + gap <= sibling.span.from
  }
}
