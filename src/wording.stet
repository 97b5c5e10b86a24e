// Puts a sheet's refusals into words, with people's names and the times on the plaza's clock.
import calls { CallError }
import ../share/allowance { BreakId }
import ../share/shifts { SheetId }
import ./account { name_of }
import ./open_sheet { OpenSheet }
import ./sheet { Refusal }
import ./state { State }

pub const has_begun = "That break has already begun, so it can't be changed."

pub fn refused(db: State, open: OpenSheet, refusal: Refusal) -> CallError {
  calls.invalid(explain(db, open, refusal))
}

pub fn explain(db: State, open: OpenSheet, refusal: Refusal) -> Text {
  match refusal {
    :no_such_lane => "The plaza has no such lane."
    :lane_taken(collector) => "{name_of(db, collector)} already has that lane."
    :too_soon => "That's too soon for a relief to get there."
    :nobody_on_duty => "No relief has signed up for that time, counting the walk there and back."
    :all_busy => "Every relief on duty is covering another break then, or is too far away."
    :off_duty => "That's outside the relief's hours, counting the walk there and back."
    :relief_busy(id) =>
      "{relief_of(db, open, id)} can't make both this and {describe(db, open, id)}."
    :walking_back(relief, until) => "{name_of(db, relief)} can't be back at the office from the shift before until {open.time.timeline.clock(until)}."
    :overlaps(id) => "That would run into {describe(db, open, id)}."
    :capped(cap) if cap.limit == 0 => "Nobody may be away {open.time.timeline.times(cap.span)}."
    :capped(cap) => "Only {cap.limit} may be away at once {open.time.timeline.times(cap.span)}, and that time is full."
    :too_many_at(minute) => "That's lower than the {open.sheet.away_at(minute)} already confirmed for {open.time.timeline.clock(minute)}. Move or cancel a break first."
    :lane_in_use(lane) => "Lane {lane} is in use."
    :stranded(id) => "{relief_of(db, open, id)} could no longer make {describe(db, open, id)}."
    :promised(id) => "{relief_of(db, open, id)} has promised to cover {describe(db, open, id)}. The supervisor has to reassign it first."
  }
}

// Follows the refusal of a move, so that nobody thinks that they've lost the break.
pub fn what_is_kept(open: OpenSheet, id: BreakId) -> Text {
  held = open.sheet.breaks.get(id) else return ""
  " The break is still at {open.time.timeline.clock(held.span.from)}."
}

// Says who has the break now. `from` is the relief who had it.
pub fn reassigned(db: State, open: OpenSheet, id: BreakId, from: Str) -> Text {
  change = "from {name_of(db, from)} to {relief_of(db, open, id)}"
  "{describe(db, open, id)} was reassigned {change}."
}

pub fn shift_name(id: SheetId) -> Text { "{id.shift.title} of {id.day}" }

// As in "Ann's 09:15 break in lane 3".
pub fn describe(db: State, open: OpenSheet, id: BreakId) -> Text {
  held = open.sheet.breaks[id]
  "{name_of(db, id.collector)}'s {open.time.timeline.clock(held.span.from)} break in lane {held.lane}"
}

fn relief_of(db: State, open: OpenSheet, id: BreakId) -> Text {
  name_of(db, open.sheet.breaks[id].relief)
}
