// Tests of how a sheet has changed, for `State.rules`. A sheet is none until it's first saved.
import ../share/allowance { BreakId }
import ./layout { Layout }
import ./sheet { Break, Sheet }

pub fn keeps_others_lanes(person: Str, was: Sheet?, now: Sheet?) -> Bool {
  agree_except(person, was?.posts else Map(), now?.posts else Map())
}

pub fn keeps_others_hours(person: Str, was: Sheet?, now: Sheet?) -> Bool {
  agree_except(person, was?.hours else Map(), now?.hours else Map())
    and agree_except(person, was?.withdrawn else Map(), now?.withdrawn else Map())
}

pub fn keeps_others_breaks(person: Str, was: Sheet?, now: Sheet?) -> Bool {
  (before, after) = (breaks_of(was), breaks_of(now))
  before.all((id, held) => id.collector == person or is_kept(person, held, after.get(id)))
    and after.all((id, _) => id.collector == person or before.has(id))
}

// All that its relief may do to a break is ask to hand it over.
fn is_kept(person: Str, held: Break, after: Break?) -> Bool {
  kept = after else return false
  kept == held
    or (held.relief == person
      and kept == Break { ..held, is_handover_asked: kept.is_handover_asked })
}

// A request for a handover is its relief's, so it stands for as long as they have that break.
pub fn keeps_others_requests(person: Str, was: Sheet?, now: Sheet?) -> Bool {
  before = breaks_of(was)
  breaks_of(now).all((id, held) => {
    had_asked = before.get(id) is some(earlier)
      and earlier.relief == held.relief
      and earlier.is_handover_asked
    held.relief == person or held.is_handover_asked == had_asked
  })
}

pub fn keeps_begun_breaks(minute: Int, was: Sheet?, now: Sheet?, may_cancel: Bool) -> Bool {
  (before, after) = (was else return true, breaks_of(now))
  before.breaks.all((id, held) => {
    minute < held.span.from - before.layout.swap
      or after.get(id) == held
      or (may_cancel and not after.has(id))
  })
}

// Only a break whose time is new is tested, so that a later release can change how long one lasts.
pub fn has_proper_times(shift_length: Int, was: Sheet?, now: Sheet?) -> Bool {
  before = breaks_of(was)
  breaks_of(now).all((id, held) => {
    (from, to) = (held.span.from, held.span.to)
    before.get(id)?.span == held.span
      or (to - from == id.kind.minutes and from % 5 == 0 and to <= shift_length)
  })
}

// The two can only part if the break or its collector has moved.
pub fn keeps_breaks_with_collectors(minute: Int, was: Sheet?, now: Sheet?) -> Bool {
  (before, posts_before) = (breaks_of(was), was?.posts else Map())
  after = now else return true
  after.breaks.all((id, held) => {
    post = after.posts.get(id.collector)
    post == held.lane
      or held.span.from - after.layout.swap <= minute
      or (before.get(id)?.lane == held.lane and posts_before.get(id.collector) == post)
  })
}

// Tests each break that has a new time, lane or relief. `obeys` is also given the changed sheet,
// and its slower times.
pub fn all_new_stops(
  plaza: Layout,
  was: Sheet?,
  now: Sheet?,
  obeys: fn(Sheet, Layout, BreakId, Break) -> Bool,
) -> Bool {
  (before, after) = (breaks_of(was), now else return true)
  slower = after.layout.slowed_to(plaza)
  after.breaks.all((id, held) => {
    (before.get(id) is some(earlier) and is_same_stop(earlier, held))
      or obeys(after, slower, id, held)
  })
}

// The code has its own `Break.is_same_stop`. They're kept apart so that one slip can't change both.
fn is_same_stop(a: Break, b: Break) -> Bool {
  a.lane == b.lane and a.span == b.span and a.relief == b.relief
}

fn breaks_of(sheet: Sheet?) -> Map<BreakId, Break> { sheet?.breaks else Map() }

fn agree_except<T: Equal>(person: Str, before: Map<Text, T>, after: Map<Text, T>) -> Bool {
  before.all((id, value) => id == person or after.get(id) == value)
    and after.all((id, _) => id == person or before.has(id))
}
