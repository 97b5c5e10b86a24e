// What the server saves. Rows are held in memory, and each change is synced to a log on disk before
// the reply is sent.
part state_rules

import time
import server/members
import server/saved_state
import server/store
import ../share/allowance { Cap, Limit }
import ../share/shifts { ClockChange, longest_shift, SheetId, Shift, Span, Timeline }
import ../share/spacing { Spacing, usual_spacing }
import ./calendar { ShiftTime }
import ./layout { Layout }
import ./lead_time { has_lead_time }
import ./overruns { Overruns }
import ./reach_rules { is_back_in_time, is_still_signed_up }
import ./roles { Role }
import ./sheet { Sheet }
import ./sheet_changes {
  all_new_stops, has_proper_times, keeps_begun_breaks, keeps_breaks_with_collectors,
  keeps_others_breaks, keeps_others_hours, keeps_others_lanes, keeps_others_requests,
}
import ./slower_rules { fits }

// A form shows the message that follows each `where`.
pub type UserName = Text
  where not it.is_blank() and it.char_count() <= 100, "Enter a name of up to 100 characters."

pub type PlazaName = Text
  where not it.is_blank() and it.char_count() <= 40, "Enter a name of up to 40 characters."

// `zone` is the name of the time zone that its shifts go by, such as America/Chicago.
pub data Plaza { name: PlazaName, zone: Text, layout: Layout, spacing: Spacing = usual_spacing() }

// The day, and the shift's place in it.
pub type SheetKey = (time.Date, Int)

pub fn key_of(id: SheetId) -> SheetKey { (id.day, Int(id.shift)) }
pub fn id_of(key: SheetKey) -> SheetId { SheetId { day: key.0, shift: Shift.all[key.1] } }

pub data UsualCaps {
  caps: List<Cap>,

  // The days whose sheets were too full for these, with the caps that each was left with. While a
  // sheet still has those, it has none of its own.
  skipped: Map<time.Date, List<Cap>> = Map(),

  // How the clocks changed during the shift that these came from.
  change: ClockChange? = none,
}

// A rush goes by the clock, so on a night when that changes, the caps are at other minutes.
pub fn UsualCaps.placed_on(self, timeline: Timeline) -> List<Cap> {
  if @change == timeline.change { return @caps }

  source = Timeline { shift: timeline.shift, length: longest_shift, change: @change }
  var limits = Map<Span, Limit>()
  for cap in @caps {
    span = timeline.same_times(cap.span, source) else continue
    limits[span] = min(cap.limit, limits.get(span) else cap.limit)
  }

  limits.map((span, limit) => Cap { span, limit }).sorted_by(cap => cap.span.from)
}

// Something that was done on a sheet. `by` is a user's id.
pub data Entry { text: Text, by: Text, at: Moment }

// The same words, kept for someone they affect until they've read them.
pub data Notice { sheet_id: SheetId, text: Text, by: Text }

// Everyone who works at the plaza may see what's in these rows.
pub type State {
  // By user id. Show these to others, and not email addresses.
  pub names: store.Table<Text, UserName> = store.Table(),
  pub plaza: Plaza = Plaza { name: "Toll plaza", zone: "UTC", layout: layout.usual_layout() },

  // A sheet is saved once somebody writes on it.
  pub sheets: store.Table<SheetKey, Sheet> = store.Table(),
  pub usual_caps: store.Table<Text, UsualCaps> = store.Table(),  // by a shift's `kind_name`
  pub history: store.Table<(time.Date, Int, Text), Entry> = store.Table(),  // by sheet, then id
  pub notices: store.Table<(Text, Text), Notice> = store.Table(),  // by user, then id
}

pub State is store.Tables

// The caps that a sheet begins with.
pub fn State.caps_for(self, id: SheetId) -> List<Cap> {
  usual = @usual_caps.get(id.kind_name()) else return []
  usual.placed_on(calendar.timeline_of(@plaza.zone, id))
}

pub fn State.time_of(self, key: SheetKey, now: Moment) -> ShiftTime {
  calendar.shift_time(@plaza.zone, id_of(key), now)
}

pub fn State.overruns_into(self, key: SheetKey, now: Moment) -> Overruns {
  previous = key_of(id_of(key).previous() else return Map())
  sheet = @sheets.get(previous) else return Map()
  overruns.left_by(sheet, @time_of(previous, now), @plaza.layout)
}

pub const database = saved_state.Database<State>.new()

// Users sign in with an email address that they've shown is theirs. Their session is in a cookie.
pub const store_options: saved_state.Options = saved_state.Options {
  members: members.Options {
    token_transport: :cookie,
    names: :confirmed_emails,
    top_role: Role.admin.rank(),  // so that an admin who leaves can be removed by another
  },
}

pub State is saved_state.Stored {
  keeps_members = true
  keeps_jobs = true
  staff_role = Role.supervisor.rank()  // The lowest rank for an export that takes `Staff`.

  // This runs after every change, whichever mutation, job or sign-up made it. If a rule is broken,
  // nothing is saved. The groups' proofs only reach the mutations while this function has a
  // `proved require` of its own.
  fn rules(before: State, after: State, edit tx: saved_state.Tx) {
    // A new table won't compile until it's listed here, as a reminder to give it rules.
    State { names, plaza: _, sheets: _, usual_caps: _, history, notices } = after

    check_own_things(before, after, edit tx)
    check_settings(before, after, edit tx)
    check_times(before, after, edit tx)
    check_new_stops(before, after, edit tx)

    same_history = history.all_old_rows(before.history, _ => false)
    kept_history = tx.keeps_rule("the history is never rewritten", same_history)
    proved require kept_history

    // These are checked, but not proved.
    may_name = is_by_supervisor(tx)
      or names.all_changes(before.names, (member_id, _, _) => member_id == tx.user_id)
    tx.guard_rule("only a supervisor can set someone else's name", may_name)

    own_notices =
      notices.all_changes(before.notices, (key, was, _) => was is none or key.0 == tx.user_id)
    tx.guard_rule("only its reader dismisses a notice", own_notices)
    tx.guard_rule("a coming break's relief works here as one", after.has_working_reliefs(tx))
  }
}
