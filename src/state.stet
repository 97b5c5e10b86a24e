// What the server saves, and the rules that it follows. Rows are held in memory, and each change is
// synced to a log on disk before the reply is sent.
import time
import server/members
import server/saved_state
import server/store
import ../share/allowance { Cap, Limit }
import ../share/shifts { ClockChange, longest_shift, SheetId, Shift, Span, Timeline }
import ../share/spacing { Spacing, usual_spacing }
import ./calendar
import ./calendar { ShiftTime }
import ./layout { Layout }
import ./overruns
import ./overruns { Overruns }
import ./roles { Role }
import ./sheet { Sheet }
import ./sheet_changes {
  fits_slower_times, has_proper_times, keeps_begun_breaks, keeps_breaks_with_collectors,
  keeps_others_breaks, keeps_others_hours, keeps_others_lanes, keeps_others_requests,
  leaves_lead_time, spares_the_withdrawn, waits_for_overruns,
}

// A form shows the message that follows each `where`.
pub type UserName = Text
  where not it.is_blank() and it.char_count() <= 100, "Enter a name of up to 100 characters."

pub type PlazaName = Text
  where not it.is_blank() and it.char_count() <= 40, "Enter a name of up to 40 characters."

// `zone` is the name of the time zone that its shifts go by, such as America/Chicago.
pub data Plaza { name: PlazaName, zone: Text, layout: Layout, spacing: Spacing = usual_spacing() }

// The day, and the shift's place in it.
pub type SheetKey = (time.Date, Int)

pub fn key_of(id: SheetId) -> SheetKey { (id.day, Int(id.shift)) }
pub fn id_of(key: SheetKey) -> SheetId { SheetId { day: key.0, shift: Shift.all[key.1] } }

pub data UsualCaps {
  caps: List<Cap>,

  // The days whose sheets were too full for these, with the caps that each was left with. While a
  // sheet still has those, it has none of its own.
  skipped: Map<time.Date, List<Cap>> = Map(),

  // How the clocks changed during the shift that these came from.
  change: ClockChange? = none,
}

// A rush goes by the clock, so on a night when that changes, the caps are at other minutes.
pub fn UsualCaps.placed_on(self, timeline: Timeline) -> List<Cap> {
  if @change == timeline.change { return @caps }

  source = Timeline { shift: timeline.shift, length: longest_shift, change: @change }
  var limits = Map<Span, Limit>()
  for cap in @caps {
    span = timeline.same_times(cap.span, source) else continue
    limits[span] = min(cap.limit, limits.get(span) else cap.limit)
  }

  limits.map((span, limit) => Cap { span, limit }).sorted_by(cap => cap.span.from)
}

// Something that was done on a sheet. `by` is a user's id.
pub data Entry { text: Text, by: Text, at: Moment }

// The same words, kept for someone they affect until they've read them.
pub data Notice { sheet_id: SheetId, text: Text, by: Text }

// Everyone who works at the plaza may see what's in these rows.
pub type State {
  // By user id. Show these to others, and not email addresses.
  pub names: store.Table<Text, UserName> = store.Table(),
  pub plaza: Plaza = Plaza { name: "Toll plaza", zone: "UTC", layout: layout.usual_layout() },

  // A sheet is saved once somebody writes on it.
  pub sheets: store.Table<SheetKey, Sheet> = store.Table(),
  pub usual_caps: store.Table<Text, UsualCaps> = store.Table(),  // by a shift's `kind_name`
  pub history: store.Table<(time.Date, Int, Text), Entry> = store.Table(),  // by sheet, then id
  pub notices: store.Table<(Text, Text), Notice> = store.Table(),  // by user, then id
}

pub State is store.Tables

// The caps that a sheet begins with.
pub fn State.caps_for(self, id: SheetId) -> List<Cap> {
  usual = @usual_caps.get(id.kind_name()) else return []
  usual.placed_on(calendar.timeline_of(@plaza.zone, id))
}

pub fn State.time_of(self, key: SheetKey, now: Moment) -> ShiftTime {
  calendar.shift_time(@plaza.zone, id_of(key), now)
}

pub fn State.overruns_into(self, key: SheetKey, now: Moment) -> Overruns {
  previous = key_of(id_of(key).previous() else return Map())
  sheet = @sheets.get(previous) else return Map()
  overruns.left_by(sheet, @time_of(previous, now), @plaza.layout)
}

pub const database = saved_state.Database<State>.new()

// Users sign in with an email address that they've shown is theirs. Their session is in a cookie.
pub const store_options: saved_state.Options = saved_state.Options {
  members: members.Options {
    token_transport: :cookie,
    names: :confirmed_emails,
    top_role: Role.admin.rank(),  // so that an admin who leaves can be removed by another
  },
}

pub State is saved_state.Stored {
  keeps_members = true
  keeps_jobs = true
  staff_role = Role.supervisor.rank()  // The lowest rank for an export that takes `Staff`.

  // This runs after every change, whichever mutation, job or sign-up made it. If a rule is broken,
  // nothing is saved. Those that `proved require` follows are also proved of every mutation. What
  // has to be true within a sheet is in sheet.stet.
  fn rules(before: State, after: State, edit tx: saved_state.Tx) {
    State { names, plaza, sheets, usual_caps, history, notices } = after
    is_supervisor = tx.role >= Role.supervisor.rank()
    is_admin = tx.role >= Role.admin.rank()

    own_lane =
      sheets.all_changes(before.sheets, (_, was, now) => keeps_others_lanes(tx.user_id, was, now))
    kept_lanes = tx.keeps_rule("collectors change only their own lane", own_lane or is_supervisor)
    proved require kept_lanes

    own_hours =
      sheets.all_changes(before.sheets, (_, was, now) => keeps_others_hours(tx.user_id, was, now))
    kept_hours = tx.keeps_rule("reliefs change only their own hours", own_hours or is_supervisor)
    proved require kept_hours

    // No sheet has a break without cover, so this also holds a relief to what they've promised.
    own_breaks =
      sheets.all_changes(before.sheets, (_, was, now) => keeps_others_breaks(tx.user_id, was, now))
    kept_breaks =
      tx.keeps_rule("collectors change only their own breaks", own_breaks or is_supervisor)
    proved require kept_breaks

    own_requests = sheets.all_changes(
      before.sheets,
      (_, was, now) => keeps_others_requests(tx.user_id, was, now),
    )
    kept_requests =
      tx.keeps_rule("a request for a handover is up to its relief", own_requests or is_supervisor)
    proved require kept_requests

    same_caps = usual_caps.all_changes(before.usual_caps, (_, _, _) => false)
      and sheets.all_changes(before.sheets, (key, was, now) => {
        now?.caps == (was?.caps else before.caps_for(id_of(key)))
      })

    kept_caps = tx.keeps_rule("only a supervisor changes the caps", same_caps or is_supervisor)
    proved require kept_caps

    kept_plaza = tx.keeps_rule("only an admin changes the plaza", plaza == before.plaza or is_admin)
    proved require kept_plaza

    same_layout = sheets.all_changes(before.sheets, (_, was, now) => {
      now?.layout == (was?.layout else before.plaza.layout)
    })

    kept_layout = tx.keeps_rule("only an admin changes a sheet's layout", same_layout or is_admin)
    proved require kept_layout

    begun_stay = sheets.all_changes(before.sheets, (key, was, now) => {
      keeps_begun_breaks(before.time_of(key, tx.now).now, was, now, may_cancel: is_supervisor)
    })

    kept_begun =
      tx.keeps_rule("a break that has begun can only be canceled, by a supervisor", begun_stay)
    proved require kept_begun

    // The next seven bind supervisors and admins too.
    only_unfinished = sheets.all_changes(before.sheets, (key, _, _) => {
      shift = after.time_of(key, tx.now)
      shift.now < shift.timeline.length
    })

    kept_ended = tx.keeps_rule("a sheet whose shift has ended stays as it is", only_unfinished)
    proved require kept_ended

    proper_times = sheets.all_changes(before.sheets, (key, was, now) => {
      has_proper_times(after.time_of(key, tx.now).timeline.length, was, now)
    })

    kept_times =
      tx.keeps_rule("a break has its kind's length, on the grid of its shift", proper_times)
    proved require kept_times

    in_lane = sheets.all_changes(before.sheets, (key, was, now) => {
      keeps_breaks_with_collectors(after.time_of(key, tx.now).now, was, now)
    })

    kept_in_lane = tx.keeps_rule("a coming break is in its collector's lane", in_lane)
    proved require kept_in_lane

    in_time = sheets.all_changes(before.sheets, (key, was, now) => {
      leaves_lead_time(plaza.layout, after.time_of(key, tx.now).now, was, now)
    })

    kept_in_time = tx.keeps_rule("a relief can get to a new break from where they are", in_time)
    proved require kept_in_time

    fitting = sheets.all_changes(before.sheets, (key, was, now) => {
      fits_slower_times(plaza.layout, after.time_of(key, tx.now).now, was, now)
    })

    kept_fitting = tx.keeps_rule("a new break fits the slower times", fitting)
    proved require kept_fitting

    signed_up = sheets.all_changes(before.sheets, (key, was, now) => {
      spares_the_withdrawn(plaza.layout, after.time_of(key, tx.now).now, was, now)
    })

    kept_signed_up = tx.keeps_rule("a new break's relief hasn't been withdrawn from it", signed_up)
    proved require kept_signed_up

    is_back = sheets.all_changes(before.sheets, (key, was, now) => {
      waits_for_overruns(plaza.layout, before.overruns_into(key, tx.now), was, now)
    })

    kept_back = tx.keeps_rule("a new break's relief can be back from the shift before", is_back)
    proved require kept_back

    own_name = names.all_changes(before.names, (member_id, _, _) => member_id == tx.user_id)
    tx.guard_rule("only a supervisor can set someone else's name", own_name or is_supervisor)

    same_history = history.all_old_rows(before.history, _ => false)
    kept_history = tx.keeps_rule("the history is never rewritten", same_history)
    proved require kept_history

    own_notices =
      notices.all_changes(before.notices, (key, was, _) => was is none or key.0 == tx.user_id)
    tx.guard_rule("only its reader dismisses a notice", own_notices)

    // state.tests counts on this being the last rule.
    tx.guard_rule("a coming break's relief works here as one", after.has_working_reliefs(tx))
  }
}

// A rule can't tell whose account has just changed, so this reads every sheet that hasn't ended.
// Those go only 14 days ahead.
fn State.has_working_reliefs(self, tx: saved_state.Tx) -> Bool {
  for row in @sheets.all().from(key_of(calendar.shift_at(@plaza.zone, tx.now))) {
    sheet = row.value()
    for relief, _ in sheet.hours {
      member = tx.members.get(relief)
      if member?.role == Role.relief.rank() and member?.disabled == false { continue }

      minute = @time_of(row.key(), tx.now).now
      for _, held in sheet.breaks {
        if held.relief == relief and minute < held.span.from - sheet.layout.swap { return false }
      }
    }
  }

  true
}
