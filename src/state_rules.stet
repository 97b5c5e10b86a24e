// The groups of rules that `State.rules` calls. Each rule is checked on every change, and the
// `proved require` after it has it proved of every mutation too. What has to be true within a sheet
// is in sheet.stet.
part of state

fn is_by_supervisor(tx: saved_state.Tx) -> Bool { tx.role >= Role.supervisor.rank() }
fn is_by_admin(tx: saved_state.Tx) -> Bool { tx.role >= Role.admin.rank() }

// People change only what's theirs, unless they're a supervisor.
fn check_own_things(before: State, after: State, edit tx: saved_state.Tx) {
  (user, is_supervisor) = (copy tx.user_id, is_by_supervisor(tx))

  own_lane =
    after.sheets.all_changes(before.sheets, (_, was, now) => keeps_others_lanes(user, was, now))
  kept_lanes = tx.keeps_rule("collectors change only their own lane", own_lane or is_supervisor)
  proved require kept_lanes

  own_hours =
    after.sheets.all_changes(before.sheets, (_, was, now) => keeps_others_hours(user, was, now))
  kept_hours = tx.keeps_rule("reliefs change only their own hours", own_hours or is_supervisor)
  proved require kept_hours

  // No sheet has a break without cover, so this also holds a relief to what they've promised.
  own_breaks =
    after.sheets.all_changes(before.sheets, (_, was, now) => keeps_others_breaks(user, was, now))
  kept_breaks =
    tx.keeps_rule("collectors change only their own breaks", own_breaks or is_supervisor)
  proved require kept_breaks

  own_requests =
    after.sheets.all_changes(before.sheets, (_, was, now) => keeps_others_requests(user, was, now))
  kept_requests =
    tx.keeps_rule("a request for a handover is up to its relief", own_requests or is_supervisor)
  proved require kept_requests
}

// The caps are up to a supervisor, and the plaza to an admin.
fn check_settings(before: State, after: State, edit tx: saved_state.Tx) {
  (is_supervisor, is_admin) = (is_by_supervisor(tx), is_by_admin(tx))

  same_caps = after.usual_caps.all_changes(before.usual_caps, (_, _, _) => false)
    and after.sheets.all_changes(before.sheets, (key, was, now) => {
      now?.caps == (was?.caps else before.caps_for(id_of(key)))
    })

  kept_caps = tx.keeps_rule("only a supervisor changes the caps", same_caps or is_supervisor)
  proved require kept_caps

  kept_plaza =
    tx.keeps_rule("only an admin changes the plaza", after.plaza == before.plaza or is_admin)
  proved require kept_plaza

  same_layout = after.sheets.all_changes(before.sheets, (_, was, now) => {
    now?.layout == (was?.layout else before.plaza.layout)
  })

  kept_layout = tx.keeps_rule("only an admin changes a sheet's layout", same_layout or is_admin)
  proved require kept_layout
}

// What has begun or ended stays, and a break is at a proper time and place. These bind supervisors
// and admins too, except that they may cancel a break that has begun.
fn check_times(before: State, after: State, edit tx: saved_state.Tx) {
  may_cancel = is_by_supervisor(tx)
  begun_stay = after.sheets.all_changes(before.sheets, (key, was, now) => {
    keeps_begun_breaks(before.time_of(key, tx.now).now, was, now, may_cancel)
  })

  kept_begun =
    tx.keeps_rule("a break that has begun can only be canceled, by a supervisor", begun_stay)
  proved require kept_begun

  only_unfinished = after.sheets.all_changes(before.sheets, (key, _, _) => {
    shift = after.time_of(key, tx.now)
    shift.now < shift.timeline.length
  })

  kept_ended = tx.keeps_rule("a sheet whose shift has ended stays as it is", only_unfinished)
  proved require kept_ended

  proper_times = after.sheets.all_changes(before.sheets, (key, was, now) => {
    has_proper_times(after.time_of(key, tx.now).timeline.length, was, now)
  })

  kept_times =
    tx.keeps_rule("a break has its kind's length, on the grid of its shift", proper_times)
  proved require kept_times

  in_lane = after.sheets.all_changes(before.sheets, (key, was, now) => {
    keeps_breaks_with_collectors(after.time_of(key, tx.now).now, was, now)
  })

  kept_in_lane = tx.keeps_rule("a coming break is in its collector's lane", in_lane)
  proved require kept_in_lane
}

// The four parts of `is_in_reach`, for each break that's given a time, a lane or a relief. These
// bind everyone.
fn check_new_stops(before: State, after: State, edit tx: saved_state.Tx) {
  plaza = after.plaza.layout

  in_time = after.sheets.all_changes(before.sheets, (key, was, now) => {
    minute = after.time_of(key, tx.now).now
    all_new_stops(plaza, was, now, (sheet, slower, id, held) => {
      has_lead_time(sheet, slower, id, held, minute)
    })
  })

  kept_in_time = tx.keeps_rule("a relief can get to a new break from where they are", in_time)
  proved require kept_in_time

  fitting = after.sheets.all_changes(before.sheets, (key, was, now) => {
    minute = after.time_of(key, tx.now).now
    all_new_stops(plaza, was, now, (sheet, slower, id, held) => {
      fits(sheet, slower, id, held, minute)
    })
  })

  kept_fitting = tx.keeps_rule("a new break fits the slower times", fitting)
  proved require kept_fitting

  signed_up = after.sheets.all_changes(before.sheets, (key, was, now) => {
    minute = after.time_of(key, tx.now).now
    all_new_stops(plaza, was, now, (sheet, slower, _, held) => {
      is_still_signed_up(sheet, slower, held, minute)
    })
  })

  kept_signed_up = tx.keeps_rule("a new break's relief hasn't been withdrawn from it", signed_up)
  proved require kept_signed_up

  is_back = after.sheets.all_changes(before.sheets, (key, was, now) => {
    back_at = before.overruns_into(key, tx.now)
    all_new_stops(plaza, was, now, (_, slower, _, held) => is_back_in_time(back_at, slower, held))
  })

  kept_back = tx.keeps_rule("a new break's relief can be back from the shift before", is_back)
  proved require kept_back
}

// A rule can't tell whose account has just changed, so this reads every sheet that hasn't ended.
// Those go only 14 days ahead.
fn State.has_working_reliefs(self, tx: saved_state.Tx) -> Bool {
  for row in @sheets.all().from(key_of(calendar.shift_at(@plaza.zone, tx.now))) {
    sheet = row.value()
    for relief, _ in sheet.hours {
      member = tx.members.get(relief)
      if member?.role == Role.relief.rank() and member?.disabled == false { continue }

      minute = @time_of(row.key(), tx.now).now
      for _, held in sheet.breaks {
        if held.relief == relief and minute < held.span.from - sheet.layout.swap { return false }
      }
    }
  }

  true
}
