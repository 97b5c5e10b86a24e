// These tests break each rule in `State.rules` on purpose. The mutations never do, so nothing else
// would notice if a rule were weakened or removed.
import ../share/allowance { BreakId }
import ./samples { meal_of, rest, rest_of, sample_sheet, span }
import ./sheet { Break, Refusal }

const today: SheetKey = (time.date(Moment.epoch()), 0)

// Returns the rule that a change breaks, if any, when it's made at this minute of the morning. The
// sheets call the reliefs "raj" and "mia", and the rules are shown their accounts' ids instead.
fn broken_rule(before: State, after: State, user: Str, role: Role, minute: Int) -> Text? {
  var tx = saved_state.fake_tx(user, Moment.epoch() + 6h + 1m * minute, role.rank())
  var ids = Map<Text, Text>()
  for name in ["raj", "mia"] { ids[name] = hire_relief(edit tx, name) }
  if ids.get(user) is some(id) { saved_state.act_as(edit tx, id) }
  saved_state.run_rules(with_ids(before, ids), with_ids(after, ids), edit tx)
  tx.broken_rule.map(broken => "{broken.text()}")
}

fn hire_relief(edit tx: saved_state.Tx, name: Str) -> Text {
  id = members.add_account(edit tx, "{name}@example.com", members.no_password(), database).id
  members.set_role(edit tx, id, Role.relief.rank(), members.allowed_by_app(), database)
  id
}

fn with_ids(named: State, ids: Map<Text, Text>) -> State {
  var current = copy named
  for (key, was) in named.sheets.all().to_list() {
    var sheet = Sheet(was.layout)
    sheet.set_caps(was.caps)
    for collector, lane in was.posts { sheet.post(collector, lane) }
    for relief, spans in was.hours { sheet.set_hours(ids[relief], spans) }
    for relief, spans in was.withdrawn { sheet.set_withdrawn(ids[relief], spans) }
    for id, held in was.breaks { sheet.book(id, Break { ..held, relief: ids[held.relief] }) }
    current.sheets.put(key, sheet)
  }

  current
}

// The State begins with the sample sheet, on which Ann has lane 3, Di has lane 5 and Mia is a
// second relief.
fn is_allowed(user_id: Str, role: Role, minute: Int = 0, make_edit: fn(edit State)) -> Bool {
  var before = State {}, sheet = sample_sheet()
  sheet.post("ann", 3)
  sheet.post("di", 5)
  sheet.set_hours("mia", [span(0, 240)])
  before.sheets.put(today, sheet)
  before.history.put((today.0, 0, "1"), Entry {
    text: "Ann took lane 3.",
    by: "sue",
    at: Moment.epoch(),
  })

  before.notices.put(("ann", "1"), Notice {
    sheet_id: id_of(today),
    text: "Ann took lane 3.",
    by: "sue",
  })

  var after = copy before
  make_edit(edit after)
  broken_rule(before, after, user_id, role, minute) is none
}

test "only a supervisor can set someone else's name" {
  expect is_allowed("ann", :collector, current => current.names.put("ann", "Ann"))
  expect not is_allowed("raj", :relief, current => current.names.put("ann", "Ann"))
  expect is_allowed("sue", :supervisor, current => current.names.put("ann", "Ann"))
}

test "only an admin changes the plaza" {
  expect is_allowed("admin", :admin, current => { current.plaza.layout.swap = 5 })
  expect not is_allowed("sue", :supervisor, current => { current.plaza.layout.swap = 5 })
  expect not is_allowed("sue", :supervisor, current => { current.plaza.spacing.gap = 90 })
}

fn may_edit_sheet(
  user_id: Str,
  role: Role,
  minute: Int = 0,
  make_edit: fn(edit Sheet) fails Refusal,
) -> Bool {
  is_allowed(user_id, role, minute: minute, current => {
    _ = current.sheets.update(today, make_edit) catch _ { panic("the sheet itself refused") }
  })
}

test "collectors change only their own lane" {
  expect may_edit_sheet("bo", :collector, sheet => sheet.post("bo", 4))

  // Ann's break has begun, so it needn't go with her.
  other = each("ann", "cy")
  expect not may_edit_sheet("bo", :collector, minute: 60, sheet => sheet.post(other, 4))
  expect not may_edit_sheet("bo", :collector, minute: 60, sheet => sheet.unpost("ann"))
  expect may_edit_sheet("sue", :supervisor, minute: 60, sheet => sheet.unpost("ann"))
}

test "reliefs change only their own hours" {
  expect may_edit_sheet("raj", :relief, sheet => sheet.set_hours("raj", [span(0, 120)]))
  expect not may_edit_sheet("mia", :relief, sheet => sheet.set_hours("raj", [span(0, 120)]))
  expect may_edit_sheet("sue", :supervisor, sheet => sheet.set_hours("mia", [span(0, 120)]))
  expect may_edit_sheet("raj", :relief, sheet => sheet.set_withdrawn("raj", [span(60, 81)]))
  expect not may_edit_sheet("mia", :relief, sheet => sheet.set_withdrawn("raj", [span(60, 81)]))
}

test "collectors change only their own breaks" {
  expect may_edit_sheet("ann", :collector, sheet => sheet.book(rest_of("ann"), rest(3, 90)))
  expect not may_edit_sheet("bo", :collector, sheet => sheet.book(rest_of("ann"), rest(3, 90)))
  expect not may_edit_sheet("bo", :collector, sheet => sheet.book(rest_of("di"), rest(5, 120)))
  expect not may_edit_sheet("raj", :relief, sheet => sheet.cancel(rest_of("ann")))
  expect may_edit_sheet("sue", :supervisor, sheet => sheet.cancel(rest_of("ann")))
}

test "a relief can ask to hand over their own cover, but can't pass it on" {
  (id, asked) = (rest_of("ann"), Break { ..rest(3, 60), is_handover_asked: true })
  expect may_edit_sheet("raj", :relief, sheet => sheet.book(id, asked))
  expect not may_edit_sheet("mia", :relief, sheet => sheet.book(id, asked))
  expect not may_edit_sheet(
    each("raj", "mia"),
    :relief,
    sheet => sheet.book(id, asked.given_to("mia")),
  )
}

test "a collector neither asks for a handover nor drops a relief's request" {
  (plain, asked) = (sample_sheet(), Break { ..rest(3, 60), is_handover_asked: true })
  expect not may_edit_sheet("ann", :collector, sheet => sheet.book(rest_of("ann"), asked))

  var with_request = copy plain
  with_request.book(rest_of("ann"), asked)
  expect not keeps_others_requests("ann", with_request, plain)
  expect keeps_others_requests("raj", with_request, plain)
}

test "a break that has begun can only be canceled, by a supervisor" {
  id = rest_of("ann")
  expect may_edit_sheet("ann", :collector, minute: 57, sheet => sheet.cancel(id))
  expect not may_edit_sheet("ann", :collector, minute: 58, sheet => sheet.cancel(id))
  expect may_edit_sheet("sue", :supervisor, minute: 58, sheet => sheet.cancel(id))
  expect not may_edit_sheet("sue", :supervisor, minute: 58, sheet => sheet.book(id, rest(3, 90)))
}

test "only a supervisor changes the caps" {
  caps: List<Cap> = [Cap { span: span(0, 120), limit: 1 }]
  expect may_edit_sheet("sue", :supervisor, sheet => sheet.set_caps(caps))
  expect not may_edit_sheet("ann", :collector, sheet => sheet.set_caps(caps))
  expect not is_allowed(
    "ann",
    :collector,
    current => current.usual_caps.put("weekday morning", UsualCaps { caps }),
  )
}

test "the history is never rewritten, and only its reader dismisses a notice" {
  expect not is_allowed("admin", :admin, current => current.history.remove((today.0, 0, "1")))
  expect not is_allowed("sue", :supervisor, current => current.notices.remove(("ann", "1")))
  expect is_allowed("ann", :collector, current => current.notices.remove(("ann", "1")))
}

test "only an admin changes a sheet's layout" {
  quicker = Layout { ..layout.usual_layout(), swap: 1 }
  expect may_edit_sheet("admin", :admin, sheet => sheet.set_layout(quicker))
  expect not may_edit_sheet("sue", :supervisor, sheet => sheet.set_layout(quicker))
}

test "nobody changes a sheet, or removes it, once its shift has ended" {
  expect may_edit_sheet("admin", :admin, minute: 479, sheet => sheet.post("bo", 4))
  expect not may_edit_sheet("admin", :admin, minute: 480, sheet => sheet.post("bo", 4))
  expect not is_allowed("admin", :admin, minute: 480, current => current.sheets.remove(today))
}

// Sue, the supervisor, first keeps Raj on past the shift's end, so that the sheet takes a late
// break.
fn may_book(user_id: Str, id: BreakId, wanted: Break, minute: Int = 0) -> Bool {
  may_edit_sheet(
    user_id,
    if user_id == "sue" { :supervisor } else { :collector },
    minute: minute,
    sheet => {
      if user_id == "sue" { sheet.set_hours("raj", [span(0, 600)]) }
      sheet.book(id, wanted)
    },
  )
}

test "a break has its kind's length, starts on a five-minute mark and ends within the shift" {
  user_id = each("ann", "sue")
  meal = Break { ..rest(3, 120), span: span(120, 150) }
  expect may_book(user_id, meal_of("ann"), meal)
  expect not may_book(user_id, meal_of("ann"), rest(3, 120))
  expect not may_book(user_id, rest_of("ann"), meal)
  expect not may_book(user_id, rest_of("ann"), rest(3, 121))
  expect may_book("sue", rest_of("ann"), rest(3, 465))
  expect not may_book("sue", rest_of("ann"), rest(3, 470))
}

test "until it begins, a break is in its collector's lane" {
  (user_id, role) = each(("ann", Role.collector), ("sue", Role.supervisor))
  expect not may_book(user_id, rest_of("ann"), rest(4, 60))
  expect not may_book("sue", rest_of("cy"), rest(4, 120))
  expect not may_edit_sheet(user_id, role, sheet => sheet.unpost("ann"))
  expect not may_edit_sheet(user_id, role, minute: 57, sheet => sheet.post("ann", 4))
  expect may_edit_sheet(user_id, role, minute: 58, sheet => sheet.post("ann", 4))
  expect may_edit_sheet(user_id, role, sheet => {
    sheet.post("ann", 4)
    sheet.book(rest_of("ann"), rest(4, 60))
  })
}

test "a new break, or a new relief for one, leaves time to come from anywhere" {
  // Lane 5 is 8 minutes from lane 10, and lane 3 is 10.
  expect may_book("di", rest_of("di"), rest(5, 120), minute: 109)
  expect not may_book(each("di", "sue"), rest_of("di"), rest(5, 120), minute: each(110, 200))
  expect may_book("sue", rest_of("ann"), rest(3, 60, relief: "mia"), minute: 47)
  expect not may_book("sue", rest_of("ann"), rest(3, 60, relief: "mia"), minute: 48)

  // Asking to hand a break over sends nobody anywhere.
  expect may_book(
    "sue",
    rest_of("ann"),
    Break { ..rest(3, 60), is_handover_asked: true },
    minute: 57,
  )
}

test "a new break fits the plaza's times as well as its sheet's" {
  // With the longer crossing, lane 5 is 20 minutes from the office, and 16 from Ann's break.
  (start, relief, is_in_reach) = each(
    (20, "mia", false),
    (25, "mia", true),
    (200, "mia", true),
    (205, "mia", false),
    (25, "raj", true),
    (30, "raj", false),
    (90, "raj", false),
    (95, "raj", true),
  )

  expect is_in_reach == is_allowed("admin", :admin, current => {
    current.plaza.layout.lanes[4].crossing = 15
    _ = current.sheets.update(today, sheet => {
      sheet.book(rest_of("di"), rest(5, start, relief: relief))
    }) catch _ {
      panic("the sheet itself refused")
    }
  })
}

test "no part of a new break's trip is at a time that its relief has been withdrawn from" {
  // For this break, Mia leaves the office at minute 112, and is back at 143.
  (withdrawn, is_clear) = each(
    (span(100, 112), true),
    (span(100, 113), false),
    (span(142, 150), false),
    (span(143, 150), true),
  )

  expect is_clear == may_edit_sheet("sue", :supervisor, sheet => {
    sheet.set_withdrawn("mia", [withdrawn])
    sheet.book(rest_of("di"), rest(5, 120, relief: "mia"))
  })
}

type Departure = stays | is_disabled | changes_role | is_removed

test "a coming break's relief works here as one, even if the change touches no sheet" {
  (departure, minute) =
    (each(Departure.stays, :is_disabled, :changes_role, :is_removed), each(57, 58))
  var tx = saved_state.fake_tx("admin", Moment.epoch() + 6h + 1m * minute, Role.admin.rank())
  raj = hire_relief(edit tx, "raj")

  var current = State {}, sheet = Sheet(layout.usual_layout())
  sheet.set_hours(raj, [span(0, 240)])
  sheet.book(rest_of("ann"), rest(3, 60, relief: raj))
  day = each(0, 14)
  current.sheets.put((today.0.plus_days(day) else never, 0), sheet)
  match departure {
    :stays => {}
    :is_disabled => members.disable(edit tx, raj, members.allowed_by_app(), database)
    :changes_role => members.set_role(edit tx, raj, 0, members.allowed_by_app(), database)
    :is_removed => members.remove_account(edit tx, raj, members.allowed_by_app(), database)
  }

  saved_state.run_rules(current, current, edit tx)
  is_fine = departure is :stays or (day, minute) == (0, 58)
  rule = "a coming break's relief works here as one"
  expect tx.broken_rule?.text() == if is_fine { none } else { rule }
}

test "a new break leaves its relief time to get back from the shift before" {
  // The walk back from lane 10 now takes Raj until 7 minutes into the next shift.
  var before = State {}, earlier = Sheet(layout.usual_layout())
  earlier.set_hours("raj", [span(0, 480)])
  earlier.book(rest_of("ann"), rest(10, 445))
  before.sheets.put(today, earlier)
  before.plaza.layout.lanes[5].crossing = 15

  (start, relief, is_in_reach) = each((10, "raj", false), (15, "raj", true), (5, "mia", true))
  var after = copy before, sheet = Sheet(before.plaza.layout)
  sheet.post("bo", 1)
  sheet.set_hours(relief, [span(0, 480)])
  sheet.book(rest_of("bo"), rest(1, start, relief: relief))
  after.sheets.put((today.0, 1), sheet)
  rule = "a new break's relief can be back from the shift before"
  expect broken_rule(before, after, "sue", :supervisor, 360)
    == if is_in_reach { none } else { rule }
}
