// These tests break each rule in `State.rules` on purpose. The mutations never do, so nothing else
// would notice if a rule were weakened or removed.
import ./sheet { Break, Refusal, rest, rest_of, sample_sheet, span }

const today: SheetKey = (time.date(Moment.epoch()), 0)

// The State begins with the sample sheet, on which Ann has lane 3 and Mia is a second relief.
fn is_allowed(user_id: Str, role: Role, minute: Int = 0, make_edit: fn(edit State)) -> Bool {
  var before = State {}, sheet = sample_sheet()
  sheet.post("ann", 3)
  sheet.set_hours("mia", [span(0, 240)])
  before.sheets.put(today, sheet)
  before.history.put((today.0, 0, "1"), Entry {
    text: "Ann took lane 3.",
    by: "sue",
    at: Moment.epoch(),
  })

  before.notices.put(("ann", "1"), Notice {
    sheet_id: id_of(today),
    text: "Ann took lane 3.",
    by: "sue",
  })

  var after = copy before
  var tx = saved_state.fake_tx(user_id, Moment.epoch() + 6h + 1m * minute, role.rank())
  make_edit(edit after)
  saved_state.run_rules(before, after, edit tx)
  tx.broken_rule is none
}

test "only a supervisor can set someone else's name" {
  expect is_allowed("ann", :collector, current => current.names.put("ann", "Ann"))
  expect not is_allowed("raj", :relief, current => current.names.put("ann", "Ann"))
  expect is_allowed("sue", :supervisor, current => current.names.put("ann", "Ann"))
}

test "only an admin changes the plaza" {
  expect is_allowed("admin", :admin, current => { current.plaza.layout.swap = 5 })
  expect not is_allowed("sue", :supervisor, current => { current.plaza.layout.swap = 5 })
}

fn may_edit_sheet(
  user_id: Str,
  role: Role,
  minute: Int = 0,
  make_edit: fn(edit Sheet) fails Refusal,
) -> Bool {
  is_allowed(user_id, role, minute: minute, current => {
    _ = current.sheets.update(today, make_edit) catch _ { panic("the sheet itself refused") }
  })
}

test "collectors change only their own lane" {
  expect may_edit_sheet("bo", :collector, sheet => sheet.post("bo", 4))
  other = each("ann", "cy")
  expect not may_edit_sheet("bo", :collector, sheet => sheet.post(other, 4))
  expect not may_edit_sheet("bo", :collector, sheet => sheet.unpost("ann"))
  expect may_edit_sheet("sue", :supervisor, sheet => sheet.unpost("ann"))
}

test "reliefs change only their own hours" {
  expect may_edit_sheet("raj", :relief, sheet => sheet.set_hours("raj", [span(0, 120)]))
  expect not may_edit_sheet("mia", :relief, sheet => sheet.set_hours("raj", [span(0, 120)]))
  expect may_edit_sheet("sue", :supervisor, sheet => sheet.set_hours("mia", [span(0, 120)]))
}

test "collectors change only their own breaks" {
  expect may_edit_sheet("ann", :collector, sheet => sheet.book(rest_of("ann"), rest(3, 90)))
  expect not may_edit_sheet("bo", :collector, sheet => sheet.book(rest_of("ann"), rest(3, 90)))
  expect not may_edit_sheet("bo", :collector, sheet => sheet.book(rest_of("cy"), rest(5, 120)))
  expect not may_edit_sheet("raj", :relief, sheet => sheet.cancel(rest_of("ann")))
  expect may_edit_sheet("sue", :supervisor, sheet => sheet.cancel(rest_of("ann")))
}

test "a relief can ask to hand over their own cover, but can't pass it on" {
  (id, asked) = (rest_of("ann"), Break { ..rest(3, 60), is_handover_asked: true })
  expect may_edit_sheet("raj", :relief, sheet => sheet.book(id, asked))
  expect not may_edit_sheet("mia", :relief, sheet => sheet.book(id, asked))
  expect not may_edit_sheet(
    each("raj", "mia"),
    :relief,
    sheet => sheet.book(id, asked.given_to("mia")),
  )
}

test "a break that has begun can only be canceled, by a supervisor" {
  id = rest_of("ann")
  expect may_edit_sheet("ann", :collector, minute: 57, sheet => sheet.cancel(id))
  expect not may_edit_sheet("ann", :collector, minute: 58, sheet => sheet.cancel(id))
  expect may_edit_sheet("sue", :supervisor, minute: 58, sheet => sheet.cancel(id))
  expect not may_edit_sheet("sue", :supervisor, minute: 58, sheet => sheet.book(id, rest(3, 90)))
}

test "only a supervisor changes the caps" {
  caps: List<Cap> = [Cap { span: span(0, 120), limit: 1 }]
  expect may_edit_sheet("sue", :supervisor, sheet => sheet.set_caps(caps))
  expect not may_edit_sheet("ann", :collector, sheet => sheet.set_caps(caps))
  expect not is_allowed(
    "ann",
    :collector,
    current => current.usual_caps.put("weekday morning", UsualCaps { caps }),
  )
}

test "the history is never rewritten, and only its reader dismisses a notice" {
  expect not is_allowed("admin", :admin, current => current.history.remove((today.0, 0, "1")))
  expect not is_allowed("sue", :supervisor, current => current.notices.remove(("ann", "1")))
  expect is_allowed("ann", :collector, current => current.notices.remove(("ann", "1")))
}

test "only an admin changes a sheet's layout" {
  quicker = Layout { ..layout.usual_layout(), swap: 1 }
  expect may_edit_sheet("admin", :admin, sheet => sheet.set_layout(quicker))
  expect not may_edit_sheet("sue", :supervisor, sheet => sheet.set_layout(quicker))
}
