// These tests break each rule in `State.rules` on purpose. The mutations never do, so nothing else
// would notice if a rule were weakened or removed.

fn is_allowed(user_id: Str, role: Role, make_edit: fn(edit State)) -> Bool {
  before = State {}
  var after = copy before, tx = saved_state.fake_tx(user_id, Moment.epoch(), role.rank())
  make_edit(edit after)
  saved_state.run_rules(before, after, edit tx)
  tx.broken_rule is none
}

test "only a supervisor can set someone else's name" {
  expect is_allowed("ann", :collector, current => current.names.put("ann", "Ann"))
  expect not is_allowed("raj", :relief, current => current.names.put("ann", "Ann"))
  expect is_allowed("sue", :supervisor, current => current.names.put("ann", "Ann"))
}

test "only an admin changes the plaza" {
  expect is_allowed("admin", :admin, current => { current.plaza.layout.swap = 5 })
  expect not is_allowed("sue", :supervisor, current => { current.plaza.layout.swap = 5 })
}
