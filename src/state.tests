// These tests break each rule in `State.rules` on purpose. The mutations never do, so nothing else
// would notice if a rule were weakened or removed.

// Returns whether the rules let this person make this edit to a new State.
fn is_allowed(user_id: Str, role: Role, make_edit: fn(edit State)) -> Bool {
  before = State {}
  var after = copy before, tx = saved_state.fake_tx(user_id, Moment.epoch(), role.rank())
  make_edit(edit after)
  saved_state.run_rules(before, after, edit tx)
  tx.broken_rule is none
}

test "only staff can set someone else's name" {
  expect is_allowed("ann", :client, current => current.names.put("ann", "Ann"))
  expect not is_allowed("bo", :client, current => current.names.put("ann", "Ann"))
  expect is_allowed("bo", :guardian, current => current.names.put("ann", "Ann"))
}

test "only the animator can change the shop" {
  role = each(Role.client, Role.guardian, Role.animator)
  expect is_allowed("ann", role, current => { current.shop.slots = 9 }) == (role is :animator)
}
