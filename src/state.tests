// These tests break each rule in `State.rules` on purpose. The mutations never do, so nothing else
// would notice if a rule were weakened or removed.
import ./consignment { Details }

// Returns whether the rules let Ann make this edit, if she has this role.
fn is_allowed(role: Role, make_edit: fn(edit State)) -> Bool {
  before = State {}
  var after = copy before, tx = saved_state.fake_tx("ann", Moment.epoch(), role.rank())
  make_edit(edit after)
  saved_state.run_rules(before, after, edit tx)
  tx.broken_rule is none
}

test "only a supervisor sets someone else's name" (role: Role) {
  expect is_allowed(role, db => db.names.put("ann", "Ann"))
  expect is_allowed(role, db => db.names.put("bo", "Bo")) == (role is :supervisor)
}

test "only a keeper logs goods" (role: Role) {
  details = Details { goods: "Maize", bound_for: :second, trader_name: "Tia" }
  logged = Private("", Consignment { details, arrived: 0, tariff: Post {}.tariff })
  expect is_allowed(role, db => db.consignments.put(1, logged)) == (role is :keeper)
}

test "only a supervisor changes the post" (role: Role) {
  expect is_allowed(role, db => db.post.tariff.free_days = 0) == (role is :supervisor)
}
