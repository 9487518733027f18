// These tests break each rule in `State.rules` on purpose. The routes never do, so nothing else
// would notice if a rule were weakened or removed.
import ./catalog { Variant }

// Returns whether the rules let someone in this role make this edit to a small school.
fn is_allowed(role: Role, make_edit: fn(edit State)) -> Bool {
  var before = State {}
  add_respect(edit before, 0)
  var after = copy before, tx = saved_state.fake_tx("ida", Moment.epoch(), role.rank)
  make_edit(edit after)
  saved_state.run_rules(before, after, edit tx)
  tx.broken_rule is none
}

fn add_respect(edit state: State, number: Int) {
  respect = Respect { describes: :vehicle, features: [Variant { name: "feature-{number}" }] }
  state.respects.put("{number}", respect)
}

fn add_vehicle(edit state: State, number: Int) {
  state.vehicles.put("{number}", Vehicle { features: [] })
}

fn add_route(edit state: State, number: Int) {
  state.routes.put("{number}", Route { ground: :yard, features: [] })
}

test "only a manager describes the school" {
  role = each(Role.all)
  may = role is :manager | :owner
  expect is_allowed(role, state => add_respect(edit state, 1)) == may
  expect is_allowed(role, state => state.respects.remove("0")) == may
  expect is_allowed(role, state => add_vehicle(edit state, 1)) == may
  expect is_allowed(role, state => add_route(edit state, 1)) == may
  expect is_allowed(role, state => state.policy.max_gap_days = 1) == may
}

test "the school is within its quotas" {
  extra = each(0, 1)
  fits = extra == 0
  expect is_allowed(:manager, state => for i in 0..200 + extra { add_vehicle(edit state, i) })
    == fits
  expect is_allowed(:manager, state => for i in 0..100 + extra { add_route(edit state, i) }) == fits
  expect is_allowed(:manager, state => for i in 0..32 + extra { add_respect(edit state, i) })
    == fits
}
