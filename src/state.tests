// These tests break each rule in `State.rules` on purpose. The routes never do, so nothing else
// would notice if a rule were weakened or removed.
import ./catalog { Variant }
import ./records { Outing, Voiding }

// Returns whether the rules let someone in this role make this edit to a small school.
fn is_allowed(role: Role, make_edit: fn(edit State)) -> Bool {
  var before = State {}
  add_respect(edit before, 0)
  before.assessments.put(("ann", "failed"), failure_by("ida"))
  before.assessments.put(("ann", "void"), voided(failure_by("ida")))
  ask_for_keys(edit before, "old", "max")
  var after = copy before, tx = saved_state.fake_tx("ida", Moment.epoch(), role.rank)
  make_edit(edit after)
  saved_state.run_rules(before, after, edit tx)
  tx.broken_rule is none
}

fn add_respect(edit state: State, number: Int) {
  respect = Respect { describes: :vehicle, features: [Variant { name: "feature-{number}" }] }
  state.respects.put("{number}", respect)
}

fn add_vehicle(edit state: State, number: Int) {
  state.vehicles.put("{number}", Vehicle { features: [] })
}

fn add_route(edit state: State, number: Int) {
  state.routes.put("{number}", Route { ground: :yard, features: [] })
}

fn outing() -> Outing {
  Outing { vehicle: "rig", route: "cones", level: :yard, features: [] }
}

fn failure_by(instructor: Str) -> Assessment {
  at = Moment.epoch()
  Assessment { outing: outing(), outcome: :failed, instructor, taken_at: at, recorded_at: at }
}

fn voided(assessment: Assessment) -> Assessment {
  Assessment {
    ..assessment,
    voided: Voiding { manager: "ida", at: Moment.epoch(), reason: "slip" },
  }
}

fn ask_for_keys(edit state: State, id: Str, asked_by: Str) {
  asked = KeyRequest { outing: outing(), escort: none, asked_by, at: Moment.epoch(), reasons: [] }
  state.key_requests.put(("ann", id), asked)
}

fn may_save(role: Role, id: Str, assessment: Assessment) -> Bool {
  is_allowed(role, state => state.assessments.put(("ann", id), assessment))
}

test "only a manager describes the school" {
  role = each(Role.all)
  may = role is :manager | :owner
  expect is_allowed(role, state => add_respect(edit state, 1)) == may
  expect is_allowed(role, state => state.respects.remove("0")) == may
  expect is_allowed(role, state => add_vehicle(edit state, 1)) == may
  expect is_allowed(role, state => add_route(edit state, 1)) == may
  expect is_allowed(role, state => state.policy.max_gap_days = 1) == may
}

test "the school is within its quotas" {
  extra = each(0, 1)
  fits = extra == 0
  expect is_allowed(:manager, state => for i in 0..200 + extra { add_vehicle(edit state, i) })
    == fits
  expect is_allowed(:manager, state => for i in 0..100 + extra { add_route(edit state, i) }) == fits
  expect is_allowed(:manager, state => for i in 0..32 + extra { add_respect(edit state, i) })
    == fits
}

test "only staff record assessments, in their own names" {
  expect may_save(:instructor, "new", failure_by("ida"))
  expect not may_save(:instructor, "new", failure_by("max"))
  expect not may_save(:student, "new", failure_by("ida"))
}

test "an assessment never changes, except that a manager may void it once" {
  failure = failure_by("ida")
  expect may_save(:manager, "failed", voided(failure))
  expect not may_save(:instructor, "failed", voided(failure))
  expect not may_save(:owner, "failed", Assessment { ..failure, outcome: :passed })
  expect not may_save(:owner, "void", failure)
  expect not is_allowed(:owner, state => state.assessments.remove(("ann", "failed")))
}

test "only staff ask for keys, and an answer never changes" {
  expect is_allowed(:instructor, state => ask_for_keys(edit state, "new", "ida"))
  expect not is_allowed(:student, state => ask_for_keys(edit state, "new", "ida"))
  expect not is_allowed(:owner, state => ask_for_keys(edit state, "old", "ida"))
  expect not is_allowed(:owner, state => state.key_requests.remove(("ann", "old")))
}
