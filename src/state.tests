// These tests break each rule in `State.rules` on purpose. The routes never do, so nothing else
// would notice if a rule were weakened or removed.
import time
import ./catalog { FeatureName, Name, Subject }
import ./records { Outcome, Outing, Remark, Return, Voiding }
import ./roles { Role }

// Returns whether the rules let someone in this role make this edit to a small school.
fn is_allowed(role: Role, make_edit: fn(edit State)) -> Bool {
  var before = State {}
  add_respect(edit before, 0)
  before.assessments.put(("ann", "failed"), failure_by("ida"))
  before.assessments.put(("ann", "void"), voided(failure_by("ida")))
  ask_for_keys(edit before, "old", "max")
  before.handovers.put(("max", "open"), repair("mule"))
  before.handovers.put(("max", "closed"), returned(repair("mule")))
  broken_rule(before, role, make_edit) is none
}

fn broken_rule(before: State, role: Role, make_edit: fn(edit State)) -> Text? {
  var after = copy before, tx = saved_state.fake_tx("ida", Moment.epoch(), role.rank)
  make_edit(edit after)
  saved_state.run_rules(before, after, edit tx)
  tx.broken_rule.map(rule => "{rule}")
}

fn add_respect(edit state: State, number: Int) {
  respect = Respect { describes: :vehicle, features: [Feature { name: "feature-{number}" }] }
  state.respects.put("{number}", respect)
}

fn add_vehicle(edit state: State, number: Int) {
  state.vehicles.put("{number}", Vehicle { features: [] })
}

fn add_route(edit state: State, number: Int) {
  state.routes.put("{number}", Route { ground: :yard, features: [] })
}

fn outing() -> Outing {
  Outing { vehicle: "rig", route: "cones", level: :yard, features: [] }
}

fn failure_by(instructor: Str) -> Assessment {
  at = Moment.epoch()
  Assessment { outing: outing(), outcome: :failed, instructor, taken_at: at, recorded_at: at }
}

fn voided(assessment: Assessment, manager: Str = "ida", reason: Remark = "slip") -> Assessment {
  Assessment { ..assessment, voided: Voiding { manager, at: Moment.epoch(), reason } }
}

fn ask_for_keys(edit state: State, id: Str, asked_by: Str, at: Moment = Moment.epoch()) {
  asked = KeyRequest { outing: outing(), escort: none, asked_by, at, reasons: [] }
  state.key_requests.put(("ann", id), asked)
}

fn repair(vehicle: Name) -> Handover { Handover { vehicle, at: Moment.epoch(), purpose: "brakes" } }

fn returned(handover: Handover, by: Str = "ida", at: Moment = Moment.epoch()) -> Handover {
  Handover { ..handover, returned: Return { at, by, was_driven: true } }
}

fn may_hand_over(role: Role, holder: Str, id: Str, handover: Handover) -> Bool {
  is_allowed(role, state => state.handovers.put((holder, id), handover))
}

fn may_save(role: Role, id: Str, assessment: Assessment) -> Bool {
  is_allowed(role, state => state.assessments.put(("ann", id), assessment))
}

test "only a manager describes the school" {
  role = each(Role.all)
  may = role is :manager | :owner
  expect is_allowed(role, state => add_respect(edit state, 1)) == may
  expect is_allowed(role, state => state.respects.remove("0")) == may
  expect is_allowed(role, state => add_vehicle(edit state, 1)) == may
  expect is_allowed(role, state => add_route(edit state, 1)) == may
  expect is_allowed(role, state => state.policy.max_gap_days = 1) == may
}

test "the school is within its quotas" {
  extra = each(0, 1)
  fits = extra == 0
  expect is_allowed(:manager, state => for i in 0..200 + extra { add_vehicle(edit state, i) })
    == fits
  expect is_allowed(:manager, state => for i in 0..100 + extra { add_route(edit state, i) }) == fits
  expect is_allowed(:manager, state => for i in 0..32 + extra { add_respect(edit state, i) })
    == fits
}

test "only staff record assessments, in their own names" {
  expect may_save(:instructor, "new", failure_by("ida"))
  expect not may_save(:instructor, "new", failure_by("max"))
  expect not may_save(:student, "new", failure_by("ida"))
  expect not is_allowed(:owner, state => state.assessments.put(("ida", "new"), failure_by("ida")))
}

test "an assessment never changes, except that a manager may void it once" {
  failure = failure_by("ida")
  expect may_save(:manager, "failed", voided(failure))
  expect not may_save(:instructor, "failed", voided(failure))
  expect not may_save(:owner, "failed", Assessment { ..failure, outcome: :passed })
  expect not may_save(:owner, "void", failure)
  expect not may_save(:instructor, "new", voided(failure))
  expect not may_save(:manager, "failed", voided(failure, manager: "max"))
  expect not may_save(:manager, "void", voided(failure, reason: "another slip"))
  expect not is_allowed(:owner, state => state.assessments.remove(("ann", "failed")))
}

test "only staff ask for keys, and an answer never changes" {
  expect is_allowed(:instructor, state => ask_for_keys(edit state, "new", "ida"))
  expect not is_allowed(:student, state => ask_for_keys(edit state, "new", "ida"))
  expect not is_allowed(:instructor, state => ask_for_keys(edit state, "new", "max"))
  expect not is_allowed(:owner, state => ask_for_keys(edit state, "old", "ida"))
  expect not is_allowed(:owner, state => state.key_requests.remove(("ann", "old")))
}

test "only staff take vehicles and return keys, in their own names" {
  role = each(Role.all)
  expect may_hand_over(role, "ida", "new", repair("pup")) == (role is not :student)
  expect may_hand_over(role, "max", "open", returned(repair("mule"))) == (role is not :student)
  expect not may_hand_over(role, "max", "new", repair("pup"))
  expect not may_hand_over(role, "max", "open", returned(repair("mule"), by: "max"))
}

test "a handover never changes, except to be returned once" {
  undriven = Return { at: Moment.epoch(), by: "ida", was_driven: false }
  expect not may_hand_over(:owner, "max", "closed", Handover {
    ..repair("mule"),
    returned: undriven,
  })

  expect not may_hand_over(:owner, "max", "open", returned(repair("pup")))
  expect not may_hand_over(:owner, "ida", "new", returned(repair("pup")))
  expect not is_allowed(:owner, state => state.handovers.remove(("max", each("open", "closed"))))
}

test "a handover or a return is dated now" {
  seconds = each(-1, 0, 1)
  at = Moment.epoch() + 1s * seconds
  expect may_hand_over(:owner, "ida", "new", Handover { ..repair("pup"), at }) == (seconds == 0)
  expect may_hand_over(:owner, "max", "open", returned(repair("mule"), at: at)) == (seconds == 0)
}

test "a record is dated now, and an assessment was taken no later" {
  seconds = each(-1, 0, 1)
  at = Moment.epoch() + 1s * seconds
  expect is_allowed(:instructor, state => ask_for_keys(edit state, "new", "ida", at))
    == (seconds == 0)

  assessment = Assessment { ..failure_by("ida"), outcome: each(Outcome.all) }
  expect may_save(:instructor, "new", Assessment { ..assessment, taken_at: at }) == (seconds <= 0)
  expect may_save(:instructor, "new", Assessment { ..assessment, recorded_at: at })
    == (seconds == 0)
}

test "a new assessment is from the last 30 days, or is an old record from 1900 or later" {
  (is_old_record, outcome, early) = (each(true, false), each(Outcome.all), each(0s, 1us))
  assessment = Assessment { ..failure_by("ida"), outcome, is_old_record }
  month_old = Assessment { ..assessment, taken_at: Moment.epoch() - 24h * 30 - early }
  expect may_save(:instructor, "new", month_old) == (is_old_record or early == 0s)

  start_of_1900 = time.parse("1900-01-01T00:00:00Z") else panic("that's RFC 3339")
  ancient = Assessment { ..assessment, taken_at: start_of_1900 - early }
  expect may_save(:instructor, "new", ancient) == (is_old_record and early == 0s)
}

test "an assessment that's already saved can be voided, however it's dated" {
  var before = State {}
  mistyped = Assessment { ..failure_by("ida"), taken_at: Moment.epoch() - 24h * 365 * 2_000 }
  before.assessments.put(("ann", "old"), mistyped)
  expect broken_rule(
    before,
    :manager,
    state => state.assessments.put(("ann", "old"), voided(mistyped)),
  ) is none
}

fn respect_of(describes: Subject, names: [FeatureName]) -> Respect {
  Respect { describes, features: names.map(name => Feature { name }) }
}

// Returns the rule that's broken by this edit to a school whose one respect is the gearbox.
fn broken_after(set_up: fn(edit State), make_edit: fn(edit State)) -> Text? {
  var before = State {}
  before.respects.put("gearbox", respect_of(:vehicle, ["automatic", "manual"]))
  set_up(edit before)
  broken_rule(before, :manager, make_edit)
}

type User = vehicle | route | record

fn use_feature(edit state: State, user: User, name: Name) {
  match user {
    :vehicle => state.vehicles.put("rig", Vehicle { features: [name] })
    :route => state.routes.put("cones", Route { ground: :yard, features: [name] })
    :record => state.recorded_features.put(name, ())
  }
}

test "nothing comes to name a feature that doesn't exist" {
  user = each(User.all)
  rule = if user is :record {
    "only a feature that exists is recorded"
  } else {
    "a vehicle or a route has only features that exist"
  }

  expect broken_after(_ => {}, state => use_feature(edit state, user, "manual")) is none
  expect broken_after(_ => {}, state => use_feature(edit state, user, "wings")) == rule
}

test "a change to a vehicle or a route is dated" {
  (user, is_removed, seconds) = (each(User.vehicle, User.route), each(true, false), each(-1, 0))
  broken = broken_after(
    state => use_feature(edit state, user, "automatic"),
    state => {
      use_feature(edit state, user, "manual")
      at = Moment.epoch() + 1s * seconds
      if user is :vehicle {
        if is_removed { state.vehicles.remove("rig") }
        state.vehicles_changed.put("rig", at)
      } else {
        if is_removed { state.routes.remove("cones") }
        state.routes_changed.put("cones", at)
      }
    },
  )

  expect broken
    == if seconds == 0 { none } else { some("a change to a vehicle or a route is dated") }
}

type Loss = deleted | dropped | moved | redescribed

fn lose_manual(edit state: State, loss: Loss) {
  match loss {
    :deleted => state.respects.remove("gearbox")
    :dropped | :moved => state.respects.put("gearbox", respect_of(:vehicle, ["automatic"]))
    :redescribed => state.respects.put("gearbox", respect_of(:conditions, ["automatic", "manual"]))
  }

  if loss is :moved {
    state.respects.put("levers", respect_of(:vehicle, ["manual"]))
  }
}

test "a feature that is in use stays in its respect" {
  (user, loss) = (each(User.all), each(Loss.all))
  expect broken_after(_ => {}, state => lose_manual(edit state, loss)) is none
  expect broken_after(
    state => use_feature(edit state, user, "manual"),
    state => lose_manual(edit state, loss),
  ) == "a feature that is in use stays in its respect"
}

fn drive_a_manual(edit state: State, is_assessed: Bool) {
  manual = Outing { ..outing(), features: ["manual"] }
  if is_assessed {
    state.assessments.put(("ann", "new"), Assessment { ..failure_by("ida"), outing: manual })
  } else {
    ask_for_keys(edit state, "new", "ida")
    _ = state.key_requests.update(("ann", "new"), asked => { asked.outing = manual })
  }
}

test "the features of an assessment or a drive are recorded for good" {
  rule = "the features of an assessment or a drive are recorded for good"
  is_assessed = each(true, false)
  expect broken_after(_ => {}, state => drive_a_manual(edit state, is_assessed)) == rule
  expect broken_after(
    state => use_feature(edit state, :record, "manual"),
    state => drive_a_manual(edit state, is_assessed),
  ) is none
  expect broken_after(
    state => use_feature(edit state, :record, "manual"),
    state => state.recorded_features.remove("manual"),
  ) == rule
}
