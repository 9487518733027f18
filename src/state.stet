// The stored data, and the list of rules that every change to it has to follow.
import error
import server/saved_state { Tx }
import server/store
import ./catalog { Feature, Policy, Respect, Route, Vehicle }
import ./date_rules
import ./feature_rules
import ./handover_rules
import ./key_rules
import ./outing_rules
import ./permanence_rules
import ./rankings { Ranking }
import ./records { Assessment, Handover, KeyRequest, RecordKey }
import ./role_rules

pub data RespectIndexes { feature: store.Index<Text> }

pub RespectIndexes is store.Indexes<Text, Respect> {
  fn add_keys(edit self, _name: Text, respect: Respect) {
    claim every name: Text {
      @feature.has(name)
        == ((old @feature).has(name) or any feature in respect.features { feature.name == name })
    }

    for feature in respect.features { @feature.add_unique(feature.name) }
  }
}

// The vehicle and the route of each failed check that isn't void.
pub data AssessmentIndexes { failed_in: store.Index<Text>, failed_on: store.Index<Text> }

pub AssessmentIndexes is store.Indexes<RecordKey, Assessment> {
  fn add_keys(edit self, _key: RecordKey, assessment: Assessment) {
    if assessment.outcome is :passed or assessment.voided is not none { return }

    @failed_in.add(assessment.outing.vehicle)
    @failed_on.add(assessment.outing.route)
  }
}

pub data HandoverIndexes {
  id: store.Index<Text>,
  log: store.Index<(Text, Text)>,  // The vehicle's name, and then the handover's id.

  // What the open handovers hold. These are unique, so the store itself refuses a second hold.
  held_vehicle: store.Index<Text>,
  held_student: store.Index<Text>,
  held_escort: store.Index<Text>,
}

pub HandoverIndexes is store.Indexes<RecordKey, Handover> {
  fn add_keys(edit self, key: RecordKey, handover: Handover) {
    (holder, id) = key
    @id.add_unique(id)
    @log.add((handover.vehicle, id))
    if handover.returned is not none { return }

    @held_vehicle.add_unique(handover.vehicle)
    if handover.outing is not none { @held_student.add_unique(holder) }
    if handover.held_escort() is some(escort) { @held_escort.add_unique(escort) }
  }
}

pub type State {
  pub respects: store.Table<Text, Respect, store.InMemory, RespectIndexes> = store.Table(),
  pub vehicles: store.Table<Text, Vehicle> = store.Table(),
  pub routes: store.Table<Text, Route> = store.Table(),
  pub policy: Policy = Policy { max_gap_days: 90 },
  pub recorded_features: store.Table<Text, ()> = store.Table(),

  // When each was last altered or removed. These outlast it, since its name may be used again.
  pub vehicles_changed: store.Table<Text, Moment> = store.Table(),
  pub routes_changed: store.Table<Text, Moment> = store.Table(),

  pub assessments: store.Table<RecordKey, Assessment, store.InMemory, AssessmentIndexes> =
    store.Table(),
  pub key_requests: store.Table<RecordKey, KeyRequest> = store.Table(),

  // A student's handover has the same key as its request.
  pub handovers: store.Table<RecordKey, Handover, store.InMemory, HandoverIndexes> = store.Table(),
}

pub State is store.Tables

pub spec fn State.all_features(self) -> [Feature] {
  @respects.entries().map(((_, respect)) => respect).flat_map(respect => respect.features)
}

pub fn State.ranking(self) -> Ranking {
  claim result.features == @all_features()
  claim every name: Text { result.has(name) == feature_rules.exists(self, name) }

  Ranking(@respects.all().values())
}

const max_respects = 32
const max_vehicles = 200
const max_routes = 100

pub fn State.is_within_quotas(self) -> Bool {
  @respects.size() <= max_respects
    and @vehicles.size() <= max_vehicles
    and @routes.size() <= max_routes
}

// The store would refuse this too, but only after the safeguards, whose errors have to come last.
pub fn State.check_quotas(self) {
  if not @is_within_quotas() {
    fail error.conflict(
      "A school can have at most {max_respects} respects, {max_vehicles} vehicles and {max_routes} routes."
    )
  }
}

pub const database = saved_state.Database<State>.new()

pub State is saved_state.Stored {
  keeps_members = true

  // This lists the rules by how they're kept, and the *_rules.stet files have what each one tests.
  // A guarded rule is tested on every write, and a proved one is shown to hold for every route.
  // Keep each `proved require` here, since the prover can't follow one in a helper to the routes.
  fn rules(before: State, after: State, edit tx: Tx) {
    // A new table won't compile until it's listed here, as a reminder to give it rules.
    State {
      respects: _,
      vehicles: _,
      routes: _,
      policy: _,
      recorded_features: _,
      vehicles_changed: _,
      routes_changed: _,
      assessments: _,
      key_requests: _,
      handovers: _,
    } = after

    // Only guarded. A proof doesn't know the caller's role.
    role_rules.guard_all(before, after, edit tx)
    tx.guard_rule("the school is within its quotas", after.is_within_quotas())

    // Guarded and proved.
    kept_only_voided = tx.keeps_rule(
      "an assessment never changes, except to be voided once",
      permanence_rules.assessments_are_only_voided(before, after),
    )
    proved require kept_only_voided

    kept_only_added = tx.keeps_rule(
      "an answer never changes",
      permanence_rules.answers_are_only_added(before, after),
    )
    proved require kept_only_added

    kept_only_returned = tx.keeps_rule(
      "a handover never changes, except to be returned once",
      permanence_rules.handovers_are_only_returned(before, after),
    )
    proved require kept_only_returned

    kept_handled_now = tx.keeps_rule(
      "a handover or a return is dated now",
      date_rules.handovers_are_dated(before, after, tx.now),
    )
    proved require kept_handled_now

    kept_truly_dated = tx.keeps_rule(
      "a record is dated now, and an assessment was taken no later",
      date_rules.records_are_dated(before, after, tx.now),
    )
    proved require kept_truly_dated

    kept_plausibly_dated = tx.keeps_rule(
      "a new assessment is from the last 30 days, or is an old record from 1900 or later",
      date_rules.assessments_are_plausible(before, after, tx.now),
    )
    proved require kept_plausibly_dated

    kept_changes_dated = tx.keeps_rule(
      "a change to a vehicle or a route is dated",
      date_rules.changes_are_dated(before, after, tx.now),
    )
    proved require kept_changes_dated

    kept_known = tx.keeps_rule(
      "a vehicle or a route has only features that exist",
      feature_rules.equipment_is_known(before, after),
    )
    proved require kept_known

    kept_in_use = tx.keeps_rule(
      "a feature that is in use stays in its respect",
      feature_rules.those_in_use_stay(before, after),
    )
    proved require kept_in_use

    kept_for_good = tx.keeps_rule(
      "the features of an assessment or a drive are recorded for good",
      feature_rules.records_are_noted_for_good(before, after),
    )
    proved require kept_for_good

    // Guarded, and proved below of a school that has lost no feature.
    recorded_exist = feature_rules.recorded_ones_exist(before, after)
    tx.guard_rule("only a feature that exists is recorded", recorded_exist)

    // Only proved, so these never run. Just the tests that break a rule on purpose skip them.
    if not tx.skips_proof {
      proved require key_rules.new_answers_follow_from_records(before, after)
      proved require handover_rules.match_grants(before, after)
      proved require if handover_rules.holds_nothing_twice(before) {
        handover_rules.holds_nothing_twice(after)
      }

      proved require if handover_rules.has_all_that_are_out(before) {
        handover_rules.has_all_that_are_out(after)
      }

      proved require outing_rules.new_ones_are_as_described(before, after)
      proved require if feature_rules.none_has_gone(before) { recorded_exist }
      proved require if feature_rules.none_has_gone(before) { feature_rules.none_has_gone(after) }
      proved require if feature_rules.none_is_forgotten(before) {
        feature_rules.none_is_forgotten(after)
      }
    }
  }
}
