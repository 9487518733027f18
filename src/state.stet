// The stored data, and the rules that every change to it has to follow.
import error
import server/saved_state { Tx }
import server/store
import ./catalog { Policy, Ranking, Respect, Route, Variant, Vehicle }
import ./feature_rules
import ./handover_rules
import ./key_rules
import ./outing_rules
import ./records { Assessment, Handover, KeyRequest }
import ./roles { Role }

pub data RespectIndexes { feature: store.Index<Text> }

pub RespectIndexes is store.Indexes<Text, Respect> {
  fn add_keys(edit self, _name: Text, respect: Respect) {
    claim every name: Text {
      @feature.has(name)
        == ((old @feature).has(name) or any variant in respect.features { variant.name == name })
    }

    for variant in respect.features { @feature.add_unique(variant.name) }
  }
}

// The vehicle and the route of each failed check that isn't void.
pub data AssessmentIndexes { failed_in: store.Index<Text>, failed_on: store.Index<Text> }

pub AssessmentIndexes is store.Indexes<(Text, Text), Assessment> {
  fn add_keys(edit self, _key: (Text, Text), assessment: Assessment) {
    if assessment.outcome is :passed or assessment.voided is not none { return }

    @failed_in.add(assessment.outing.vehicle)
    @failed_on.add(assessment.outing.route)
  }
}

pub data HandoverIndexes {
  id: store.Index<Text>,
  log: store.Index<(Text, Text)>,

  // What the open handovers hold. These are unique, so the store itself refuses a second hold.
  held_vehicle: store.Index<Text>,
  held_student: store.Index<Text>,
  held_escort: store.Index<Text>,
}

pub HandoverIndexes is store.Indexes<(Text, Text), Handover> {
  fn add_keys(edit self, key: (Text, Text), handover: Handover) {
    @id.add_unique(key.1)
    @log.add((handover.vehicle, key.1))
    if handover.returned is not none { return }

    @held_vehicle.add_unique(handover.vehicle)
    if handover.outing is not none { @held_student.add_unique(key.0) }
    if handover.held_escort() is some(escort) { @held_escort.add_unique(escort) }
  }
}

pub type State {
  pub respects: store.Table<Text, Respect, store.InMemory, RespectIndexes> = store.Table(),
  pub vehicles: store.Table<Text, Vehicle> = store.Table(),
  pub routes: store.Table<Text, Route> = store.Table(),
  pub policy: Policy = Policy { max_gap_days: 90 },
  pub recorded_features: store.Table<Text, ()> = store.Table(),

  // When each was last altered or removed. These outlast it, since its name may be used again.
  pub vehicles_changed: store.Table<Text, Moment> = store.Table(),
  pub routes_changed: store.Table<Text, Moment> = store.Table(),

  // A student's records are kept by the student's id, and then their own.
  pub assessments: store.Table<(Text, Text), Assessment, store.InMemory, AssessmentIndexes> =
    store.Table(),
  pub key_requests: store.Table<(Text, Text), KeyRequest> = store.Table(),

  // These are kept by the holder's id, and then their own, so a student's has its request's key.
  pub handovers: store.Table<(Text, Text), Handover, store.InMemory, HandoverIndexes> =
    store.Table(),
}

pub State is store.Tables

pub spec fn State.variants(self) -> [Variant] {
  @respects.entries().map(entry => entry.1).flat_map(respect => respect.features)
}

pub fn State.ranking(self) -> Ranking {
  claim result.variants == @variants()
  claim every name: Text { result.has(name) == feature_rules.exists(self, name) }

  Ranking(@respects.all().values())
}

const max_respects = 32
const max_vehicles = 200
const max_routes = 100

pub fn State.is_within_quotas(self) -> Bool {
  @respects.size() <= max_respects
    and @vehicles.size() <= max_vehicles
    and @routes.size() <= max_routes
}

// The store would refuse this too, but only after the safeguards, whose errors have to come last.
pub fn State.check_quotas(self) {
  if not @is_within_quotas() {
    fail error.conflict(
      "A school can have at most {max_respects} respects, {max_vehicles} vehicles and {max_routes} routes."
    )
  }
}

pub const database = saved_state.Database<State>.new()

pub State is saved_state.Stored {
  keeps_members = true

  fn rules(before: State, after: State, edit tx: Tx) {
    // A new table won't compile until it's listed here.
    State {
      respects,
      vehicles,
      routes,
      policy,
      recorded_features,
      vehicles_changed,
      routes_changed,
      assessments,
      key_requests,
      handovers,
    } = after

    // A proof doesn't know the caller's role, so the rules about roles are only guarded.
    is_manager = tx.role >= Role.manager.rank
    by_managers = respects.all_changes(before.respects, (_, _, _) => is_manager)
      and vehicles.all_changes(before.vehicles, (_, _, _) => is_manager)
      and routes.all_changes(before.routes, (_, _, _) => is_manager)
      and (policy == before.policy or is_manager)
    tx.guard_rule("only a manager describes the school", by_managers)

    tx.guard_rule("the school is within its quotas", after.is_within_quotas())

    is_staff = tx.role >= Role.instructor.rank
    signed = assessments.all_changes(
      before.assessments,
      ((student, _), was, now) => match (was, now) {
        (none, some(added)) => is_staff and added.instructor == tx.user_id and student != tx.user_id
        else => true
      },
    )

    tx.guard_rule("only staff record assessments, in their own names", signed)

    voided_by_manager = assessments.all_new_values(
      before.assessments,
      assessment => assessment.voided,
      voided => {
        voiding = voided else return true
        is_manager and voiding.manager == tx.user_id
      },
    )
    tx.guard_rule("only a manager voids an assessment, in their own name", voided_by_manager)

    asked_by_staff = key_requests.all_new_values(
      before.key_requests,
      asked => asked.asked_by,
      asker => is_staff and asker == tx.user_id,
    )
    tx.guard_rule("only staff ask for keys, in their own names", asked_by_staff)

    handled_by_staff = handovers.all_changes(before.handovers, ((holder, _), _, now) => {
      handover = now else return true
      is_staff and match handover.returned {
        some(returned) => returned.by == tx.user_id
        none => handover.outing is not none or holder == tx.user_id
      }
    })

    tx.guard_rule("only staff take vehicles and return keys, in their own names", handled_by_staff)

    only_voided = assessments.all_changes(before.assessments, (_, was, now) => match (was, now) {
      (none, _) => true
      (some(_), none) => false
      (some(original), some(edited)) => original == Assessment { ..edited, voided: none }
    })

    kept_only_voided =
      tx.keeps_rule("an assessment never changes, except to be voided once", only_voided)
    proved require kept_only_voided

    only_added = key_requests.all_old_rows(before.key_requests, _ => false)
    kept_only_added = tx.keeps_rule("an answer never changes", only_added)
    proved require kept_only_added

    only_returned = handovers.all_changes(before.handovers, (_, was, now) => match (was, now) {
      (_, none) => false
      (none, some(added)) => added.returned is none
      (some(original), some(edited)) => original == Handover { ..edited, returned: none }
    })

    kept_only_returned =
      tx.keeps_rule("a handover never changes, except to be returned once", only_returned)
    proved require kept_only_returned

    handled_now = handovers.all_changes(before.handovers, (_, _, now) => {
      handover = now else return true
      (handover.returned?.at else handover.at) == tx.now
    })

    kept_handled_now = tx.keeps_rule("a handover or a return is dated now", handled_now)
    proved require kept_handled_now

    // A false date would hide a gap, or let a pass make good a failure that came after it.
    asked_now =
      key_requests.all_new_values(before.key_requests, asked => asked.at, at => at == tx.now)
    recorded_now = assessments.all_changes(before.assessments, (_, was, now) => match (was, now) {
      (none, some(added)) => added.recorded_at == tx.now and added.taken_at <= tx.now
      else => true
    })

    kept_truly_dated = tx.keeps_rule(
      "a record is dated now, and an assessment was taken no later",
      asked_now and recorded_now,
    )
    proved require kept_truly_dated

    // A failure with a mistyped year would fall before the student's passes, and suspend nothing.
    start_of_1900 = Moment.from_seconds(-2_208_988_800)
    plausibly_dated = assessments.all_changes(
      before.assessments,
      (_, was, now) => match (was, now) {
        (none, some(added)) => added.taken_at >= start_of_1900
          and (added.taken_at >= tx.now - 720h or added.is_old_record)
        else => true
      },
    )

    kept_plausibly_dated = tx.keeps_rule(
      "a new assessment is from the last 30 days, or is an old record from 1900 or later",
      plausibly_dated,
    )
    proved require kept_plausibly_dated

    // Otherwise a late record could be credited with features that came after the assessment.
    changes_dated = vehicles.all_changes(
      before.vehicles,
      (name, was, now) => was is none or was == now or vehicles_changed.get(name) == tx.now,
    )
      and routes.all_changes(
        before.routes,
        (name, was, now) => was is none or was == now or routes_changed.get(name) == tx.now,
      )
    kept_changes_dated = tx.keeps_rule("a change to a vehicle or a route is dated", changes_dated)
    proved require kept_changes_dated

    kept_known = tx.keeps_rule(
      "a vehicle or a route has only features that exist",
      feature_rules.equipment_is_known(before, after),
    )
    proved require kept_known

    kept_in_use = tx.keeps_rule(
      "a feature that is in use stays in its respect",
      feature_rules.those_in_use_stay(before, after),
    )
    proved require kept_in_use

    for_good = feature_rules.records_are_noted(before, after)
      and recorded_features.all_old_rows(before.recorded_features, _ => false)
    kept_for_good =
      tx.keeps_rule("the features of an assessment or a drive are recorded for good", for_good)
    proved require kept_for_good

    recorded_exist = feature_rules.recorded_ones_exist(before, after)
    tx.guard_rule("only a feature that exists is recorded", recorded_exist)

    // These never run. Only the tests that break a rule on purpose skip their proofs.
    if not tx.skips_proof {
      proved require key_rules.answers_rightly(before, after)
      proved require handover_rules.match_grants(before, after)
      proved require if handover_rules.holds_nothing_twice(before) {
        handover_rules.holds_nothing_twice(after)
      }

      proved require if handover_rules.has_all_that_are_out(before) {
        handover_rules.has_all_that_are_out(after)
      }

      proved require outing_rules.new_ones_are_true(before, after)
      proved require if feature_rules.none_has_gone(before) { recorded_exist }
      proved require if feature_rules.none_has_gone(before) { feature_rules.none_has_gone(after) }
      proved require if feature_rules.none_is_forgotten(before) {
        feature_rules.none_is_forgotten(after)
      }
    }
  }
}
