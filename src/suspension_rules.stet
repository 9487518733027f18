// What keeps a student from repeating the outing that they failed, once its vehicle or its route
// has been described anew. None of this runs.
import ./catalog { Subject }
import ./difficulty { Level }
import ./feature_rules { describes }
import ./hardness
import ./key_rules
import ./outing_rules
import ./records { Assessment, Outing, RecordKey }
import ./state { State }

// Whether this is a failed check that's neither void nor made good.
pub spec fn is_open(state: State, key: RecordKey, saved: Assessment) -> Bool {
  (student, id) = key
  key_rules.counts_as(saved, :failed) and not key_rules.has_made_good(state, student, id, saved)
}

// Whether these features are at least as hard as all that the outing recorded of this subject.
pub spec fn live_up_to(state: State, subject: Subject, names: [Text], failed: Outing) -> Bool {
  every name in failed.features {
    if describes(state, name, subject) { hardness.shows(state.all_features(), names, name) }
  }
}

// The same for each of these checks that's open, none of which was above the `highest` level.
pub spec fn all_lived_up_to(
  state: State,
  checks: [RecordKey],
  subject: Subject,
  highest: Level,
  names: [Text],
) -> Bool {
  every key in checks {
    if state.assessments.row(key) is some(saved) and is_open(state, key, saved) {
      hardness.is_as_high(highest, saved.outing.level)
        and live_up_to(state, subject, names, saved.outing)
    }
  }
}

// Whether the outing's vehicle is described as at least as hard as it was then.
pub spec fn vehicle_is_as_hard(state: State, failed: Outing) -> Bool {
  vehicle = state.vehicles.row(failed.vehicle) else return false
  live_up_to(state, :vehicle, vehicle.features, failed)
}

pub spec fn route_is_as_hard(state: State, failed: Outing) -> Bool {
  route = state.routes.row(failed.route) else return false
  live_up_to(state, :route, route.features, failed)
    and (route.ground is :public or failed.level is :yard)
}

// This vehicle is at least as hard as it was for each open failure in it.
pub spec fn vehicle_keeps_suspensions(state: State, name: Text) -> Bool {
  every key: RecordKey {
    if state.assessments.row(key) is some(saved)
        and saved.outing.vehicle == name
        and is_open(state, key, saved) {
      vehicle_is_as_hard(state, saved.outing)
    }
  }
}

pub spec fn route_keeps_suspensions(state: State, name: Text) -> Bool {
  every key: RecordKey {
    if state.assessments.row(key) is some(saved)
        and saved.outing.route == name
        and is_open(state, key, saved) {
      route_is_as_hard(state, saved.outing)
    }
  }
}

// While both do, a student who failed is refused that vehicle on that route in those conditions,
// unless they failed alone and now take an escort.
pub proof fn nobody_repeats_a_failure(
  state: State,
  student: Text,
  id: Text,
  failure: Assessment,
  repeat: Outing,
  now: Moment,
) {
  spec failed = failure.outing

  require identical(state.assessments.row((student, id)), some(failure))
  require is_open(state, (student, id), failure), feature_rules.all_exist(state, failed.features)
  require vehicle_keeps_suspensions(state, failed.vehicle)
  require route_keeps_suspensions(state, failed.route)
  require repeat.vehicle == failed.vehicle, repeat.route == failed.route
  require outing_rules.is_as_described(state, repeat)
  require not (failed.level is :road and repeat.level is :escorted)
  require every name in failed.features {
    if describes(state, name, :conditions) { repeat.features.has(name) }
  }

  claim not key_rules.clears(state, student, repeat, now)
}
