// The store's rules about the names of features, which keep `Ranking.rating_of` from meeting one
// that has gone, and a description from leaving out one that's required. They share no code with
// features.stet, which the routes use to follow them.
import ./catalog { Respect, Subject }
import ./records { RecordKey }
import ./state { State }

pub spec fn exists(state: State, name: Text) -> Bool {
  any key: Text {
    state.respects.row(key) is some(respect)
      and any feature in respect.features { feature.name == name }
  }
}

pub spec fn describes(state: State, name: Text, subject: Subject) -> Bool {
  any key: Text {
    state.respects.row(key) is some(respect)
      and respect.describes == subject
      and any feature in respect.features { feature.name == name }
  }
}

pub spec fn all_exist(state: State, names: [Text]) -> Bool {
  every name in names { exists(state, name) }
}

// Whether a vehicle or a route has this feature, or it's among the recorded ones.
pub spec fn is_needed(state: State, name: Text) -> Bool {
  state.recorded_features.row(name) is not none
    or any key: Text {
      state.vehicles.row(key) is some(vehicle) and is_among(name, vehicle.features)
    }
    or any key: Text {
      state.routes.row(key) is some(route) and is_among(name, route.features)
    }
}

spec fn is_among(name: Text, names: [Text]) -> Bool {
  any other in names { other == name }
}

// Every feature that a vehicle, a route, an assessment or a granted request names is still there.
pub spec fn none_has_gone(state: State) -> Bool {
  notes_every_record(state) and every name: Text {
    if is_needed(state, name) { exists(state, name) }
  }
}

spec fn notes_every_record(state: State) -> Bool {
  in_assessments = every key: RecordKey {
    if state.assessments.row(key) is some(assessment) {
      all_recorded(state, assessment.outing.features)
    }
  }

  in_assessments and every key: RecordKey {
    if state.key_requests.row(key) is some(asked) and asked.reasons.is_empty() {
      all_recorded(state, asked.outing.features)
    }
  }
}

pub spec fn all_recorded(state: State, names: [Text]) -> Bool {
  every name in names { state.recorded_features.row(name) is not none }
}

pub proof fn none_has_gone_at_first() { claim none_has_gone(State {}) }

// Every vehicle and route has a feature in each required respect that describes it. Otherwise it
// would count as easier than all of them, and slip past a missing pass or a suspension.
pub spec fn none_is_forgotten(state: State) -> Bool {
  every key: Text {
    if state.respects.row(key) is some(respect) { is_met(state, respect) }
  }
}

pub spec fn is_met(state: State, respect: Respect) -> Bool {
  by_vehicles = every key: Text {
    if state.vehicles.row(key) is some(vehicle) { meets(:vehicle, vehicle.features, respect) }
  }

  by_vehicles and every key: Text {
    if state.routes.row(key) is some(route) { meets(:route, route.features, respect) }
  }
}

pub spec fn meets(subject: Subject, names: [Text], respect: Respect) -> Bool {
  if respect.is_required and respect.describes == subject {
    any feature in respect.features { is_among(feature.name, names) }
  }
}

pub proof fn none_is_forgotten_at_first() { claim none_is_forgotten(State {}) }

fn is_listed(state: State, name: Str) -> Bool {
  claim result == exists(state, name)

  state.respects.count_by(it => it.feature, name) > 0
}

fn are_recorded(state: State, names: [Text]) -> Bool {
  names.all(name => state.recorded_features.has(name))
}

pub fn equipment_is_known(before: State, after: State) -> Bool {
  after.vehicles.all_new_values(
    before.vehicles,
    vehicle => vehicle.features,
    names => names.all(name => is_listed(after, name)),
  )
    and after.routes.all_new_values(
      before.routes,
      route => route.features,
      names => names.all(name => is_listed(after, name)),
    )
}

pub fn those_in_use_stay(before: State, after: State) -> Bool {
  after.respects.all_changes(before.respects, (_, was, now) => {
    original = was else return true
    original.features.all(
      feature => stays(feature.name, original, now) or is_unused(after, feature.name)
    )
  })
}

pub fn stays(name: Str, original: Respect, replacement: Respect?) -> Bool {
  next = replacement else return false
  next.describes == original.describes and next.features.any(feature => feature.name == name)
}

fn is_unused(state: State, name: Str) -> Bool {
  claim result == not is_needed(state, name)

  not state.recorded_features.has(name)
    and state.vehicles.all().values().all(vehicle => vehicle.features.all(used => used != name))
    and state.routes.all().values().all(route => route.features.all(used => used != name))
}

pub fn records_are_noted_for_good(before: State, after: State) -> Bool {
  after.assessments.all_new_values(
    before.assessments,
    assessment => assessment.outing.features,
    names => are_recorded(after, names),
  )
    and after.key_requests.all_changes(before.key_requests, (_, _, now) => {
      asked = now else return true
      not asked.is_granted() or are_recorded(after, asked.outing.features)
    })
    and after.recorded_features.all_old_rows(before.recorded_features, _ => false)
}

pub fn recorded_ones_exist(before: State, after: State) -> Bool {
  after.recorded_features.all_changes(
    before.recorded_features,
    (name, _, _) => is_listed(after, name),
  )
}
