// Keeps the names of features in step with the school's respects.
import ./catalog { Feature, Name, Respect, Subject }
import ./feature_rules { all_exist, is_needed }
import ./outing_rules
import ./rejections { rejection }
import ./state { State }

// Fails with 400 unless each name is a feature of this subject, in a respect of its own.
pub fn check_list(state: State, subject: Subject, names: [Text]) {
  claim if succeeds { all_exist(state, names) }

  var listed = Set<Text>()
  for name in names {
    (respect_name, respect) = state.respects.find(it => it.feature, name)
      else fail rejection(400, "unknown_feature", `there is no feature "{0}"`, [name])
    if respect.describes != subject {
      fail rejection(400, "misplaced_feature", `"{0}" describes something else`, [name])
    }

    if not listed.add(respect_name) {
      fail rejection(400, "repeated_respect", `give only one feature for "{0}"`, [respect_name])
    }
  }
}

// Every condition has to be given. Otherwise leaving one out would make a drive seem easier than it
// is, and slip past a missing pass or a suspension.
pub fn check_conditions(state: State, names: [Text]) {
  claim if succeeds {
    all_exist(state, names) and outing_rules.has_every_condition(state, names)
  }

  check_list(state, :conditions, names)
  for (respect_name, respect) in state.respects.all().to_list() {
    if respect.describes is :conditions and not is_given(respect, names) {
      fail rejection(400, "missing_condition", `give a condition for "{0}"`, [respect_name])
    }
  }
}

// Fails with 400 unless a vehicle or a route can be described by just these features.
pub fn check_description(state: State, subject: Subject, names: [Text]) {
  claim if succeeds {
    all_exist(state, names) and every key: Text {
      if state.respects.row(key) is some(respect) { feature_rules.meets(subject, names, respect) }
    }
  }

  check_list(state, subject, names)
  for (respect_name, respect) in state.respects.all().to_list() {
    if respect.is_required and respect.describes == subject and not is_given(respect, names) {
      fail rejection(400, "missing_respect", `give a feature for "{0}"`, [respect_name])
    }
  }
}

// Fails with 409 if it's required, and something that it describes has none of its features.
pub fn check_all_described(state: State, respect: Respect) {
  claim succeeds == feature_rules.is_met(state, respect)

  if not respect.is_required { return }

  for (name, names) in descriptions_of(state, respect.describes) {
    if not is_given(respect, names) {
      fail rejection(409, "not_described", `the {0} "{1}" has none of these features`, [
        respect.describes.name,
        name,
      ])
    }
  }
}

// The name and the features of each vehicle, or of each route.
fn descriptions_of(state: State, subject: Subject) -> List<(Text, List<Name>)> {
  claim every (name, names) in result {
    match subject {
      :vehicle => state.vehicles.row(name)?.features == names
      :route => state.routes.row(name)?.features == names
      :conditions => false
    }
  }

  match subject {
    :vehicle => state.vehicles.all().to_list().map(((name, vehicle)) => (name, vehicle.features))
    :route => state.routes.all().to_list().map(((name, route)) => (name, route.features))
    :conditions => []
  }
}

// The names of all the features that describe this subject.
pub fn describing(state: State, subject: Subject) -> Set<Text> {
  claim every name: Text {
    result.has(name) == feature_rules.describes(state, name, subject)
  }

  respects = state.respects.all().values()
  var names = Set<Text>()
  for at, respect in respects {
    invariant every name: Text {
      names.has(name) == any done in respects[..at] {
        done.describes == subject and any feature in done.features { feature.name == name }
      }
    }

    if respect.describes == subject { names.extend(respect.features.map(feature => feature.name)) }
  }

  names
}

fn is_given(respect: Respect, names: [Text]) -> Bool {
  respect.features.any(feature => names.has(feature.name))
}

// Fails with 409 if the replacement drops a feature that is in use, or gives it another subject.
pub fn check_replacement(state: State, current: Respect, replacement: Respect?) {
  claim succeeds == every feature in current.features {
    feature_rules.stays(feature.name, current, replacement) or not is_needed(state, feature.name)
  }

  for Feature { name, .. } in current.features {
    is_kept = replacement is some(next)
      and next.describes == current.describes
      and next.features.any(feature => feature.name == name)
    if not is_kept and is_in_use(state, name) {
      fail rejection(409, "feature_in_use", `the feature "{0}" is in use`, [name])
    }
  }
}

fn is_in_use(state: State, name: Name) -> Bool {
  claim result == is_needed(state, name)

  state.recorded_features.has(name)
    or state.vehicles.all().values().any(vehicle => vehicle.features.has(name))
    or state.routes.all().values().any(route => route.features.has(name))
}

// Clearances are worked out from old records, so the features that those name can never be dropped.
pub fn keep_for_good(edit state: State, names: [Text]) {
  claim identical(state, State { ..old state, recorded_features: state.recorded_features })
  claim every name: Text {
    (state.recorded_features.row(name) is not none)
      == (names.has(name) or (old state).recorded_features.row(name) is not none)
  }

  for name in names {
    if not state.recorded_features.has(name) { state.recorded_features.insert(name, ()) }
  }
}
