// What a new record has to say of its outing, so that none seems easier than it was.
// None of this runs. `State.rules` has it proved for every route.
import ./key_rules
import ./records { Outing, RecordKey }
import ./state { State }

// It has its vehicle's features, its route's and then the conditions, at a level that suits the
// route.
pub spec fn is_as_described(state: State, outing: Outing) -> Bool {
  vehicle = state.vehicles.row(outing.vehicle) else return false
  route = state.routes.row(outing.route) else return false
  (vehicle.features + route.features).is_prefix_of(outing.features)
    and has_every_condition(state, outing.features)
    and (outing.level is :yard) == (route.ground is :yard)
}

pub spec fn has_every_condition(state: State, names: [Text]) -> Bool {
  every key: Text {
    if state.respects.row(key) is some(respect) and respect.describes is :conditions {
      any feature in respect.features { names.has(feature.name) }
    }
  }
}

pub spec fn new_ones_are_as_described(before: State, after: State) -> Bool {
  in_assessments = every key: RecordKey {
    if before.assessments.row(key) is none and after.assessments.row(key) is some(added) {
      is_as_described(before, added.outing)
    }
  }

  in_assessments and every key: RecordKey {
    if before.key_requests.row(key) is none and after.key_requests.row(key) is some(asked) {
      is_as_described(before, asked.outing)
        and (asked.outing.level is not :escorted or asked.escort is not none)
    }
  }
}

// A pass that lacks one of the conditions clears nobody, since every request has to give them all.
pub spec fn strands_no_pass(before: State, after: State) -> Bool {
  every key: RecordKey {
    if before.assessments.row(key) is some(pass)
        and key_rules.counts_as(pass, :passed)
        and has_every_condition(before, pass.outing.features) {
      has_every_condition(after, pass.outing.features)
    }
  }
}
