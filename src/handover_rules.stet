// What any route may do to the handovers. None of this runs, or uses the indexes that holds.stet
// goes by. `State.rules` has it proved for every route.
import ./key_rules { clears }
import ./records { Handover, Outing, RecordKey }
import ./state { State }

spec fn is_escorted(handover: Handover) -> Bool {
  handover.outing is some(outing) and outing.level is :escorted and handover.escort is not none
}

// Whether both are open, and hold the same vehicle, student or escort.
pub spec fn clash(holder: Text, one: Handover, other_holder: Text, other: Handover) -> Bool {
  share_student = one.outing is not none and other.outing is not none and holder == other_holder
  share_escort = is_escorted(one) and is_escorted(other) and one.escort == other.escort
  one.returned is none
    and other.returned is none
    and (one.vehicle == other.vehicle or share_student or share_escort)
}

pub spec fn has_to_wait(state: State, holder: Text, wanted: Handover) -> Bool {
  any key: RecordKey {
    (its_holder, _) = key
    state.handovers.row(key) is some(saved) and clash(its_holder, saved, holder, wanted)
  }
}

pub spec fn holds_nothing_twice(state: State) -> Bool {
  every key: RecordKey {
    every other_key: RecordKey {
      ((holder, _), (other_holder, _)) = (key, other_key)
      if key != other_key
          and state.handovers.row(key) is some(one)
          and state.handovers.row(other_key) is some(other) {
        not clash(holder, one, other_holder, other)
      }
    }
  }
}

pub spec fn has_all_that_are_out(state: State) -> Bool {
  every key: RecordKey {
    if state.handovers.row(key) is some(handover) and handover.returned is none {
      state.vehicles.row(handover.vehicle) is not none
    }
  }
}

pub proof fn all_is_well_at_first() {
  claim holds_nothing_twice(State {}) and has_all_that_are_out(State {})
}

// Each new grant is a new handover of just what was granted, and a student gets one no other way.
pub spec fn match_grants(before: State, after: State) -> Bool {
  every key: RecordKey {
    added = if before.handovers.row(key) is none { after.handovers.row(key) } else { none }
    if before.key_requests.row(key) is none
        and after.key_requests.row(key) is some(asked)
        and asked.reasons.is_empty() {
      added is some(handover)
        and handover.vehicle == asked.outing.vehicle
        and handover.outing == asked.outing
        and handover.escort == asked.escort
    } else {
      added?.outing is none
    }
  }
}

// Whether `next` has the same vehicle out on the same route, from the very moment that `last`
// ended.
pub spec fn carries_on(last: Handover, next: Handover) -> Bool {
  last.returned?.at == next.at
    and next.returned is none
    and next.vehicle == last.vehicle
    and next.outing?.route == last.outing?.route
}

// Whatever keys come back, and however, nobody is cleared for more than they were.
pub proof fn no_return_restores(
  before: State,
  after: State,
  student: Text,
  wanted: Outing,
  now: Moment,
) {
  require identical(after, State { ..before, handovers: after.handovers })
  require every key: RecordKey {
    if before.handovers.row(key)?.returned is not none {
      identical(after.handovers.row(key), before.handovers.row(key))
    }
  }

  claim if clears(after, student, wanted, now) { clears(before, student, wanted, now) }
}

// Keys that came back undriven leave a student as if they had never asked for them.
pub proof fn undriven_keys_count_for_nothing(
  state: State,
  unasked: State,
  student: Text,
  id: Text,
  wanted: Outing,
  now: Moment,
) {
  require state.handovers.row((student, id))?.returned is some(returned) and not returned.was_driven
  require identical(unasked, State { ..state, key_requests: unasked.key_requests })
  require unasked.key_requests.differs_only_at(state.key_requests, (student, id))
  require unasked.key_requests.row((student, id)) is none

  claim clears(state, student, wanted, now) == clears(unasked, student, wanted, now)
}
