// Keeps a vehicle, a student or an escort from going out twice.
import error
import ./handover_rules
import ./records { Handover }
import ./state { State }

pub fn is_out(state: State, vehicle: Str) -> Bool {
  state.handovers.count_by(it => it.held_vehicle, vehicle) > 0
}

pub fn check_is_in(state: State, vehicle: Str) {
  if is_out(state, vehicle) {
    fail error.conflict("this vehicle is out", code: "vehicle_out")
  }
}

// Fails with 409 if it needs something that's held.
pub fn hand_over(edit state: State, holder: Str, id: Str, handover: Handover) {
  require handover.returned is none
  claim fails == handover_rules.has_to_wait(old state, holder, handover)

  check_is_in(state, handover.vehicle)
  if handover.outing is not none and state.handovers.count_by(it => it.held_student, holder) > 0 {
    fail error.conflict("this student already has keys", code: "student_out")
  }

  if handover.held_escort() is some(escort)
      and state.handovers.count_by(it => it.held_escort, escort) > 0 {
    fail error.conflict("this escort is out with another student", code: "escort_out")
  }

  state.handovers.insert((holder, id), handover)
}
