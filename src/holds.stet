// Keeps a vehicle from going out twice.
import error
import ./records { Handover }
import ./state { State }

pub fn is_out(state: State, vehicle: Str) -> Bool {
  state.handovers.count_by(it => it.held_vehicle, vehicle) > 0
}

pub fn check_is_in(state: State, vehicle: Str) {
  if is_out(state, vehicle) {
    fail error.conflict("this vehicle is out", code: "vehicle_out")
  }
}

// Fails with 409 if it needs something that's held.
pub fn hand_over(edit state: State, holder: Str, id: Str, handover: Handover) {
  check_is_in(state, handover.vehicle)
  state.handovers.insert((holder, id), handover)
}
