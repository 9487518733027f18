// The route by which staff change a student's escort without giving up the truck. It's a return and
// a new request for keys in one change, so either both are saved or neither is.
import error
import json { Json }
import server/http { Created, Reply, Request, Response, Staff }
import server/verbs { Verbs }
import ./access
import ./clearance { Reason }
import ./handovers
import ./key_requests { KeysWanted }
import ./outings
import ./state { database }

pub fn add_routes(edit router: http.Router<Text>) {
  router.write("POST /handovers/:id/change-escort", hand_on)
}

// The escort may be null, but it can't be left out.
data EscortChange is Json { escort: Text??, was_driven: Bool }

fn hand_on(caller: Staff<Text>, request: Request, id: Str, change: EscortChange) -> Response {
  escort = error.check_field("escort", change.escort, "is needed")
  database.write(request, caller, (state, tx) => {
    (key, current) = handovers.find_open(state, id)
    outing = current.outing
      else fail error.conflict("a member of staff has these keys", code: "no_student")
    if escort == current.escort {
      fail error.conflict("this wouldn't change the escort", code: "same_escort")
    }

    student = access.student_with_keys(caller, key.0)
    key_requests.check_escort(tx.members, escort)
    key_requests.check_student(tx.members, student)

    // The return comes first, so that keys which weren't driven don't keep the student cleared.
    handovers.close(edit state, tx, key, current, change.was_driven)
    conditions = outings.conditions_of(state, outing)
    wanted = KeysWanted { vehicle: current.vehicle, route: outing.route, conditions, escort }
    asked = key_requests.decide(state, tx, student, wanted)
    if not asked.is_granted() { return refusal(asked.reasons) }

    new_id = tx.new_id()
    key_requests.save(edit state, student, new_id, asked)
    next =
      state.handovers.get((student.id, new_id)) else panic("a grant is saved with its handover")
    Created(handovers.view(tx.members, student.id, new_id, next)).respond()
  })
}

// The store saves nothing of a change that answers with a 4xx, so this undoes the return.
fn refusal(reasons: List<Reason>) -> Response {
  body = json.object()
    .put("error", "not_cleared")
    .put("message", "the student isn't cleared for the new handover")
    .put("reasons", reasons)
  http.json(409, body.finish())
}
