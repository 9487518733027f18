// The route by which staff change a student's escort without giving up the truck. It's a return and
// a new request for keys in one change, so either both are saved or neither is.
import error
import json { Json }
import server/http { Created, Reply, Request, Response, Staff }
import server/saved_state { Tx }
import server/verbs { Verbs }
import ./access
import ./clearance { Reason }
import ./features
import ./handover_rules
import ./handovers
import ./key_requests { KeysWanted }
import ./records { Return }
import ./state { database, State }

pub fn add_routes(edit router: http.Router<Text>) {
  router.write("POST /handovers/:id/change-escort", change)
}

// The escort may be null, but it can't be left out.
data EscortChange is Json { escort: Text??, was_driven: Bool }

fn change(caller: Staff<Text>, request: Request, id: Str, wanted: EscortChange) -> Response {
  escort = error.check_field("escort", wanted.escort, "is needed")
  database.write(request, caller, (state, tx) => {
    match hand_on(edit state, edit tx, caller, id, escort, wanted.was_driven) {
      :refused(reasons) => refusal(reasons)
      :changed(holder, new_id) => {
        next =
          state.handovers.get((holder, new_id)) else panic("a grant is saved with its handover")
        Created(handovers.view(tx.members, holder, new_id, next)).respond()
      }
    }
  })
}

type Decision = changed(holder: Text, new_id: Text) | refused(List<Reason>)

// Unless the escort is changed, the caller has to discard the edits.
fn hand_on(
  edit state: State,
  edit tx: Tx,
  caller: Staff<Text>,
  id: Str,
  escort: Text?,
  was_driven: Bool,
) -> Decision {
  claim if succeeds and result is :changed(holder, new_id) {
    state.handovers.row((holder, id)) is some(last)
      and last.returned == Return { at: tx.now, by: tx.user_id, was_driven }
      and state.handovers.row((holder, new_id)) is some(next)
      and next.escort == escort
      and handover_rules.carries_on(last, next)
  }

  (key, current) = handovers.find_open(state, id)
  outing =
    current.outing else fail error.conflict("a member of staff has these keys", code: "no_student")
  if escort == current.escort {
    fail error.conflict("this wouldn't change the escort", code: "same_escort")
  }

  student = access.student_with_keys(caller, key.0)
  key_requests.check_escort(tx.members, escort)
  key_requests.check_student(tx.members, student)

  // The return comes first, so that keys which weren't driven don't keep the student cleared.
  handovers.close(edit state, tx, key, current, was_driven)
  conditions = outing.features_among(features.describing(state, :conditions))
  wanted = KeysWanted { vehicle: current.vehicle, route: outing.route, conditions, escort }
  asked = key_requests.decide(state, tx, student, wanted)
  if not asked.is_granted() { return :refused(asked.reasons) }

  new_id = tx.new_id()
  key_requests.save(edit state, student, new_id, asked)
  :changed(student.id, new_id)
}

// The store saves nothing of a change that answers with a 4xx, so this undoes the return.
fn refusal(reasons: List<Reason>) -> Response {
  body = json.object()
    .put("error", "not_cleared")
    .put("message", "the student isn't cleared for the new handover")
    .put("reasons", reasons)
  http.json(409, body.finish())
}
