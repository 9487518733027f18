// The route by which staff change a student's escort without giving up the truck. It's a return and
// a new request for keys in one change, so either both are saved or neither is.
import error
import json { Json }
import server/http { Created, Reply, Request, Response, Staff }
import server/saved_state { Tx }
import server/verbs { Verbs }
import ./access
import ./features
import ./handover_rules
import ./handovers
import ./key_requests { KeysWanted }
import ./records { RecordKey, Return }
import ./rejections { rejection }
import ./state { database, State }

pub fn add_routes(edit router: http.Router<Text>) {
  router.write("POST /handovers/:id/change-escort", change)
}

// The escort may be null, but it can't be left out.
data EscortChange is Json { escort: Text??, was_driven: Bool }

fn change(caller: Staff<Text>, request: Request, id: Str, wanted: EscortChange) -> Response {
  escort = error.check_field("escort", wanted.escort, "is needed")
  database.write(request, caller, (state, tx) => {
    (holder, new_id) = hand_on(edit state, edit tx, caller, id, escort, wanted.was_driven)
    next = state.handovers.get((holder, new_id)) else panic("a grant is saved with its handover")
    Created(handovers.view(tx.members, holder, new_id, next)).respond()
  })
}

// Returns the new handover's key. If this fails after the return, the store discards that too.
fn hand_on(
  edit state: State,
  edit tx: Tx,
  caller: Staff<Text>,
  id: Str,
  escort: Text?,
  was_driven: Bool,
) -> RecordKey {
  claim if succeeds {
    (holder, new_id) = result
    state.handovers.row((holder, id)) is some(last)
      and last.returned == Return { at: tx.now, by: tx.user_id, was_driven }
      and state.handovers.row((holder, new_id)) is some(next)
      and next.escort == escort
      and handover_rules.carries_on(last, next)
  }

  (holder, current) = handovers.find_open(state, id)
  outing =
    current.outing else fail error.conflict("a member of staff has these keys", code: "no_student")
  if escort == current.escort {
    fail error.conflict("this wouldn't change the escort", code: "same_escort")
  }

  student = access.student_with_keys(caller, holder)
  key_requests.check_escort(tx.members, escort)
  key_requests.check_student(tx.members, student)

  // The return comes first, so that keys which weren't driven don't keep the student cleared.
  handovers.close(edit state, tx, (holder, id), current, was_driven)
  conditions = outing.features_among(features.describing(state, :conditions))
  wanted = KeysWanted { vehicle: current.vehicle, route: outing.route, conditions, escort }
  asked = key_requests.decide(state, tx, student, wanted)
  if not asked.is_granted() {
    fail rejection(409, "not_cleared", "the student isn't cleared for the new handover", fields: [
      ("reasons", json.encode(asked.reasons)),
    ])
  }

  new_id = tx.new_id()
  key_requests.save(edit state, student, new_id, asked)
  (holder, new_id)
}
