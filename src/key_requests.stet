// The routes by which staff ask whether a student may have a truck's keys. A student can't ask,
// since each request that's granted counts as a drive, and keeps their clearance from lapsing.
import error
import json { Json }
import server/http { Created, Reply, Request, Response, SignedIn, Staff }
import server/members { Members }
import server/saved_state { Tx }
import server/verbs { Verbs }
import ./access { Student }
import ./catalog { Name }
import ./clearance { Reason }
import ./feature_rules { all_exist, none_has_gone }
import ./features
import ./holds
import ./key_rules
import ./outings
import ./pages { Page, PageWanted }
import ./records { Handover, KeyRequest, Outing, Return }
import ./roles { Role }
import ./standings
import ./state { database, State }

pub fn add_routes(edit router: http.Router<Text>) {
  router.read("GET /students/:student_id/key-requests", list)
  router.write("POST /students/:student_id/key-requests", ask)
}

data Answer is Json {
  id: Text,
  is_granted: Bool,
  reasons: List<Reason>,
  outing: Outing,
  escort: Text?,
  asked_by: Text,
  at: Moment,
  is_out: Bool,
  returned: Return??,  // This is always sent, even as null, while a missing escort is left out.
}

// A refusal has no handover, and nor does a grant from before handovers were kept.
fn answer_to(id: Str, asked: KeyRequest, handover: Handover?) -> Answer {
  KeyRequest { outing, escort, asked_by, at, reasons } = asked
  returned = handover?.returned
  Answer {
    id,
    is_granted: asked.is_granted(),
    reasons,
    outing,
    escort,
    asked_by,
    at,
    is_out: handover is not none and returned is none,
    returned: some(returned),
  }
}

fn list(
  caller: SignedIn<Text>,
  request: Request,
  student_id: Str,
  wanted: PageWanted,
) -> Page<Answer> {
  student = access.student(caller, student_id)
  database.read(request, state => {
    rows = state.key_requests.all().under(student.id).reversed()
    page = rows.page(
      wanted.from,
      wanted.limit,
      ((_, id), asked) => answer_to(id, asked, state.handovers.get((student.id, id))),
    )
    Page { items: page.items, next: page.next }
  })
}

pub data KeysWanted is Json {
  vehicle: Name,
  route: Name,
  conditions: List<Name> = [],
  escort: Text?,
}

// A refusal is recorded too, so it also gets 201.
fn ask(caller: Staff<Text>, request: Request, student_id: Str, wanted: KeysWanted) -> Response {
  student = access.student(http.caller_of_staff(caller), student_id)
  database.write(request, caller, (state, tx) => {
    check_student(tx.members, student)
    check_escort(tx.members, wanted.escort)
    asked = decide(state, tx, student, wanted)
    id = tx.new_id()
    save(edit state, student, id, asked)
    Created(answer_to(id, asked, state.handovers.get((student.id, id)))).respond()
  })
}

// Grants or refuses the request, going by the student's records and not by what's held.
pub fn decide(state: State, tx: Tx, student: Student, wanted: KeysWanted) -> KeyRequest {
  claim if succeeds { key_rules.follows_from_records(result, state, student.id) }
  claim if succeeds {
    (result.outing.vehicle, result.outing.route) == (wanted.vehicle, wanted.route)
      and result.escort == wanted.escort
      and result.at == tx.now
  }

  claim if succeeds and none_has_gone(state) { all_exist(state, result.outing.features) }

  level = outings.route_named(state, wanted.route).ground.level(wanted.escort is not none)
  outing = outings.describe(state, wanted.vehicle, wanted.route, level, wanted.conditions)
  reasons = standings.reasons_against(state, state.ranking(), student, outing, tx.now)
  KeyRequest { outing, escort: wanted.escort, asked_by: tx.user_id, at: tx.now, reasons }
}

// A grant is saved with its handover, so this fails with 409 if that needs something that's held.
pub fn save(edit state: State, student: Student, id: Str, asked: KeyRequest) {
  claim if succeeds and asked.is_granted() {
    (old state).handovers.row((student.id, id)) is none
      and state.handovers.differs_only_at((old state).handovers, (student.id, id))
      and state.handovers.row((student.id, id)) is some(added)
      and added.returned is none
      and (added.vehicle, added.at, added.escort) == (asked.outing.vehicle, asked.at, asked.escort)
      and added.outing == asked.outing
  }

  claim if succeeds and key_rules.follows_from_records(asked, old state, student.id) {
    key_rules.follows_from_records(
      asked,
      State { ..old state, handovers: state.handovers },
      student.id,
    )
  }

  claim if succeeds and none_has_gone(old state) and all_exist(old state, asked.outing.features) {
    none_has_gone(state)
  }

  spec before = state
  KeyRequest { outing, escort, at, .. } = asked
  if asked.is_granted() {
    holds.hand_over(edit state, student.id, id, Handover {
      vehicle: outing.vehicle,
      at,
      outing,
      escort,
    })

    features.keep_for_good(edit state, outing.features)
  }

  state.key_requests.insert((student.id, id), asked)
  proof key_rules.new_handover_changes_no_answer(
    before,
    State { ..before, handovers: state.handovers },
    student.id,
    id,
    asked,
  )
}

pub fn check_student(people: Members, student: Student) {
  if error.found(people.get(student.id)).disabled {
    fail error.conflict("this student has left the school", code: "inactive_student")
  }
}

pub fn check_escort(people: Members, escort_id: Text?) {
  id = escort_id else return
  can_escort =
    people.get(id) is some(escort) and escort.role >= Role.instructor.rank and not escort.disabled
  if not can_escort {
    fail error.bad_request("an escort has to be an active member of staff", code: "bad_escort")
  }
}
