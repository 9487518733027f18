// The routes by which staff ask whether a student may have a truck's keys. A student can't ask,
// since each request that's granted counts as a drive, and keeps their clearance from lapsing.
import error
import json { Json }
import server/http { Created, Reply, Request, Response, SignedIn, Staff }
import server/members { Members }
import server/verbs { Verbs }
import ./access { Student }
import ./catalog { Ground, Name }
import ./clearance { Reason }
import ./difficulty { Level }
import ./features
import ./holds
import ./outings
import ./pages { Page, PageWanted }
import ./records { Handover, KeyRequest, Outing, Return }
import ./roles { Role }
import ./standings
import ./state { database }

pub fn add_routes(edit router: http.Router<Text>) {
  router.read("GET /students/:student_id/key-requests", list)
  router.write("POST /students/:student_id/key-requests", ask)
}

data Answer is Json {
  id: Text,
  is_granted: Bool,
  reasons: List<Reason>,
  outing: Outing,
  escort: Text?,
  asked_by: Text,
  at: Moment,
  is_out: Bool,
  returned: Return??,  // This is always sent, even as null, while a missing escort is left out.
}

// A refusal has no handover, and nor does a grant from before handovers were kept.
fn answer_to(id: Str, asked: KeyRequest, handover: Handover?) -> Answer {
  KeyRequest { outing, escort, asked_by, at, reasons } = asked
  returned = handover?.returned
  Answer {
    id,
    is_granted: asked.is_granted(),
    reasons,
    outing,
    escort,
    asked_by,
    at,
    is_out: handover is not none and returned is none,
    returned: some(returned),
  }
}

fn list(
  caller: SignedIn<Text>,
  request: Request,
  student_id: Str,
  wanted: PageWanted,
) -> Page<Answer> {
  student = access.student(caller, student_id)
  database.read(request, state => {
    rows = state.key_requests.all().under(student.id).reversed()
    page = rows.page(
      wanted.from,
      wanted.limit,
      (key, asked) => answer_to(key.1, asked, state.handovers.get(key)),
    )
    Page { items: page.items, next: page.next }
  })
}

data KeysWanted is Json { vehicle: Name, route: Name, conditions: List<Name> = [], escort: Text? }

table level_needed(ground: Ground, has_escort: Bool) -> Level {
  :yard   | _     => :yard
  :public | true  => :escorted
  :public | false => :road
}

// A refusal is recorded too, so it also gets 201.
fn ask(caller: Staff<Text>, request: Request, student_id: Str, wanted: KeysWanted) -> Response {
  student = access.student(http.caller_of_staff(caller), student_id)
  database.write(request, caller, (state, tx) => {
    check_people(tx.members, student, wanted.escort)
    ground = outings.route_named(state, wanted.route).ground
    level = level_needed(ground, wanted.escort is not none)
    outing = outings.describe(state, wanted.vehicle, wanted.route, level, wanted.conditions)
    reasons = standings.reasons_against(state, state.ranking(), student, outing, tx.now)

    id = tx.new_id()
    asked = KeyRequest { outing, escort: wanted.escort, asked_by: tx.user_id, at: tx.now, reasons }
    if asked.is_granted() {
      handover = Handover { vehicle: outing.vehicle, at: tx.now, outing, escort: wanted.escort }
      holds.hand_over(edit state, student.id, id, handover)
      features.keep_for_good(edit state, outing.features)
    }

    state.key_requests.insert((student.id, id), asked)
    Created(answer_to(id, asked, state.handovers.get((student.id, id)))).respond()
  })
}

fn check_people(people: Members, student: Student, escort_id: Text?) {
  if error.found(people.get(student.id)).disabled {
    fail error.conflict("this student has left the school", code: "inactive_student")
  }

  id = escort_id else return
  can_escort =
    people.get(id) is some(escort) and escort.role >= Role.instructor.rank and not escort.disabled
  if not can_escort {
    fail error.bad_request("an escort has to be an active member of staff", code: "bad_escort")
  }
}
