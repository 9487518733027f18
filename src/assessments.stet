// The routes by which instructors record assessments, and managers void mistaken ones.
import error
import json { Json }
import server/http { Created, Reply, Request, Response, SignedIn, Staff }
import server/verbs { Verbs }
import ./access { Manager }
import ./catalog { Name }
import ./difficulty { Level }
import ./features
import ./outings
import ./pages { Page, PageWanted }
import ./records { Assessment, Outcome, Outing, Remark, Voiding }
import ./state { database }

pub fn add_routes(edit router: http.Router<Text>) {
  router.read("GET /students/:student_id/assessments", list)
  router.write("POST /students/:student_id/assessments", record)
  router.write("POST /students/:student_id/assessments/:id/void", void)
}

data AssessmentView is Json {
  id: Text,
  outing: Outing,
  outcome: Outcome,
  instructor: Text,
  taken_at: Moment,
  recorded_at: Moment,
  voided: Voiding?,
}

fn view(id: Str, assessment: Assessment) -> AssessmentView {
  Assessment { outing, outcome, instructor, taken_at, recorded_at, voided } = assessment
  AssessmentView { id, outing, outcome, instructor, taken_at, recorded_at, voided }
}

fn list(
  caller: SignedIn<Text>,
  request: Request,
  student_id: Str,
  wanted: PageWanted,
) -> Page<AssessmentView> {
  student = access.student(caller, student_id)
  database.read(request, state => {
    rows = state.assessments.all().under(student.id).reversed()
    page = rows.page(wanted.from, wanted.limit, ((_, id), assessment) => view(id, assessment))
    Page { items: page.items, next: page.next }
  })
}

data NewAssessment is Json {
  vehicle: Name,
  route: Name,
  level: Level,
  conditions: List<Name> = [],
  outcome: Outcome,
  taken_at: Moment?,
}

fn record(caller: Staff<Text>, request: Request, student_id: Str, new: NewAssessment) -> Response {
  student = access.student(http.caller_of_staff(caller), student_id)
  database.write(request, caller, (state, tx) => {
    outing = outings.describe(state, new.vehicle, new.route, new.level, new.conditions)
    taken_at = new.taken_at else tx.now
    if taken_at > tx.now {
      fail error.bad_request("taken_at is in the future", code: "in_the_future")
    }

    features.keep_for_good(edit state, outing.features)
    assessment = Assessment {
      outing,
      outcome: new.outcome,
      instructor: tx.user_id,
      taken_at,
      recorded_at: tx.now,
    }

    id = tx.new_id()
    state.assessments.insert((student.id, id), assessment)
    Created(view(id, assessment)).respond()
  })
}

data Mistake is Json { reason: Remark }

fn void(
  manager: Manager,
  request: Request,
  student_id: Str,
  id: Str,
  mistake: Mistake,
) -> Response {
  student = access.student(manager.caller, student_id)
  database.write(request, manager.caller, (state, tx) => {
    var assessment = error.found(state.assessments.get((student.id, id)))
    if assessment.voided is not none {
      fail error.conflict("it's already void", code: "already_void")
    }

    assessment.voided = Voiding { manager: tx.user_id, at: tx.now, reason: mistake.reason }
    state.assessments.put((student.id, id), assessment)
    http.json_of(200, view(id, assessment))
  })
}
