// The routes by which instructors record assessments, and managers void mistaken ones.
import error
import json { Json }
import server/http { Created, Reply, Request, Response, SignedIn, Staff }
import server/verbs { Verbs }
import ./access { Manager }
import ./catalog { Name }
import ./difficulty { Level }
import ./features
import ./outings
import ./pages { Page, PageWanted }
import ./records { Assessment, Outcome, Outing, Remark, Voiding }
import ./rejections { rejection }
import ./state { database, State }

pub fn add_routes(edit router: http.Router<Text>) {
  router.read("GET /students/:student_id/assessments", list)
  router.write("POST /students/:student_id/assessments", record)
  router.write("POST /students/:student_id/assessments/:id/void", void)
}

data AssessmentView is Json {
  id: Text,
  outing: Outing,
  outcome: Outcome,
  instructor: Text,
  taken_at: Moment,
  recorded_at: Moment,
  voided: Voiding?,
}

fn view(id: Str, assessment: Assessment) -> AssessmentView {
  Assessment { outing, outcome, instructor, taken_at, recorded_at, voided, .. } = assessment
  AssessmentView { id, outing, outcome, instructor, taken_at, recorded_at, voided }
}

fn list(
  caller: SignedIn<Text>,
  request: Request,
  student_id: Str,
  wanted: PageWanted,
) -> Page<AssessmentView> {
  student = access.student(caller, student_id)
  database.read(request, state => {
    rows = state.assessments.all().under(student.id).reversed()
    page = rows.page(wanted.from, wanted.limit, ((_, id), assessment) => view(id, assessment))
    Page { items: page.items, next: page.next }
  })
}

data NewAssessment is Json {
  vehicle: Name,
  route: Name,
  level: Level,
  conditions: List<Name> = [],
  outcome: Outcome,
  taken_at: Moment?,

  // The instructor's word that the vehicle and the route were then as they're described now. It's
  // for when a description was only put right, which the service can't tell from a refit.
  was_as_described: Bool = false,

  // The instructor's word that a `taken_at` from long ago isn't a slip.
  is_old_record: Bool = false,
}

fn record(caller: Staff<Text>, request: Request, student_id: Str, new: NewAssessment) -> Response {
  student = access.student(http.caller_of_staff(caller), student_id)
  database.write(request, caller, (state, tx) => {
    outing = outings.describe(state, new.vehicle, new.route, new.level, new.conditions)
    taken_at = new.taken_at else tx.now
    check_date(taken_at, tx.now, new.is_old_record)
    if new.taken_at is not none and not new.was_as_described {
      check_unchanged_since(state, outing, taken_at)
    }

    features.keep_for_good(edit state, outing.features)
    assessment = Assessment {
      outing,
      outcome: new.outcome,
      instructor: tx.user_id,
      taken_at,
      recorded_at: tx.now,
      is_old_record: new.is_old_record,
    }

    id = tx.new_id()
    state.assessments.insert((student.id, id), assessment)
    Created(view(id, assessment)).respond()
  })
}

const max_usual_age = 720h
const start_of_1900 = Moment.from_seconds(-2_208_988_800)

fn check_date(taken_at: Moment, now: Moment, is_old_record: Bool) {
  if taken_at > now {
    fail error.bad_request("taken_at is in the future", code: "in_the_future")
  }

  if now - taken_at > max_usual_age and not is_old_record {
    fail error.bad_request(
      `taken_at is over 30 days ago. If that's right, send it again with "is_old_record":true`,
      code: "too_long_ago",
    )
  }

  if taken_at < start_of_1900 {
    fail error.bad_request("taken_at is before 1900", code: "too_long_ago")
  }
}

// An outing has today's features, which an earlier assessment may not have been taken with.
fn check_unchanged_since(state: State, outing: Outing, taken_at: Moment) {
  Outing { vehicle, route, .. } = outing
  if state.vehicles_changed.get(vehicle) is some(changed_at) and changed_at >= taken_at {
    fail rejection(409, "changed_since", `the vehicle "{0}" has changed since taken_at`, [vehicle])
  }

  if state.routes_changed.get(route) is some(changed_at) and changed_at >= taken_at {
    fail rejection(409, "changed_since", `the route "{0}" has changed since taken_at`, [route])
  }
}

data Mistake is Json { reason: Remark }

fn void(
  manager: Manager,
  request: Request,
  student_id: Str,
  id: Str,
  mistake: Mistake,
) -> Response {
  student = access.student(manager.caller, student_id)
  database.write(request, manager.caller, (state, tx) => {
    var assessment = error.found(state.assessments.get((student.id, id)))
    if assessment.voided is not none {
      fail error.conflict("it's already void", code: "already_void")
    }

    assessment.voided = Voiding { manager: tx.user_id, at: tx.now, reason: mistake.reason }
    state.assessments.put((student.id, id), assessment)
    http.json_of(200, view(id, assessment))
  })
}
