// Tests of the whole server: failures, who may see what, and generated requests.
import json
import tasks
import server/access_test { Customer }
import server/request_search
import server/scenarios { Reply }
import ./scenes { Cast, assessment, describe_school, enroll, log_in, with_school, with_server }

with scenarios

fn record_failure(cast: Cast, attempt: Int) -> Reply {
  client = cast.ida.client.with_header("idempotency-key", "key-{attempt}")
  client.post(cast.path("assessments"), assessment("failed yard pup cones day"))
}

test "whatever fails, an acknowledged assessment is kept and a retry doesn't save it twice" {
  set_time_limit(120s)
  with_school(cast => {
    cast.assess("passed road rig town day")
    replies = simulate(() => tasks.map_index(2, attempt => record_failure(cast, attempt)))

    saved = cast.ida.client.get(cast.path("assessments"))
    for reply in replies {
      if reply.end is :status(201) {
        expect saved.contains(reply.text_at("id"))
        expect cast.keys("rig town day").starts_with("suspended")
      }
    }

    for attempt in 0..2 { expect record_failure(cast, attempt).status() == 201 }
    expect cast.ida.client.get(cast.path("assessments")).int_at("items.size") == 3
  })
}

fn with_described_school(scene: fn()) {
  with_server(() => {
    owner = log_in("owner")
    describe_school(owner)
    _ = enroll(owner, "ida", "instructor")
    scene()
  })
}

// Each student is a customer, whom the tests below keep apart from the others.
fn set_up_student(name: Str) -> Customer {
  (owner, instructor) = (log_in("owner"), log_in("ida"))
  ida = scenes.Person { id: instructor.get("/me").text_at("id"), client: instructor }
  cast = Cast { owner, ida, ann: enroll(owner, name, "student") }

  cast.assess("passed road mule town day")
  mistake = cast.assess("failed yard pup cones day")
  _ = cast.keys("mule town day")
  _ = owner.post(
    cast.path("assessments/{mistake}/void"),
    json.object().put("reason", "not {name}").finish(),
  )
  _ = cast.keys("mule town day", ida.id)
  for page in ["clearances", "clearances/rig/town", "next-assessment"] {
    _ = cast.ann.client.get(cast.path("{page}?condition=day"))
  }

  spare = log_in(name)
  Customer {
    people: [cast.ann.client],
    staff: [owner, instructor],
    staff_only: [
      "/people/*",
      "/respects/*",
      "/vehicles/*",
      "/routes/*",
      "/policy",
      "POST /students/*",
    ],
    refused: [
      (instructor, "POST PUT /people/*"),
      (instructor, "/respects/*"),
      (instructor, "/vehicles/*"),
      (instructor, "/routes/*"),
      (instructor, "/policy"),
      (instructor, "/students/:student_id/assessments/:id/void"),
    ],
    leavers: [(spare, spare.new_request("POST", "/logout", ""))],
  }
}

test "each route keeps students apart, and refuses those of too low a rank" {
  set_time_limit(5m)
  access_test.run(with_described_school, set_up_student, [:shared("/school")])
}

test "no sequence of requests breaks a rule" (seed: request_search.Seed) {
  set_time_limit(5m)
  request_search.run(with_described_school, seed, set_up_student)
}
