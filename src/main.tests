// Tests of the whole server: failures, who may see what, and generated requests.
import json
import tasks
import server/access_test { Customer }
import server/request_search
import server/scenarios { Reply, TestClient }
import ./catalog { Feature, Respect }
import ./scenes {
  Cast, assessment, describe_school, enroll, intending, log_in, two_step_respect, with_school,
  with_server,
}

with scenarios

fn record_failure(cast: Cast, attempt: Int) -> Reply {
  client = cast.ida.client.with_header("idempotency-key", "key-{attempt}")
  client.post(cast.path("assessments"), assessment("failed yard pup depot day"))
}

test "whatever fails, an acknowledged assessment is kept and a retry doesn't save it twice" {
  set_time_limit(120s)
  with_school(cast => {
    cast.assess("passed road rig town day")
    replies = simulate(() => tasks.map_index(2, attempt => record_failure(cast, attempt)))

    saved = cast.ida.client.get(cast.path("assessments"))
    for reply in replies {
      if reply.end is :status(201) {
        expect saved.contains(reply.text_at("id"))
        expect cast.keys("rig town day").starts_with("suspended")
      }
    }

    for attempt in 0..2 { expect record_failure(cast, attempt).status() == 201 }
    expect cast.ida.client.get(cast.path("assessments")).int_at("items.size") == 3
  })
}

// A request has to give one condition for each respect of conditions, so it takes two schools to
// try both one and two.
table School     | conditions: Str | query: Str {
  one_condition  | "day"           | "condition=day"
  two_conditions | "day dry"       | "condition=day&condition=dry"
}

fn with_described_school(school: School, scene: fn()) {
  with_server(() => {
    owner = log_in("owner")
    describe_school(owner)
    if school is :two_conditions {
      expect owner.put("/respects/grip", two_step_respect(:conditions, "dry", "icy")).status()
        == 200
    }

    _ = enroll(owner, "ida", "instructor")
    scene()
  })
}

// The tests below copy requests that have worked, so these have two of each list.
fn extend_school(manager: TestClient) {
  slope = Respect {
    describes: :route,
    features: [
      Feature { name: "flat" },
      Feature { name: "hilly", harder_than: ["flat"] },
      Feature { name: "steep", harder_than: ["flat", "hilly"] },
    ],
  }

  gearbox = two_step_respect(:vehicle, "automatic", "manual", is_required: true)
  descriptions: List<(Text, Text)> = [
    ("/respects/gearbox", gearbox),
    ("/respects/slope", json.encode(slope)),
    ("/vehicles/tug", `{"features":["manual","short"]}`),
    ("/routes/ridge", `{"ground":"public","features":["quiet","steep"]}`),
  ]
  for (path, body) in descriptions {
    for is_intended in [true, false] {
      expect manager.put(path, intending(body, is_intended)).status() == 200
    }
  }
}

// Each student is a customer, whom the tests below keep apart from the others.
fn set_up_student(school: School, name: Str) -> Customer {
  (owner, instructor) = (log_in("owner"), log_in("ida"))
  ida = scenes.Person { id: instructor.get("/me").text_at("id"), client: instructor }
  student = enroll(owner, name, "student")
  same = json.object().put("old_password", "{name} password").put("password", "{name} password")
  expect student.client.put("/me/password", same.finish()).status() == 200  // This logs them out.

  cast = Cast { owner, ida, student: scenes.Person { ..student, client: log_in(name) } }
  extend_school(owner)
  cast.assess("passed road mule town {school.conditions}")
  cast.assess("passed escorted rig town {school.conditions}")
  late = assessment("passed yard pup depot {school.conditions}", Clock.now() - 1h)
  for word in [true, false] {
    body = scenes.as_old_record(scenes.vouching(late, word), word)
    expect cast.record(body).status() == 201
  }

  mistake = cast.assess("failed yard pup depot {school.conditions}")
  expect cast.keys("mule town {school.conditions}").starts_with("suspended")
  cast.void(mistake, reason: "not {name}")
  expect cast.keys("mule town {school.conditions}", ida.id) == "granted"
  alone = cast.set_out("mule town {school.conditions}")
  escorted = scenes.change_escort(instructor, alone, ida.id).text_at("id")
  expect scenes.return_keys(instructor, escorted).status() == 200
  for page in ["clearances", "clearances/rig/town", "next-assessment"] {
    expect cast.student.client.get(cast.path("{page}?{school.query}")).status() == 200
  }

  repair = scenes.take_vehicle(instructor, "barge", "{name} dented it").text_at("id")
  expect scenes.return_keys(instructor, repair).status() == 200

  wind = intending(two_step_respect(:conditions, "calm", "gusty"))
  expect owner.put("/respects/wind", wind).status() == 200
  expect owner.delete("/respects/wind").status() == 204
  expect owner.put("/vehicles/van", `{"features":["manual"]}`).status() == 200
  expect owner.delete("/vehicles/van").status() == 204

  spare = log_in(name)
  Customer {
    people: [cast.student.client],
    staff: [owner, instructor],
    staff_only: [
      "/people/*",
      "/respects/*",
      "/vehicles/*",
      "/routes/*",
      "/policy",
      "/handovers/*",
      "/keys",
      "POST /students/*",
    ],
    refused: [
      (instructor, "POST PUT /people/*"),
      (instructor, "/respects/*"),
      (instructor, "/vehicles/* except /vehicles/:name/handovers"),
      (instructor, "/routes/*"),
      (instructor, "/policy"),
      (instructor, "/students/:student_id/assessments/:id/void"),
    ],
    leavers: [(spare, spare.new_request("POST", "/logout", ""))],
  }
}

fn check_access(school: School) {
  access_test.run(
    scene => with_described_school(school, scene),
    name => set_up_student(school, name),
    [:shared("/school")],
  )
}

// Each of these two notes that no request worked with the other's number of conditions.
test "each route keeps students apart, and refuses those of too low a rank" {
  set_time_limit(5m)
  check_access(:one_condition)
}

test "each route keeps students apart when a request has two conditions" {
  set_time_limit(5m)
  check_access(:two_conditions)
}

test "no sequence of requests breaks a rule" (seed: request_search.Seed) {
  set_time_limit(5m)
  request_search.run(
    scene => with_described_school(:one_condition, scene),
    seed,
    name => set_up_student(:one_condition, name),
  )
}

test "the health check needs no token" {
  with_server(() => { expect scenarios.anonymous().get("/healthz").status() == 200 })
}
