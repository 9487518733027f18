// Helpers for the tests that run the real server on a simulated network, disk and clock.
import json
import server/scenarios { Reply, TestClient, anonymous, as_user }
import ./catalog { Feature, FeatureName, Respect, Subject }
import ./clearance { Reason }
import ./main

pub fn with_server(scene: fn()) {
  scenarios.run(main.main, settings: ["OWNER_NAME=owner", "OWNER_PASSWORD=owner password"], scene)
}

pub fn log_in(name: Str) -> TestClient {
  as_user(name)
    .with_login(anonymous().post("/login", "name={name}&password={name}+password", :form))
}

pub data Person { id: Text, client: TestClient }

pub fn new_person(name: Str, role: Str) -> Text {
  json.object().put("name", name).put("password", "{name} password").put("role", role).finish()
}

pub fn enroll(manager: TestClient, name: Str, role: Str) -> Person {
  id = manager.post("/people", new_person(name, role)).text_at("id")
  Person { id, client: log_in(name) }
}

pub fn two_step_respect(
  describes: Subject,
  easy: FeatureName,
  hard: FeatureName,
  is_required: Bool = false,
) -> Text {
  harder = Feature { name: hard, harder_than: [easy] }
  json.encode(Respect { describes, features: [Feature { name: easy }, harder], is_required })
}

pub fn describe_school(manager: TestClient) {
  descriptions: List<(Text, Text)> = [
    ("/respects/gearbox", two_step_respect(:vehicle, "automatic", "manual")),
    ("/respects/trailer", two_step_respect(:vehicle, "short", "long")),
    ("/respects/traffic", two_step_respect(:route, "quiet", "busy")),
    ("/respects/light", two_step_respect(:conditions, "day", "night")),
    ("/vehicles/pup", `{"features":["automatic","short"]}`),
    ("/vehicles/mule", `{"features":["manual","short"]}`),
    ("/vehicles/barge", `{"features":["automatic","long"]}`),
    ("/vehicles/rig", `{"features":["manual","long"]}`),
    ("/routes/depot", `{"ground":"yard","features":["quiet"]}`),
    ("/routes/town", `{"ground":"public","features":["busy"]}`),
  ]
  for (path, body) in descriptions { expect manager.put(path, body).status() == 200 }
}

// The people in a scene about one student. Ida is an instructor.
pub data Cast { owner: TestClient, ida: Person, student: Person }

// The school of `describe_school`, whose yard is the quiet depot. Its one student is Ann.
pub fn with_school(scene: fn(Cast)) {
  with_server(() => {
    owner = log_in("owner")
    describe_school(owner)
    scene(Cast {
      owner,
      ida: enroll(owner, "ida", "instructor"),
      student: enroll(owner, "ann", "student"),
    })
  })
}

// The same cast, with a new student.
pub fn Cast.with_student(self, name: Str) -> Cast {
  Cast { ..self, student: enroll(@owner, name, "student") }
}

// Like `with_student`, for one who has just passed on the road in the hardest truck.
pub fn Cast.with_driver(self, name: Str) -> Cast {
  cast = @with_student(name)
  cast.assess("passed road rig town day")
  cast
}

// The school has no barge, and its yard is cones, which has no features. Both Ann and Bob are
// cleared for all of it by day.
pub fn with_drivers(scene: fn(Cast, Cast)) {
  with_school(ann => {
    for path in ["/vehicles/barge", "/routes/depot"] {
      expect ann.owner.delete(path).status() == 204
    }

    expect ann.owner.put("/routes/cones", `{"ground":"yard","features":[]}`).status() == 200
    ann.assess("passed road rig town day")
    scene(ann, ann.with_driver("bob"))
  })
}

// Reads an outcome, a level, a vehicle, a route and conditions, as in "passed road rig town day".
pub fn assessment(description: Str, taken_at: Moment? = none) -> Text {
  words = description.words().map(word => "{word}")
  json.object()
    .put("outcome", words[0])
    .put("level", words[1])
    .put("vehicle", words[2])
    .put("route", words[3])
    .put("conditions", copy words[4..])
    .put("taken_at", taken_at)
    .finish()
}

fn with_flag(body: Str, flag: Str, value: Bool) -> Text {
  var tree = json.Tree.read_json(body) else panic("a body is JSON")
  expect tree.put(flag, :bool(value))
  tree.json()
}

pub fn vouching(body: Str, was_as_described: Bool = true) -> Text {
  with_flag(body, "was_as_described", was_as_described)
}

pub fn as_old_record(body: Str, is_old_record: Bool = true) -> Text {
  with_flag(body, "is_old_record", is_old_record)
}

pub fn intending(body: Str, is_intended: Bool = true) -> Text {
  with_flag(body, "is_intended", is_intended)
}

// Shuts someone out or lets them in, and returns the status.
pub fn set_active(by: TestClient, id: Str, is_active: Bool) -> Int {
  by.put("/people/{id}/status", json.object().put("is_active", is_active).finish()).status()
}

pub fn Cast.path(self, rest: Str) -> Text { "/students/{@student.id}/{rest}" }

// Has Ida send this assessment of the student.
pub fn Cast.record(self, body: Str) -> Reply { @ida.client.post(@path("assessments"), body) }

// Has Ida assess the student a moment from now, and returns the assessment's id.
pub fn Cast.assess(self, description: Str, taken_at: Moment? = none) -> ignorable Text {
  scenarios.wait(1s)
  @record(assessment(description, taken_at)).text_at("id")
}

// Like `assess`, for one that may have been taken over 30 days ago.
pub fn Cast.add_old_record(self, description: Str, taken_at: Moment) -> ignorable Text {
  scenarios.wait(1s)
  @record(as_old_record(assessment(description, taken_at))).text_at("id")
}

// Has someone try to void one of the student's assessments.
pub fn Cast.try_void(self, by: TestClient, id: Str, reason: Str = "slip") -> Reply {
  by.post(@path("assessments/{id}/void"), json.object().put("reason", reason).finish())
}

// Like `try_void`, by the owner, and it has to succeed.
pub fn Cast.void(self, id: Str, reason: Str = "slip") {
  expect @try_void(@owner, id, reason).status() == 200
}

// Reads a vehicle, a route and conditions, as in "rig town day".
pub fn keys_wanted(description: Str, escort: Text? = none) -> Text {
  words = description.words().map(word => "{word}")
  json.object()
    .put("vehicle", words[0])
    .put("route", words[1])
    .put("conditions", copy words[2..])
    .put("escort", escort)
    .finish()
}

// Has Ida ask for keys for the student. If they're granted, they stay out.
pub fn Cast.ask(self, description: Str, escort: Text? = none) -> Reply {
  @ida.client.post(@path("key-requests"), keys_wanted(description, escort))
}

// Like `ask`, for keys that have to be granted. Returns the handover's id.
pub fn Cast.set_out(self, description: Str, escort: Text? = none) -> Text {
  reply = @ask(description, escort)
  expect verdict(reply) == "granted"
  reply.text_at("id")
}

// Like `ask`, but any keys come straight back as driven. Returns the `verdict`.
pub fn Cast.keys(self, description: Str, escort: Text? = none) -> Text {
  reply = @ask(description, escort)
  if verdict(reply) == "granted" {
    expect return_keys(@ida.client, reply.text_at("id")).status() == 200
  }

  verdict(reply)
}

// Returns "granted", the reasons, or the error's code.
pub fn verdict(reply: Reply) -> Text {
  if reply.status() != 201 { return reply.text_at("error") }
  if reply.json_at("is_granted") == "true" { return "granted" }
  in_words(reply.json_at("reasons"))
}

pub fn in_words(reasons_json: Str) -> Text {
  reasons = json.try_decode<List<Reason>>(reasons_json) else panic("that's a list of reasons")
  reasons.map(reason => "{reason.kind.name}: {reason.features.join(" ")}").join(", ")
}

pub fn take_vehicle(staff: TestClient, vehicle: Str, purpose: Str = "brakes") -> Reply {
  staff.post("/vehicles/{vehicle}/handovers", json.object().put("purpose", purpose).finish())
}

pub fn return_keys(staff: TestClient, id: Str, was_driven: Bool = true) -> Reply {
  staff.post("/handovers/{id}/return", json.object().put("was_driven", was_driven).finish())
}

pub fn change_escort(staff: TestClient, id: Str, escort: Text?, was_driven: Bool = true) -> Reply {
  body = json.object().put("escort", escort).put("was_driven", was_driven)
  staff.post("/handovers/{id}/change-escort", body.finish())
}

// A reply's status, and its code if it's an error, as in "409 vehicle_out".
pub fn outcome(reply: Reply) -> Text {
  if reply.status() < 400 { return "{reply.status()}" }
  "{reply.status()} {reply.text_at("error")}"
}

// Like `outcome`, for an error and its message.
pub fn refusal(reply: Reply) -> Text {
  "{reply.status()} {reply.text_at("error")}: {reply.text_at("message")}"
}
