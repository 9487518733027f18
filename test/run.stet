// Checks the built server, for what a simulation can't show: real sockets, files and sizes.
import exec
import json { Json }
import settings
import unix
import web

data Login is Json { name: Text, password: Text }
data Session is Json { token: Text }

data NewPerson is Json { name: Text, password: Text, role: Text }
data Person is Json { id: Text }
data Clearance is Json { vehicle: Text, route: Text, level: Text }
data Clearances is Json { cleared: List<Clearance>, restricted: List<Clearance> }
data Suggestion is Json { assessment: Clearance, lifts: List<Clearance> }
data Answer is Json { id: Text, is_granted: Bool }
data Handover is Json { id: Text, should_recall: Bool = false }
data Board is Json { free: List<Text>, out: List<Handover> }
data Handovers is Json { items: List<Handover> }
data Feature is Json { name: Text, harder_than: List<Text> }

// The largest school that the quotas allow, and a student with years of records.
const respect_count = 32
const features_per_respect = 32
const vehicle_count = 200
const route_count = 100
const assessment_count = 200
const drive_count = 1_000

// Starts the server, and waits until it says that it's ready.
fn start() -> exec.Child {
  program = settings.program("PROGRAM") else panic("PROGRAM isn't set")
  options = exec.Start {
    settings: [
      exec.EnvVar { name: "OWNER_NAME", value: "owner" },
      exec.EnvVar { name: "OWNER_PASSWORD", value: "a long password" },
    ],
    output: :pipe,
    error: :inherit,
    overrides: exec.any_environment(),
  }

  :started(server) = exec.start(program, options) else panic("the server didn't start")
  if Exec.stream(server, :output)?.next() is none { panic("the server didn't start") }
  server
}

fn feature(respect: Int, step: Int) -> Text { "{respect}-{step}".pad_start(40, 'f') }

fn put(api: web.Client, path: Url, body: Str) {
  _ = api.request(path, web.Request { method: "PUT", body: :bytes("application/json", body) })
}

// Two respects tell routes apart, and two tell vehicles apart. The rest are conditions, which every
// option shares. Those come first, so that no comparison can stop early.
fn put_respects(api: web.Client, is_required: Bool) {
  for respect in 0..respect_count {
    describes = if respect < 28 { "conditions" } else if respect < 30 { "route" } else { "vehicle" }
    ranked = List.filled_by(features_per_respect, step => Feature {
      name: feature(respect, step),
      harder_than: List.filled_by(step, easier => feature(respect, easier)),
    })

    body = json.object().put("describes", describes).put("features", ranked)
    put(api, "/respects/{respect.zero_pad(2)}", body.put("is_required", is_required).finish())
  }
}

fn describe_school(api: web.Client) {
  put_respects(api, is_required: true)
  for route in 0..route_count {
    features: List<Text> = [feature(28, route / 10), feature(29, route % 10)]
    put(
      api,
      "/routes/{route}",
      json.object().put("ground", "public").put("features", features).finish(),
    )
  }

  for vehicle in 0..vehicle_count {
    features: List<Text> = [feature(30, vehicle / 10), feature(31, vehicle % 10)]
    put(api, "/vehicles/{vehicle}", json.object().put("features", features).finish())
  }
}

data Outing is Json {
  vehicle: Text,
  route: Text,
  conditions: List<Text>,
  level: Text? = none,
  outcome: Text? = none,
}

fn outing(vehicle: Int, route: Int) -> Outing {
  conditions = List.filled_by(28, respect => feature(respect, features_per_respect - 1))
  Outing { vehicle: "{vehicle}", route: "{route}", conditions }
}

fn ask(api: web.Client, student: Str, wanted: Outing) -> Answer {
  api.post_json<Answer>("/students/{student}/key-requests", json.encode(wanted))
}

fn return_keys(api: web.Client, id: Str) {
  _ = api.post("/handovers/{id}/return", :json(`{"was_driven":true}`))
}

fn enroll(api: web.Client, name: Str) -> Text {
  new = NewPerson { name, password: "a long password", role: "student" }
  api.post_json<Person>("/people", json.encode(new)).id
}

fn assess(api: web.Client, student: Str, vehicle: Int, outcome: Str) {
  body = json.encode(Outing { ..outing(vehicle, 0), level: "road", outcome: copy outcome })
  _ = api.post("/students/{student}/assessments", :json(body))
}

// Leaves the student cleared for just the easiest vehicle on the easiest route.
fn train_student(api: web.Client) -> Text {
  student = enroll(api, "ann")
  for attempt in 0..assessment_count {
    assess(api, student, 0, if attempt % 2 == 0 { "failed" } else { "passed" })
  }

  for _ in 0..drive_count {
    answer = ask(api, student, outing(0, 0))
    if not answer.is_granted { panic("the keys were refused") }
    return_keys(api, answer.id)
  }

  student
}

// Staff take the last vehicle, and students the rest. All but Ann then fail a check.
fn send_out_fleet(api: web.Client, ann: Str) {
  errand = json.object().put("purpose", "x".repeat(2_000)).finish()
  _ = api.post("/vehicles/{vehicle_count - 1}/handovers", :json(errand))
  _ = ask(api, ann, outing(0, 0))
  for vehicle in 1..vehicle_count - 1 {
    student = enroll(api, "student-{vehicle}")
    assess(api, student, vehicle, "passed")
    _ = ask(api, student, outing(vehicle, 0))
    assess(api, student, vehicle, "failed")
  }
}

// Ann has the longest history, and her outing has a feature in every respect.
fn check_escort_change(api: web.Client) {
  id = api.get_json<Handovers>("/vehicles/0/handovers?limit=1").items[0].id
  body = json.object().put("escort", api.get_json<Person>("/me").id).put("was_driven", true)

  began = Clock.monotonic()
  next = api.post_json<Handover>("/handovers/{id}/change-escort", body.finish())
  Console.print("a change of escort after {Clock.monotonic() - began}")
  log = api.get_json<Handovers>("/vehicles/0/handovers?limit=2")
  if log.items.map(handover => handover.id) != [next.id, id] { panic("the escort wasn't changed") }
}

fn check_board(api: web.Client) {
  began = Clock.monotonic()
  board = api.get_json<Board>("/keys")
  Console.print("the board after {Clock.monotonic() - began}")
  if not board.free.is_empty() or board.out.size != vehicle_count { panic("every truck is out") }
  if board.out.count(open => open.should_recall) != vehicle_count - 2 {
    panic("the recalls are wrong")
  }

  log = api.get_json<Handovers>("/vehicles/0/handovers?limit=200")
  if log.items.size != 200 or log.items[0].id != board.out[0].id { panic("the log is wrong") }
}

data FailedCheck is Json { student: Text, assessment: Text }
data Refusal is Json { error: Text, checks: List<FailedCheck> = [] }

fn refusal_of(api: web.Client, path: Url, body: Str) -> Refusal {
  began = Clock.monotonic()
  :response(response) = api.send(path, web.Request {
    method: "PUT",
    body: :bytes("application/json", body),
  }) else panic("there was no reply")

  refusal = json.decode<Refusal>(response.body)
  Console.print("{refusal.error} after {Clock.monotonic() - began}")
  refusal
}

// Every failed check was on the first route, and only Ann has made hers good.
fn check_safeguards(api: web.Client) {
  features: List<Text> = [feature(28, 0), feature(29, 0)]
  yard = json.object().put("ground", "yard").put("features", features).finish()
  if refusal_of(api, "/routes/0", yard).checks.size != vehicle_count - 2 {
    panic("the failed checks are wrong")
  }

  // Only the last pair of features loses its ranking.
  ranked = List.filled_by(features_per_respect, step => Feature {
    name: feature(0, step),
    harder_than: List.filled_by(min(step, features_per_respect - 2), easier => feature(0, easier)),
  })

  respect = json.object().put("describes", "conditions").put("features", ranked).finish()
  if refusal_of(api, "/respects/00", respect).error != "ranking_lost" {
    panic("a ranking was lost")
  }

  // Ann's truck turns out to be harder than she has passed.
  harder: List<Text> = [feature(30, 1), feature(31, 0)]
  put(api, "/vehicles/0", json.object().put("features", harder).finish())
  if not api.get_json<Board>("/keys").out[0].should_recall { panic("Ann wasn't recalled") }
}

fn in_conditions(take path: Url) -> Url {
  for name in outing(0, 0).conditions { path = path.add_query_param("condition", name) }
  path
}

fn check_progress(api: web.Client, student: Str) {
  restriction_count = 2 * (vehicle_count * route_count - 1)

  began = Clock.monotonic()
  clearances = api.get_json<Clearances>(in_conditions("/students/{student}/clearances"))
  Console.print("clearances after {Clock.monotonic() - began}")
  if clearances.restricted.size != restriction_count { panic("the clearances are wrong") }

  next = api.get_json<Suggestion>(in_conditions("/students/{student}/next-assessment"))
  Console.print("a suggestion after {Clock.monotonic() - began}")
  hardest = Clearance { vehicle: "{vehicle_count - 1}", route: "{route_count - 1}", level: "road" }
  if next.assessment != hardest or next.lifts != clearances.restricted {
    panic("the suggestion is wrong")
  }
}

// Ties are the hardest case for the search, since it can't rule any of them out.
fn check_uniform_fleet(api: web.Client, student: Str) {
  put_respects(api, is_required: false)
  for vehicle in 0..vehicle_count {
    put(api, "/vehicles/{vehicle}", `{"features":[],"is_intended":true}`)
  }

  for route in 0..route_count {
    features: List<Text> = [feature(28 + route % 2, 1)]
    body = json.object().put("ground", "public").put("features", features)
    put(api, "/routes/{route}", body.put("is_intended", true).finish())
  }

  next = api.get_json<Suggestion>(in_conditions("/students/{student}/next-assessment"))
  if next.lifts.size != vehicle_count * route_count { panic("it should lift half of the options") }
}

fn main() {
  url = settings.url("URL") else panic("URL isn't set")
  var api = web.Client { site: web.site(url), timeout: 60s }, server = start()
  login = Login { name: "owner", password: "a long password" }
  token = api.post_json<Session>("/login", json.encode(login)).token
  api.auth = web.bearer_from_secret(copy token, url)

  describe_school(api)
  put_respects(api, is_required: true)  // This time there's a whole fleet to check.
  student = train_student(api)
  send_out_fleet(api, student)

  // It's all really on the disk.
  _ = exec.stop(server, :kill, 0s)
  server = start()
  _ = api.get("/school")
  _ = api.get("/students/{student}/assessments?limit=200")
  _ = api.get("/students/{student}/key-requests?limit=200")
  if ask(api, student, outing(1, 0)).is_granted { panic("the keys to a harder truck were granted") }
  check_escort_change(api)
  check_board(api)
  check_progress(api, student)
  check_safeguards(api)
  check_uniform_fleet(api, student)

  // On Windows, :term is a kill.
  stopped = exec.stop(server, :term, 10s)
  if stopped is not :exited(0) and Process.system() is not :windows {
    panic("the server didn't stop cleanly")
  }
}
