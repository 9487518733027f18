// Runs generated steps on a school whose trucks and routes keep being described anew. The model is
// written from NOTES.md and README.md, and must share no code with the server.
import json { Json }
import server/scenarios { TestClient }
import ./scenes { Cast, with_school }

with scenarios

// In each respect, `unsaid` is the easiest.
type Gearbox = unsaid | automatic | manual
type Trailer = unsaid | short | long
type Traffic = unsaid | quiet | busy
type Stage = yard | escorted | road
type Light = day | night

data Build { gearbox: Gearbox, trailer: Trailer }

fn Build.is_as_hard(self, other: Build) -> Bool {
  Int(@gearbox) >= Int(other.gearbox) and Int(@trailer) >= Int(other.trailer)
}

data Layout { is_public: Bool, traffic: Traffic }

fn Layout.is_as_hard(self, other: Layout) -> Bool {
  @is_public >= other.is_public and Int(@traffic) >= Int(other.traffic)
}

type Truck = pup | rig
type Way = town | cones

// What an instructor asks for, whatever the truck and the route turn out to be.
data Plan { truck: Truck, way: Way, has_escort: Bool, light: Light }

data Trip { plan: Plan, build: Build, layout: Layout }

fn Trip.stage(self) -> Stage {
  if not @layout.is_public { :yard } else if @plan.has_escort { :escorted } else { :road }
}

fn Trip.is_as_hard(self, other: Trip) -> Bool {
  @build.is_as_hard(other.build)
    and @layout.is_as_hard(other.layout)
    and Int(@stage()) >= Int(other.stage())
    and Int(@plan.light) >= Int(other.plan.light)
}

type Who = ann | bob

// A check is excused once it has been made good, or a manager has said that undoing it is intended.
data Check { id: Text, who: Who, trip: Trip, is_pass: Bool, is_excused: Bool = false }

data Keys { id: Text, who: Who, trip: Trip }

data Model {
  builds: List<Build?> = [
    Build { gearbox: :automatic, trailer: :short },
    Build { gearbox: :manual, trailer: :long },
  ],
  layouts: List<Layout?> = [
    Layout { is_public: true, traffic: :busy },
    Layout { is_public: false, traffic: :unsaid },
  ],
  checks: List<Check> = [],  // Those that aren't void, oldest first.
  out: List<Keys> = [],
}

// None if its truck or its route has been deleted.
fn Model.trip(self, plan: Plan) -> Trip? {
  Trip { plan, build: try @builds[Int(plan.truck)], layout: try @layouts[Int(plan.way)] }
}

fn Model.open_failures(self) -> List<Check> {
  var open = List<Check>()
  for check in @checks {
    if check.is_pass {
      open.retain(failure => failure.who != check.who or not check.trip.is_as_hard(failure.trip))
    } else {
      open.push(check)
    }
  }

  open
}

fn assess(cast: Cast, edit model: Model, who: Who, plan: Plan, is_pass: Bool) {
  trip = model.trip(plan) else return
  outcome = if is_pass { "passed" } else { "failed" }
  Plan { truck, way, light, .. } = plan
  id = cast.assess("{outcome} {trip.stage().name} {truck.name} {way.name} {light.name}")
  for edit check in model.checks {
    if is_pass and check.who == who and trip.is_as_hard(check.trip) { check.is_excused = true }
  }

  model.checks.push(Check { id, who, trip, is_pass })
}

type Position = Int where 0 <= it <= 3

fn void(casts: [Cast], edit model: Model, position: Position) {
  if position >= model.checks.size { return }

  Check { id, who, .. } = model.checks.remove(model.checks.size - 1 - position)
  casts[Int(who)].void(id)
}

fn said(features: [Str]) -> List<Text> {
  features.filter(name => name != "unsaid").map(name => "{name}")
}

data Named is Json { student: Text, assessment: Text }

// Sends a description that should be refused for just the `undone` checks, unless it's intended.
// Returns whether it was saved.
fn describe(
  casts: [Cast],
  edit model: Model,
  path: Str,
  body: Str,
  is_intended: Bool,
  undone: [Check],
) -> Bool {
  reply = casts[0].owner.put(path, scenes.intending(body, is_intended))
  if is_intended or undone.is_empty() {
    expect reply.status() == 200
    for edit check in model.checks {
      if undone.any(other => other.id == check.id) { check.is_excused = true }
    }

    return true
  }

  expect scenes.outcome(reply) == "409 ends_suspension"
  expect json.decode<List<Named>>(reply.json_at("checks")).sorted_by(named => named.assessment)
    == undone.map(check => Named {
      student: casts[Int(check.who)].student.id,
      assessment: check.id,
    })

  false
}

fn refit(casts: [Cast], edit model: Model, truck: Truck, build: Build, is_intended: Bool) {
  is_new = model.builds[Int(truck)] != build
  undone = model.open_failures().filter((Check { trip, .. }) => {
    is_new and trip.plan.truck == truck and not build.is_as_hard(trip.build)
  })

  body = json.object().put("features", said([build.gearbox.name, build.trailer.name])).finish()
  if describe(casts, edit model, "/vehicles/{truck.name}", body, is_intended, undone) {
    model.builds[Int(truck)] = build
  }
}

fn lay_out(casts: [Cast], edit model: Model, way: Way, layout: Layout, is_intended: Bool) {
  is_new = model.layouts[Int(way)] != layout
  undone = model.open_failures().filter((Check { trip, .. }) => {
    is_new and trip.plan.way == way and not layout.is_as_hard(trip.layout)
  })

  ground = if layout.is_public { "public" } else { "yard" }
  body = json.object().put("ground", ground).put("features", said([layout.traffic.name])).finish()
  if describe(casts, edit model, "/routes/{way.name}", body, is_intended, undone) {
    model.layouts[Int(way)] = layout
  }
}

data Objection is Json { kind: Text, assessment: Text? }
data Verdict is Json { level: Text, reasons: List<Objection> }

// Whoever failed is still suspended from the same truck on the same route, as those are now.
fn expect_no_repeat(casts: [Cast], model: Model) {
  for Check { id, who, trip, is_pass, is_excused } in model.checks {
    if is_pass or is_excused { continue }

    repeat = model.trip(trip.plan) else continue
    Plan { truck, way, light, .. } = trip.plan
    cast = casts[Int(who)]
    reply = cast.owner.get(cast.path("clearances/{truck.name}/{way.name}?condition={light.name}"))
    expect json.decode<List<Verdict>>(reply.json_at("levels")).any(verdict => {
      verdict.level == repeat.stage().name
        and verdict.reasons.has(Objection { kind: "suspended", assessment: id })
    })
  }
}

// Any keys that are in the way come back, and the student passes for just this trip and sets out.
fn set_out(cast: Cast, edit model: Model, who: Who, plan: Plan) {
  trip = model.trip(plan) else return
  for keys in copy model.out {
    share_escort = keys.trip.stage() is :escorted and trip.stage() is :escorted
    if keys.who == who or keys.trip.plan.truck == plan.truck or share_escort {
      expect scenes.return_keys(cast.owner, keys.id).status() == 200
      model.out.retain(other => other.id != keys.id)
    }
  }

  assess(cast, edit model, who, plan, is_pass: true)
  escort = if plan.has_escort { some(cast.ida.id) } else { none }
  id = cast.set_out("{plan.truck.name} {plan.way.name} {plan.light.name}", escort)
  model.out.push(Keys { id, who, trip })
}

// The id of each check that suspends the student, and then "not_passed" if that applies.
fn Model.objections(self, who: Who, trip: Trip) -> List<Text> {
  var objections = @open_failures()
    .filter(failure => failure.who == who and trip.is_as_hard(failure.trip))
    .map(failure => failure.id)
  if not @checks.any(check => check.is_pass and check.who == who and check.trip.is_as_hard(trip)) {
    objections.push("not_passed")
  }

  objections
}

fn cause(reason: Objection) -> Text {
  if reason.kind == "suspended" and reason.assessment is some(id) { id } else { reason.kind }
}

data Entry is Json { id: Text, reasons: List<Objection>, should_recall: Bool }

fn compare_board(owner: TestClient, model: Model) {
  board = json.decode<List<Entry>>(owner.get("/keys").json_at("out"))
  expect board.size == model.out.size
  for Keys { id, who, trip } in model.out {
    var expected = model.objections(who, trip)
    if expected.is_empty() and model.trip(trip.plan) is some(as_described) {
      expected = model.objections(who, as_described)
    }

    entry = board.first_where(listed => listed.id == id) else panic("the keys aren't on the board")
    expect entry.reasons.map(cause) == expected
    expect entry.should_recall != expected.is_empty()
  }
}

type Step =
  | set_out(Who, Plan)
  | failed(Who, Plan)
  | passed(Who, Plan)
  | void(Position)
  | refit(truck: Truck, build: Build, is_intended: Bool)
  | lay_out(way: Way, layout: Layout, is_intended: Bool)
  | sell(Truck)
  | close(Way)

fn play(steps: [Step]) {
  with_school(ann => {
    expect ann.owner.put("/routes/cones", `{"ground":"yard","features":[]}`).status() == 200
    casts = [ann, ann.with_student("bob")]
    var model = Model {}
    for step in steps {
      match step {
        :set_out(who, plan) => set_out(casts[Int(who)], edit model, who, plan)
        :failed(who, plan) => assess(casts[Int(who)], edit model, who, plan, is_pass: false)
        :passed(who, plan) => assess(casts[Int(who)], edit model, who, plan, is_pass: true)
        :void(position) => void(casts, edit model, position)
        :refit(truck, build, is_intended) => refit(casts, edit model, truck, build, is_intended)
        :lay_out(way, layout, is_intended) => lay_out(casts, edit model, way, layout, is_intended)
        :sell(truck) => if ann.owner.delete("/vehicles/{truck.name}").status() == 204 {
          model.builds[Int(truck)] = none
        }
        :close(way) => if ann.owner.delete("/routes/{way.name}").status() == 204 {
          model.layouts[Int(way)] = none
        }
      }

      expect_no_repeat(casts, model)
      compare_board(ann.owner, model)
    }
  })
}

type Steps = List<Step> where 30 <= it.size <= 60  // A scene gets few runs, so each has to be long.

test "however the school is redescribed, no failure is repeated and no recall is missed" (
  steps: Steps,
) {
  set_time_limit(2m)
  play(steps)
}
