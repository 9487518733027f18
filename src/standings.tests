// Runs generated steps for two students on the real server and on a plain model, and compares
// every answer. The model is written from NOTES.md and README.md, and must share no code with the
// server.
import json { Json }
import server/scenarios { kill, move_clock, start }
import ./scenes { Cast, with_school }

with scenarios

// The longest gap is two days, and time passes in ticks of 29 hours, so that no gap is borderline.
const period = 48h
const tick = 29h

table Truck | is_manual: Bool | is_long: Bool {
  barge     | false           | true
  mule      | true            | false
  pup       | false           | false
  rig       | true            | true
}

table Stage | route: Str {
  yard      | "depot"
  escorted  | "town"
  road      | "town"
}

type Light = day | night

data Trip { truck: Truck, stage: Stage, light: Light }

fn Trip.is_as_hard(self, other: Trip) -> Bool {
  @truck.is_manual >= other.truck.is_manual
    and @truck.is_long >= other.truck.is_long
    and Int(@stage) >= Int(other.stage)
    and Int(@light) >= Int(other.light)
}

fn trips_in(light: Light) -> List<Trip> {
  Truck.all.flat_map(truck => Stage.all.map(stage => Trip { truck, stage, light }))
}

data Event { id: Text = "", trip: Trip, at: Moment }

data Model {
  passes: List<Event> = [],
  failures: List<Event> = [],
  drives: List<Event> = [],
  out: Event? = none,        // The keys that the student has. They're among the drives too.
  has_escort: Bool = false,  // Whether those keys went out with one.
}

fn Model.is_kept_up(self, pass: Event, trip: Trip) -> Bool {
  allowed = period * (1 + Int(pass.trip.stage) - Int(trip.stage))
  var last_practice = pass.at
  for drive in @drives {
    if drive.trip.is_as_hard(trip) and last_practice < drive.at <= last_practice + allowed {
      last_practice = drive.at
    }
  }

  Clock.now() - last_practice <= allowed
}

// The kinds of reason to refuse the keys.
fn Model.objections(self, trip: Trip) -> List<Text> {
  var kinds = List<Text>()
  for failure in @failures {
    is_made_good = @passes.any(pass => pass.at > failure.at and pass.trip.is_as_hard(failure.trip))
    if trip.is_as_hard(failure.trip) and not is_made_good { kinds.push("suspended") }
  }

  hard_enough = @passes.filter(pass => pass.trip.is_as_hard(trip))
  if hard_enough.is_empty() {
    kinds.push("not_passed")
  } else if not hard_enough.any(pass => @is_kept_up(pass, trip)) {
    kinds.push("lapsed")
  }

  kinds
}

fn Model.clears(self, trip: Trip) -> Bool { @objections(trip).is_empty() }

fn Model.lifted_by(self, test: Trip) -> List<Trip> {
  passed = Model { ..self, passes: @passes + [Event { trip: test, at: Clock.now() + 1s }] }
  trips_in(test.light).filter(trip => passed.clears(trip) and not @clears(trip))
}

data Listed is Json { vehicle: Text, route: Text, level: Text }
data Clearances is Json { cleared: List<Listed>, restricted: List<Listed> }
data Suggestion is Json { assessment: Listed?, lifts: List<Listed> }
data Objection is Json { kind: Text }
data Verdict is Json { level: Text, is_cleared: Bool, reasons: List<Objection> }

fn listed(trip: Trip) -> Listed {
  Listed { vehicle: trip.truck.name, route: trip.stage.route, level: trip.stage.name }
}

fn compare_progress(cast: Cast, model: Model, light: Light) {
  trips = trips_in(light)
  reply = cast.student.client.get(cast.path("clearances?condition={light.name}"))
  expect json.decode<Clearances>(reply.body) == Clearances {
    cleared: trips.filter(trip => model.clears(trip)).map(listed),
    restricted: trips.filter(trip => not model.clears(trip)).map(listed),
  }

  next = cast.student.client.get(cast.path("next-assessment?condition={light.name}"))
  suggestion = json.decode<Suggestion>(next.body)
  chosen = trips.filter(trip => listed(trip) == suggestion.assessment)
  expect suggestion.lifts == chosen.flat_map(test => model.lifted_by(test)).map(listed)
  expect trips.all(test => model.lifted_by(test).size <= suggestion.lifts.size)
}

data Out is Json { id: Text, vehicle: Text, reasons: List<Objection>, should_recall: Bool }
data KeyBoard is Json { free: List<Text>, out: List<Out> }

fn compare_board(cast: Cast, models: [Model]) {
  var expected = KeyBoard { free: [], out: [] }
  for truck in Truck.all {
    if models.first_where(model => model.out?.trip.truck == truck) is some(model)
        and model.out is some(out) {
      reasons = model.objections(out.trip).map(kind => Objection { kind })
      expected.out.push(Out {
        id: out.id,
        vehicle: truck.name,
        reasons,
        should_recall: not model.clears(out.trip),
      })
    } else {
      expected.free.push(truck.name)
    }
  }

  expect json.decode<KeyBoard>(cast.ida.client.get("/keys").body) == expected
}

// What a student who is cleared for this trip is told. The same instructor escorts both students.
fn expected_answer(own: Trip?, others: Trip?, trip: Trip) -> Str {
  if own?.truck == trip.truck or others?.truck == trip.truck { return "vehicle_out" }
  if own is not none { return "student_out" }
  if trip.stage is :escorted and others?.stage == trip.stage { return "escort_out" }
  "granted"
}

fn give_back(cast: Cast, edit model: Model, was_driven: Bool) {
  out = model.out.take() else return
  expect scenes.return_keys(cast.owner, out.id, was_driven).status() == 200
  if not was_driven { model.drives.retain(drive => drive.id != out.id) }
}

// What becomes of the keys if they're granted.
type Ending = driven | undriven | kept

fn ask_for_keys(cast: Cast, edit model: Model, others: Trip?, trip: Trip, ending: Ending) {
  Trip { truck, stage, light } = trip
  kinds = model.objections(trip)
  reply = cast.student.client.get(
    cast.path("clearances/{truck.name}/{stage.route}?condition={light.name}")
  )
  reasons = kinds.map(kind => Objection { kind })
  expect json.decode<List<Verdict>>(reply.json_at("levels"))
    .has(Verdict { level: stage.name, is_cleared: kinds.is_empty(), reasons })

  escort = if stage is :escorted { some(cast.ida.id) } else { none }
  asked = cast.ask("{truck.name} {stage.route} {light.name}", escort)
  answer = scenes.verdict(asked)
  if kinds.is_empty() {
    expect answer == expected_answer(model.out?.trip, others, trip)
  } else {
    expect answer.split_text(", ").map(reason => "{reason.cut(':').0}") == kinds
  }

  if answer != "granted" { return }

  drive = Event { id: asked.text_at("id"), trip, at: Clock.now() }
  model.drives.push(drive)
  model.out = drive
  model.has_escort = escort is not none
  if ending is not :kept { give_back(cast, edit model, ending is :driven) }
}

// The escort steps off if the student has one, and otherwise joins them.
fn switch_escort(cast: Cast, edit model: Model, others: Trip?, was_driven: Bool) {
  out = model.out else return
  var next = Model { ..model, has_escort: not model.has_escort }, trip = out.trip
  if not was_driven { next.drives.retain(drive => drive.id != out.id) }
  if trip.stage is not :yard {
    trip.stage = if next.has_escort { :escorted } else { :road }
  }

  escort = if next.has_escort { some(cast.ida.id) } else { none }
  reply = scenes.change_escort(cast.owner, out.id, escort, was_driven)
  if not next.clears(trip) {
    expect scenes.outcome(reply) == "409 not_cleared"
    expect json.decode<List<Objection>>(reply.json_at("reasons")).map(reason => reason.kind)
      == next.objections(trip)
  } else if trip.stage is :escorted and others?.stage == trip.stage {
    expect scenes.outcome(reply) == "409 escort_out"
  } else {
    expect reply.status() == 201 and reply.text_at("outing.level") == trip.stage.name
    drive = Event { id: reply.text_at("id"), trip, at: Clock.now() }
    next.drives.push(drive)
    model = Model { ..next, out: drive }
  }
}

type Small = Int where 0 <= it <= 2

fn assess(cast: Cast, outcome: Str, trip: Trip, ticks_ago: Small) -> Event {
  Trip { truck, stage, light } = trip
  at = Clock.now() - tick * ticks_ago
  description = "{outcome} {stage.name} {truck.name} {stage.route} {light.name}"
  Event { id: cast.assess(description, if ticks_ago > 0 { some(at) } else { none }), trip, at }
}

fn void(cast: Cast, edit events: List<Event>, position: Small) {
  if position < events.size { cast.void(events.remove(position).id) }
}

type Who = ann | bo

type Step =
  | passed(Trip, Small)
  | failed(Trip, Small)
  | void_pass(Small)
  | void_failure(Small)
  | ask(Trip, Ending)
  | practise(Small, Ending)
  | give_back(Bool)
  | switch_escort(Bool)
  | wait
  | crash

type Steps = List<(Who, Step)> where it.size <= 24  // Any more could outlast a session.

fn play(steps: [(Who, Step)]) {
  with_school(for_ann => {
    expect for_ann.owner.put("/policy", `{"max_gap_days":2}`).status() == 200
    casts = [for_ann, for_ann.with_student("bo")]
    var models = [Model {}, Model {}]
    for (who, step) in steps {
      cast = casts[Int(who)]
      others = models[1 - Int(who)].out?.trip
      edit model = models[Int(who)]
      match step {
        :passed(trip, ticks_ago) => model.passes.push(assess(cast, "passed", trip, ticks_ago))
        :failed(trip, ticks_ago) => model.failures.push(assess(cast, "failed", trip, ticks_ago))
        :void_pass(position) => void(cast, edit model.passes, position)
        :void_failure(position) => void(cast, edit model.failures, position)
        :ask(trip, ending) => ask_for_keys(cast, edit model, others, trip, ending)

        // Few trips that are drawn at random are granted, so this repeats one that was passed.
        :practise(position, ending) => if model.passes.get(position)?.trip is some(trip) {
          move_clock(tick)
          ask_for_keys(cast, edit model, others, trip, ending)
        }
        :give_back(was_driven) => give_back(cast, edit model, was_driven)
        :switch_escort(was_driven) => switch_escort(cast, edit model, others, was_driven)
        :wait => move_clock(tick)
        :crash => {
          kill()
          start([])
        }
      }

      compare_board(for_ann, models)
      for student in 0..2 {
        for light in Light.all { compare_progress(casts[student], models[student], light) }
      }
    }
  })
}

test "the server agrees with a plain model of two students" (steps: Steps) {
  set_time_limit(2m)
  play(steps)
}

test "the server agrees with the model while one student practises and the other doesn't" {
  hard = Trip { truck: :rig, stage: :road, light: :night }
  easy = Trip { truck: :mule, stage: :escorted, light: :day }
  var steps: List<(Who, Step)> = [
    (:ann, :passed(hard, 0)),
    (:bo, :passed(hard, 0)),
    (:ann, :failed(easy, 0)),
    (:ann, :passed(easy, 0)),
  ]
  for _ in 0..6 { steps.push((:ann, :practise(1, :driven))) }
  steps.append([(:ann, :ask(hard, :driven)), (:bo, :ask(easy, :driven))])
  play(steps)
}

test "the server agrees with the model while keys stay out, and as they come back" {
  was_driven = each(true, false)
  rig = Trip { truck: :rig, stage: :escorted, light: :day }
  pup = Trip { ..rig, truck: :pup }
  play([
    (:ann, :passed(rig, 0)),
    (:ann, :practise(0, :kept)),
    (:bo, :passed(rig, 0)),
    (:bo, :ask(rig, :kept)),
    (:bo, :ask(pup, :kept)),
    (:ann, :ask(pup, :kept)),
    (:bo, :ask(Trip { ..pup, stage: :yard }, :kept)),
    (:bo, :failed(Trip { ..pup, stage: :yard }, 0)),
    (:ann, :wait),
    (:ann, :crash),
    (:ann, :give_back(was_driven)),
    (:ann, :ask(rig, :kept)),
    (:ann, :wait),
    (:ann, :wait),
  ])
}

test "the server agrees with the model as the escort comes and goes" {
  (stage, was_driven) = (each(Stage.all), each(true, false))
  rig = Trip { truck: :rig, stage, light: :day }
  pup = Trip { truck: :pup, stage: :road, light: :night }
  play([
    (:bo, :passed(pup, 0)),
    (:bo, :ask(pup, :kept)),
    (:ann, :passed(rig, 0)),
    (:ann, :practise(0, :kept)),
    (:bo, :switch_escort(true)),
    (:ann, :switch_escort(was_driven)),
    (:ann, :wait),
    (:ann, :switch_escort(was_driven)),
    (:ann, :crash),
    (:ann, :wait),
    (:ann, :switch_escort(was_driven)),
    (:bo, :switch_escort(was_driven)),
  ])
}
