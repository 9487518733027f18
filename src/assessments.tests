import tasks
import server/scenarios { TestClient, day, kill, move_clock, start, wait }
import ./scenes { Cast, as_old_record, assessment, enroll, outcome, vouching, with_school }

with scenarios

test "an assessment keeps the features that it was taken with" {
  with_school(cast => {
    cast.assess("passed yard pup depot day")
    expect cast.owner.put("/vehicles/pup", `{"features":["manual","long"]}`).status() == 200
    expect cast.owner.delete("/respects/light").text_at("error") == "feature_in_use"

    listed = cast.student.client.get(cast.path("assessments"))
    expect listed.json_at("items.0.outing.features") == `["automatic","short","quiet","day"]`
    expect listed.text_at("items.0.instructor") == cast.ida.id
  })
}

test "an assessment that makes no sense isn't recorded" {
  with_school(cast => {
    for (body, code) in [
      (assessment("passed yard tram depot day"), "unknown_vehicle"),
      (assessment("passed yard pup moon day"), "unknown_route"),
      (assessment("passed road pup depot day"), "wrong_level"),
      (assessment("passed yard pup town day"), "wrong_level"),
      (assessment("passed yard pup depot"), "missing_condition"),
      (assessment("passed yard pup depot day manual"), "misplaced_feature"),
      (assessment("passed yard pup depot day", Clock.now() + 1h), "in_the_future"),
    ] {
      expect cast.record(body).text_at("error") == code
    }

    expect cast.ida.client.get(cast.path("assessments")).int_at("items.size") == 0
  })
}

test "a failed check with a mistyped year is refused, so that it's sent again and suspends" {
  with_school(cast => {
    cast.assess("passed road rig town day", Clock.now() - day * 10)
    mistyped = assessment("failed road rig town day", Clock.now() - day * 365)
    refusal = cast.record(mistyped)
    expect refusal.status() == 400 and refusal.text_at("error") == "too_long_ago"
    expect refusal.text_at("message").contains(`"is_old_record":true`)
    expect cast.student.client.get(cast.path("assessments")).int_at("items.size") == 1

    cast.assess("failed road rig town day", Clock.now() - 1h)
    expect cast.keys("rig town day") == "suspended: road manual long busy day"
  })
}

// Returns Ann's pass in the rig, with `taken_at` spelled just like this.
fn pass_dated(taken_at: Str) -> Text {
  assessment("passed road rig town day").replace("null", json.quote(taken_at))
}

test "a pass from over 30 days ago needs the instructor's word that it's an old record" {
  with_school(cast => {
    bob = cast.with_student("bob")
    expect outcome(bob.record(assessment("passed road rig town day", Clock.now() - 719h))) == "201"

    old_pass = assessment("passed road rig town day", Clock.now() - 721h)
    expect outcome(cast.record(old_pass)) == "400 too_long_ago"
    expect outcome(cast.record(as_old_record(old_pass, false))) == "400 too_long_ago"
    expect cast.keys("rig town day") == "not_passed: road manual long busy day"
    expect outcome(cast.record(as_old_record(old_pass))) == "201"
    expect cast.keys("rig town day") == "granted"
  })
}

test "30 days ago is recent enough, and a moment before isn't" {
  now = Moment.from_seconds(1_800_000_000)
  check_date(now - day * 30, now, is_old_record: false)
  expect check_date(now - day * 30 - 1us, now, is_old_record: false) fails error.Error {
    status: 400,
    ..,
  }
}

test "even an old record is from 1900 or later, and not from the future" {
  with_school(cast => {
    for taken_at in [
      "0000-01-01T00:00:00+01:00",  // RFC 3339 can't give this in UTC.
      "1900-01-01T00:30:00+01:00",
      "1899-12-31T23:59:59.999999999Z",
    ] {
      for body in [pass_dated(taken_at), as_old_record(pass_dated(taken_at))] {
        expect outcome(cast.record(body)) == "400 too_long_ago"
      }
    }

    expect outcome(cast.record(as_old_record(pass_dated("{Clock.now() + day}"))))
      == "400 in_the_future"
    expect outcome(cast.record(as_old_record(pass_dated("1900-01-01T00:00:00Z")))) == "201"

    listed = cast.student.client.get(cast.path("assessments"))
    expect listed.int_at("items.size") == 1
    expect listed.text_at("items.0.taken_at") == "1900-01-01T00:00:00.000Z"
  })
}

test "an old record from before a refit needs the instructor's word for both" {
  with_school(cast => {
    _ = cast.owner.put("/vehicles/pup", `{"features":["manual","short"]}`)
    late = assessment("passed road pup town day", Clock.now() - day * 40)
    expect outcome(cast.record(late)) == "400 too_long_ago"
    expect outcome(cast.record(vouching(late))) == "400 too_long_ago"
    expect outcome(cast.record(as_old_record(late))) == "409 changed_since"
    expect outcome(cast.record(as_old_record(vouching(late)))) == "201"
  })
}

test "a record from before a description was changed needs the instructor's word for it" {
  with_school(cast => {
    late = assessment("passed yard pup depot day", Clock.now() - day)
    _ = cast.owner.put("/vehicles/pup", `{"features":["automatic","long"]}`)
    refusal = cast.record(late)
    expect refusal.status() == 409 and refusal.text_at("error") == "changed_since"

    vouched = vouching(late)
    expect cast.record(vouched).json_at("outing.features") == `["automatic","long","quiet","day"]`
  })
}

test "sending the same description again isn't a change" {
  with_school(cast => {
    scenes.describe_school(cast.owner)
    late = assessment("passed yard pup depot day", Clock.now() - day)
    expect cast.record(late).status() == 201
  })
}

test "a failure can be recorded as it happens, even if the clock was set back since a refit" {
  with_school(cast => {
    _ = cast.owner.put("/vehicles/pup", `{"features":["automatic","long"]}`)
    move_clock(-1h)
    failure = assessment("failed yard pup depot day")
    expect cast.record(failure).status() == 201
  })
}

test "only students are assessed, and they neither record assessments nor see each other's" {
  with_school(cast => {
    body = assessment("passed road rig town night")
    expect cast.student.client.post(cast.path("assessments"), body).status() == 403
    expect cast.ida.client.post("/students/{cast.ida.id}/assessments", body).status() == 404
    expect enroll(cast.owner, "bo", "student").client.get(cast.path("assessments")).status() == 404
  })
}

test "a manager voids a mistake once, and it stays on the record" {
  with_school(cast => {
    id = cast.assess("failed yard pup depot day")
    expect cast.try_void(cast.ida.client, id).status() == 403
    statuses = simulate(
      only: [],
      () => tasks.map_index(2, _ => cast.try_void(cast.owner, id, "wrong student").status()),
    )
    expect statuses.sorted() == [200, 409]

    listed = cast.student.client.get(cast.path("assessments"))
    expect listed.text_at("items.0.voided.reason") == "wrong student"
  })
}

// The store's time stands still through a step back of under a minute, and follows a longer one.
table ClockStep   | by: Duration {
  back_a_day      | -day
  back_an_hour    | -1h
  back_a_little   | -30s
  tick            | 1s
  forward_an_hour | 1h
  forward_a_day   | day
}

type Entry = pass | failure | dated_failure

data Round { restarts: Bool, step: ClockStep, entry: Entry }

type Rounds = List<Round> where it.size <= 12  // With many more, a session could expire.

test "whatever the clock does, the assessment that was taken last decides" (rounds: Rounds) {
  set_time_limit(2m)
  with_school(cast => {
    for Round { restarts, step, entry } in rounds {
      move_clock(step.by)
      if restarts {
        kill()
        start([])
      }

      match entry {
        :pass => cast.assess("passed yard pup depot day")
        :failure => cast.assess("failed yard pup depot day")
        :dated_failure => cast.assess("failed yard pup depot day", Clock.now())
      }

      expect (cast.keys("pup depot day") == "granted") == (entry is :pass)
    }
  })
}

type Gearbox = automatic | manual
type Traffic = quiet | busy

// None means that the truck has been sold, or the route closed.
type Alteration = truck(Gearbox?) | route(Traffic?)

type Alterations = List<Alteration> where it.size <= 8

data Period { at: Moment, gearbox: Gearbox?, traffic: Traffic? }

fn alter(owner: TestClient, edit period: Period, alteration: Alteration) {
  match alteration {
    :truck(gearbox) => period.gearbox = gearbox
    :route(traffic) => period.traffic = traffic
  }

  _ = match alteration {
    :truck(some(gearbox)) =>
      owner.put("/vehicles/tug", `{"features":["?"]}`.replace("?", gearbox.name))
    :truck(none) => owner.delete("/vehicles/tug")
    :route(some(traffic)) =>
      owner.put("/routes/lane", `{"ground":"yard","features":["?"]}`.replace("?", traffic.name))
    :route(none) => owner.delete("/routes/lane")
  }
}

test "a late record has what its truck and its route had at the time" (
  alterations: Alterations,
  ending: Outcome,
) {
  set_time_limit(2m)
  with_school(cast => {
    var period = Period { at: Clock.now(), gearbox: none, traffic: none }, periods = List<Period>()
    first: List<Alteration> = [:truck(:automatic), :route(:quiet)]
    for alteration in first + alterations {
      alter(cast.owner, edit period, alteration)
      wait(1m)
      periods.push(Period { ..period, at: Clock.now() })
      wait(1m)
    }

    kill()
    start([])
    for i, then in periods {
      (some(gearbox), some(traffic)) = (then.gearbox, then.traffic) else continue
      late = assessment("{ending.name} yard tug lane day", then.at)
      reply = cast.record(late)
      is_unchanged = periods[i..].all(later => Period { ..later, at: then.at } == then)
      if is_unchanged or reply.status() == 201 {
        expect reply.json_at("outing.features") == json.encode([gearbox.name, traffic.name, "day"])
      }
    }
  })
}
