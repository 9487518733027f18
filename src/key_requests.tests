import tasks
import server/scenarios { day, move_clock, wait }
import ./scenes { assessment, enroll, two_step_respect, with_school }

with scenarios

test "keys need one pass that is as hard in the vehicle, the route and the conditions" {
  with_school(cast => {
    expect cast.keys("pup cones day") == "not_passed: yard automatic short quiet day"
    cast.assess("passed yard mule cones day")
    cast.assess("passed yard barge cones day")
    expect cast.keys("pup cones day") == "granted"
    expect cast.keys("rig cones day") == "not_passed: long"
    expect cast.keys("pup town night") == "not_passed: road busy night"

    listed = cast.ann.client.get(cast.path("key-requests"))
    expect listed.int_at("items.size") == 4 and listed.text_at("items.0.outing.route") == "town"
  })
}

test "an escorted clearance needs an escort who is on the staff" {
  with_school(cast => {
    cast.assess("passed escorted rig town day")
    eve = enroll(cast.owner, "eve", "instructor")
    expect cast.keys("rig town day") == "not_passed: road"
    expect cast.keys("rig town day", eve.id) == "granted"
    expect cast.keys("rig cones day") == "granted"

    _ = cast.owner.put("/people/{eve.id}/status", `{"is_active":false}`)
    for id in [eve.id, cast.ann.id, ""] { expect cast.keys("rig town day", id) == "bad_escort" }
    _ = cast.owner.put("/people/{cast.ann.id}/status", `{"is_active":false}`)
    expect cast.keys("rig cones day") == "inactive_student"
  })
}

test "a failed check withholds keys until it's retaken, whatever order things are recorded in" {
  with_school(cast => {
    cast.assess("failed yard mule cones day")
    cast.assess("passed road rig town night", Clock.now() - 2h)
    expect cast.keys("rig town day") == "suspended: yard manual short quiet day"
    expect cast.keys("barge town night") == "granted"

    cast.assess("passed yard mule cones day")
    expect cast.keys("rig town day") == "granted"
  })
}

test "a failed check suspends even if the clock has been set back since the pass" {
  with_school(cast => {
    wait(3h)
    cast.assess("passed yard pup cones day")
    move_clock(-2h)
    cast.assess("failed yard pup cones day")
    expect cast.keys("pup cones day") == "suspended: yard automatic short quiet day"
  })
}

test "a failed check that gives its date suspends too, after a fast clock is put right" {
  step = each(day, 1h, 30s)
  with_school(cast => {
    move_clock(step)
    cast.assess("passed yard pup cones day")
    move_clock(-step + 10s)
    cast.assess("failed yard pup cones day", Clock.now() - 5s)
    expect cast.keys("pup cones day") == "suspended: yard automatic short quiet day"
  })
}

test "a failed check that gives its date suspends while the store's time is standing still" {
  with_school(cast => {
    cast.assess("passed yard pup cones day")
    wait(1s)
    expect cast.keys("pup cones day") == "granted"
    move_clock(-30s)
    cast.assess("failed yard pup cones day", Clock.now())
    expect cast.keys("pup cones day") == "suspended: yard automatic short quiet day"
  })
}

test "a retest ends a suspension, after a fast clock is put right" {
  with_school(cast => {
    move_clock(day)
    cast.assess("failed yard pup cones day")
    move_clock(-day + 1h)
    cast.assess("passed yard pup cones day")
    expect cast.keys("pup cones day") == "granted"
  })
}

test "a void assessment counts for nothing" {
  with_school(cast => {
    pass = cast.assess("passed yard pup cones day")
    failure = cast.assess("failed yard pup cones day")
    _ = cast.owner.post(cast.path("assessments/{failure}/void"), `{"reason":"slip"}`)
    expect cast.keys("pup cones day") == "granted"
    _ = cast.owner.post(cast.path("assessments/{pass}/void"), `{"reason":"slip"}`)
    expect cast.keys("pup cones day") == "not_passed: yard automatic short quiet day"
  })
}

test "an old pass doesn't cover a refitted truck or a new condition" {
  with_school(cast => {
    cast.assess("passed yard pup cones day")
    _ = cast.owner.put("/vehicles/pup", `{"features":["automatic","long"]}`)
    _ = cast.owner.put("/respects/grip", two_step_respect(:conditions, "dry", "icy"))
    expect cast.keys("pup cones day") == "missing_condition"
    expect cast.keys("pup cones day dry") == "not_passed: long dry"
  })
}

test "a pass that's recorded late doesn't cover what the truck has been refitted with since" {
  with_school(cast => {
    late = assessment("passed yard pup cones day", Clock.now())
    wait(1h)
    _ = cast.owner.put("/vehicles/pup", `{"features":["manual","long"]}`)
    _ = cast.ida.client.post(cast.path("assessments"), late)
    expect cast.keys("rig cones day").starts_with("not_passed")
  })
}

test "a feature can't be dropped once keys were granted for it" {
  with_school(cast => {
    cast.assess("passed yard pup cones night")
    expect cast.keys("pup cones day") == "granted"
    without_day = two_step_respect(:conditions, "dusk", "night")
    expect cast.owner.put("/respects/light", without_day).text_at("error") == "feature_in_use"
  })
}

test "keys that were granted keep a clearance up, and those that were refused don't" {
  with_school(cast => {
    _ = cast.owner.put("/policy", `{"max_gap_days":3}`)
    cast.assess("passed road rig town day")
    wait(day * 2)
    expect cast.keys("barge town day") == "granted"
    expect cast.keys("rig town night") == "not_passed: night"

    wait(day * 2)
    expect cast.keys("barge town day") == "granted"
    expect cast.keys("rig town day") == "lapsed: manual"
    expect cast.keys("rig town day", cast.ida.id) == "granted"
    expect cast.keys("rig town day") == "lapsed: manual"

    cast.assess("passed road rig town day")
    expect cast.keys("rig town day") == "granted"
  })
}

test "when desks ask while a failure is recorded, no keys go out once one has been refused" {
  with_school(cast => {
    cast.assess("passed road rig town day")
    wait(1s)
    answers = simulate(only: [], () => tasks.map_index(3, desk => {
      if desk == 0 {
        failure = assessment("failed yard pup cones day")
        expect cast.owner.post(cast.path("assessments"), failure).status() == 201
      }

      cast.keys("rig town day")
    }))

    expect answers[0] == "suspended: yard automatic short quiet day"

    listed = cast.owner.get(cast.path("key-requests"))
    newest_first = List.filled_by(3, i => listed.json_at("items.{i}.is_granted") == "true")
    expect newest_first.is_sorted()
  })
}
