import tasks
import server/scenarios { day, move_clock, wait }
import ./scenes {
  Cast, assessment, enroll, outcome, return_keys, set_active, two_step_respect, verdict,
  with_drivers, with_school,
}

with scenarios

test "keys need one pass that is as hard in the vehicle, the route and the conditions" {
  with_school(cast => {
    expect cast.keys("pup depot day") == "not_passed: yard automatic short quiet day"
    cast.assess("passed yard mule depot day")
    cast.assess("passed yard barge depot day")
    expect cast.keys("pup depot day") == "granted"
    expect cast.keys("rig depot day") == "not_passed: long"
    expect cast.keys("pup town night") == "not_passed: road busy night"

    listed = cast.student.client.get(cast.path("key-requests"))
    expect listed.int_at("items.size") == 4 and listed.text_at("items.0.outing.route") == "town"
  })
}

test "an escorted clearance needs an escort who is on the staff" {
  with_school(cast => {
    cast.assess("passed escorted rig town day")
    eve = enroll(cast.owner, "eve", "instructor")
    expect cast.keys("rig town day") == "not_passed: road"
    expect cast.keys("rig town day", eve.id) == "granted"
    expect cast.keys("rig depot day") == "granted"

    expect set_active(cast.owner, eve.id, false) == 204
    for id in [eve.id, cast.student.id, ""] { expect cast.keys("rig town day", id) == "bad_escort" }
    expect set_active(cast.owner, cast.student.id, false) == 204
    expect cast.keys("rig depot day") == "inactive_student"
  })
}

test "a failed check withholds keys until it's retaken, whatever order things are recorded in" {
  with_school(cast => {
    cast.assess("failed yard mule depot day")
    cast.assess("passed road rig town night", Clock.now() - 2h)
    expect cast.keys("rig town day") == "suspended: yard manual short quiet day"
    expect cast.keys("barge town night") == "granted"

    cast.assess("passed yard mule depot day")
    expect cast.keys("rig town day") == "granted"
  })
}

test "a failed check suspends even if the clock has been set back since the pass" {
  with_school(cast => {
    wait(3h)
    cast.assess("passed yard pup depot day")
    move_clock(-2h)
    cast.assess("failed yard pup depot day")
    expect cast.keys("pup depot day") == "suspended: yard automatic short quiet day"
  })
}

test "a failed check that gives its date suspends too, after a fast clock is put right" {
  step = each(day, 1h, 30s)
  with_school(cast => {
    move_clock(step)
    cast.assess("passed yard pup depot day")
    move_clock(-step + 10s)
    cast.assess("failed yard pup depot day", Clock.now() - 5s)
    expect cast.keys("pup depot day") == "suspended: yard automatic short quiet day"
  })
}

test "a failed check that gives its date suspends while the store's time is standing still" {
  with_school(cast => {
    cast.assess("passed yard pup depot day")
    wait(1s)
    expect cast.keys("pup depot day") == "granted"
    move_clock(-30s)
    cast.assess("failed yard pup depot day", Clock.now())
    expect cast.keys("pup depot day") == "suspended: yard automatic short quiet day"
  })
}

test "a retest ends a suspension, after a fast clock is put right" {
  with_school(cast => {
    move_clock(day)
    cast.assess("failed yard pup depot day")
    move_clock(-day + 1h)
    cast.assess("passed yard pup depot day")
    expect cast.keys("pup depot day") == "granted"
  })
}

test "a void assessment counts for nothing" {
  with_school(cast => {
    pass = cast.assess("passed yard pup depot day")
    failure = cast.assess("failed yard pup depot day")
    cast.void(failure)
    expect cast.keys("pup depot day") == "granted"
    cast.void(pass)
    expect cast.keys("pup depot day") == "not_passed: yard automatic short quiet day"
  })
}

test "an old pass doesn't cover a refitted truck or a new condition" {
  with_school(cast => {
    cast.assess("passed yard pup depot day")
    _ = cast.owner.put("/vehicles/pup", `{"features":["automatic","long"]}`)
    _ = cast.owner.put(
      "/respects/grip",
      scenes.intending(two_step_respect(:conditions, "dry", "icy")),
    )
    expect cast.keys("pup depot day") == "missing_condition"
    expect cast.keys("pup depot day dry") == "not_passed: long dry"
  })
}

test "a pass that's recorded late doesn't cover what the truck has been refitted with since" {
  with_school(cast => {
    late = assessment("passed yard pup depot day", Clock.now())
    wait(1h)
    _ = cast.owner.put("/vehicles/pup", `{"features":["manual","long"]}`)
    _ = cast.record(late)
    expect cast.keys("rig depot day").starts_with("not_passed")
  })
}

test "a feature can't be dropped once keys were granted for it" {
  with_school(cast => {
    cast.assess("passed yard pup depot night")
    expect cast.keys("pup depot day") == "granted"
    without_day = two_step_respect(:conditions, "dusk", "night")
    expect cast.owner.put("/respects/light", without_day).text_at("error") == "feature_in_use"
  })
}

test "keys that were granted keep a clearance up, and those that were refused don't" {
  with_school(cast => {
    _ = cast.owner.put("/policy", `{"max_gap_days":3}`)
    cast.assess("passed road rig town day")
    wait(day * 2)
    expect cast.keys("barge town day") == "granted"
    expect cast.keys("rig town night") == "not_passed: night"

    wait(day * 2)
    expect cast.keys("barge town day") == "granted"
    expect cast.keys("rig town day") == "lapsed: manual"
    expect cast.keys("rig town day", cast.ida.id) == "granted"
    expect cast.keys("rig town day") == "lapsed: manual"

    cast.assess("passed road rig town day")
    expect cast.keys("rig town day") == "granted"
  })
}

test "when desks ask while a failure is recorded, no keys go out once one has been refused" {
  with_school(cast => {
    cast.assess("passed road rig town day")
    wait(1s)
    answers = simulate(only: [], () => tasks.map_index(3, desk => {
      if desk == 0 {
        failure = assessment("failed yard pup depot day")
        expect cast.owner.post(cast.path("assessments"), failure).status() == 201
      }

      // Each desk waits its turn if another has the truck out.
      loop {
        answer = cast.keys("rig town day")
        if answer != "vehicle_out" { return answer }
      }
    }))

    expect answers[0] == "suspended: yard automatic short quiet day"

    listed = cast.owner.get(cast.path("key-requests"))
    newest_first = List.filled_by(3, i => listed.json_at("items.{i}.is_granted") == "true")
    expect newest_first.is_sorted()
  })
}

test "a grant holds its vehicle and its student, and clearance is decided first" {
  with_drivers((ann, bob) => {
    clearances = bob.owner.get(bob.path("clearances?condition=day"))
    granted = ann.ask("rig town day")
    expect verdict(granted) == "granted" and granted.json_at("is_out") == "true"
    expect granted.json_at("returned") == "null" and not granted.contains("escort")

    expect outcome(bob.ask("rig town day")) == "409 vehicle_out"
    expect bob.student.client.get(bob.path("key-requests")).int_at("items.size") == 0
    expect bob.owner.get(bob.path("clearances?condition=day")).body == clearances.body
    expect clearances.json_at("cleared").contains(`{"vehicle":"rig","route":"town","level":"road"}`)

    refused = ann.with_student("cat").ask("rig town day")
    expect verdict(refused) == "not_passed: road manual long busy day"
    expect refused.json_at("is_out") == "false" and refused.json_at("returned") == "null"
    expect outcome(return_keys(ann.ida.client, refused.text_at("id"))) == "404 not_found"

    expect outcome(ann.ask("pup town day")) == "409 student_out"
    expect outcome(ann.ask("rig town day")) == "409 vehicle_out"
    expect verdict(ann.ask("pup town night")) == "not_passed: night"
    expect outcome(scenes.take_vehicle(ann.ida.client, "rig")) == "409 vehicle_out"
    expect outcome(ann.owner.delete("/vehicles/rig")) == "409 vehicle_out"
  })
}

test "a return frees a student's keys once, and a retry of the request takes nothing out again" {
  with_drivers((ann, bob) => {
    ida = ann.ida.client
    desk = ida.with_header("idempotency-key", "first")
    granted = desk.post(ann.path("key-requests"), scenes.keys_wanted("rig town day"))
    id = granted.text_at("id")
    expect ida.post("/handovers/{id}/return", `{}`).status() == 400
    expect ann.student.client.get(ann.path("key-requests")).json_at("items.0") == granted.body

    returned = return_keys(ida, id)
    expect returned.status() == 200 and returned.text_at("holder_name") == "ann"
    expect returned.text_at("holder") == ann.student.id and returned.json_at("purpose") == "null"
    for field in ["id", "at", "outing"] { expect returned.json_at(field) == granted.json_at(field) }

    listed = ann.student.client.get(ann.path("key-requests"))
    expect listed.json_at("items.0.is_out") == "false"
    expect listed.text_at("items.0.returned.by") == ann.ida.id

    expect desk.post(ann.path("key-requests"), scenes.keys_wanted("rig town day")).body
      == granted.body
    bobs = bob.ask("rig town day")
    expect verdict(bobs) == "granted"
    expect outcome(return_keys(ida, id)) == "409 already_returned"
    expect outcome(ann.ask("rig town day")) == "409 vehicle_out"

    log = ida.get("/vehicles/rig/handovers")
    expect log.int_at("items.size") == 2 and log.json_at("items.1") == returned.body
    expect log.text_at("items.0.id") == bobs.text_at("id")
      and log.json_at("items.0.returned") == "null"
  })
}

test "an escort is held on a public route, and neither held nor needed in a yard" {
  with_drivers((ann, bob) => {
    ida = ann.ida
    first = ann.ask("rig town day", ida.id)
    expect outcome(bob.ask("pup town day", ida.id)) == "409 escort_out"
    expect outcome(ann.ask("pup town day", ida.id)) == "409 student_out"
    expect verdict(bob.ask("pup cones day", ida.id)) == "granted"
    expect return_keys(ida.client, first.text_at("id")).text_at("escort") == ida.id
    expect verdict(ann.ask("mule town day", ida.id)) == "granted"
  })
}

test "a member of staff who has a vehicle can escort, and one who is escorting can take another" {
  with_drivers((ann, _) => {
    ida = ann.ida
    expect outcome(scenes.take_vehicle(ida.client, "rig")) == "201"
    expect outcome(ann.ask("rig town day")) == "409 vehicle_out"
    expect verdict(ann.ask("pup town day", ida.id)) == "granted"
    expect outcome(scenes.take_vehicle(ida.client, "mule")) == "201"
  })
}

test "a handover keeps its outing and its escort when its vehicle and its route are changed" {
  with_drivers((ann, bob) => {
    Cast { owner, ida, .. } = ann
    granted = ann.ask("rig town day", ida.id)
    expect owner.put("/vehicles/rig", `{"features":["automatic"]}`).status() == 200
    expect owner.put("/routes/town", `{"ground":"yard","features":[]}`).status() == 200
    expect owner.delete("/routes/town").status() == 204
    expect owner.put("/routes/lane", `{"ground":"public","features":[]}`).status() == 200

    expect outcome(bob.ask("pup lane day", ida.id)) == "409 escort_out"
    expect return_keys(owner, granted.text_at("id")).json_at("outing") == granted.json_at("outing")
  })
}

test "keys that come back undriven keep no clearance alive" {
  with_drivers((ann, _) => {
    (dan, eve) = (ann.with_student("dan"), ann.with_student("eve"))
    taken_at = Clock.now() - day * 90 + 5s
    for cast in [dan, eve] { cast.add_old_record("passed road rig town day", taken_at) }
    expect dan.keys("rig town day") == "granted"
    granted = eve.ask("rig town day")
    expect verdict(granted) == "granted"

    wait(10s)
    road = eve.path("clearances/rig/town?condition=day")
    next = eve.path("next-assessment?condition=day")
    expect eve.student.client.get(road).json_at("levels.1.is_cleared") == "true"
    expect eve.student.client.get(next).json_at("assessment") == "null"

    expect return_keys(eve.ida.client, granted.text_at("id"), was_driven: false).status() == 200
    expect eve.keys("rig town day") == "lapsed: road manual long busy day"
    expect eve.student.client.get(road).json_at("levels.1.is_cleared") == "false"
    expect eve.student.client.get(next).int_at("lifts.size") == 3
    expect dan.keys("rig town day") == "granted"
  })
}

test "a drive dates from its grant, so a late return brings back nothing that has lapsed" {
  with_drivers((ann, _) => {
    expect ann.owner.put("/policy", `{"max_gap_days":1}`).status() == 200
    id = ann.ask("rig town day").text_at("id")
    move_clock(day + 1m)
    expect return_keys(ann.ida.client, id).status() == 200
    expect ann.keys("rig town day") == "lapsed: road manual long busy day"
  })
}

test "keys that came back undriven aren't the closest drive in a gap" {
  (was_driven, lacking) = each((true, "manual long"), (false, "road manual long busy day"))
  with_drivers((ann, _) => {
    expect ann.owner.put("/policy", `{"max_gap_days":1}`).status() == 200
    move_clock(12h)
    expect return_keys(ann.ida.client, ann.ask("pup town day").text_at("id"), was_driven).status()
      == 200
    move_clock(13h)
    expect ann.keys("rig town day") == "lapsed: {lacking}"
  })
}
