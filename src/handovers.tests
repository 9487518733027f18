import tasks
import server/scenarios { move_clock }
import ./scenes { Cast, enroll, outcome, with_drivers, with_school }

with scenarios

test "staff take a vehicle, and nobody can take or delete it until it's returned" {
  with_school((Cast { owner, ida, .. }) => {
    taken = scenes.take_vehicle(ida.client, "rig")
    id = taken.text_at("id")
    expect taken.status() == 201
    expect taken.body == json.encode(HandoverView {
      id,
      vehicle: "rig",
      holder: ida.id,
      holder_name: "ida",
      at: json.decode<Moment>(taken.json_at("at")),
      outing: none,
      escort: none,
      purpose: "brakes",
      returned: none,
    })

    for field in ["outing", "escort", "returned"] { expect taken.json_at(field) == "null" }

    expect outcome(scenes.take_vehicle(ida.client, "rig")) == "409 vehicle_out"
    expect outcome(scenes.take_vehicle(owner, "rig")) == "409 vehicle_out"
    expect outcome(owner.delete("/vehicles/rig")) == "409 vehicle_out"
    expect outcome(scenes.take_vehicle(ida.client, "pup")) == "201"

    returned = scenes.return_keys(owner, id, was_driven: false)
    expect returned.status() == 200 and returned.text_at("holder") == ida.id
    expect returned.text_at("returned.by") == owner.get("/me").text_at("id")
    expect returned.json_at("returned.was_driven") == "false"

    expect outcome(owner.delete("/vehicles/rig")) == "204"
    expect ida.client.get("/vehicles/rig/handovers").json_at("items") == "[{returned.body}]"
    expect outcome(scenes.take_vehicle(ida.client, "rig")) == "404 unknown_vehicle"
  })
}

test "a purpose has 1 to 2,000 bytes" {
  (size, status) = each((0, 400), (1, 201), (2_000, 201), (2_001, 400))
  with_school(cast => {
    expect cast.ida.client.post("/vehicles/rig/handovers", `{}`).status() == 400
    expect scenes.take_vehicle(cast.ida.client, "rig", "x".repeat(size)).status() == status
  })
}

test "a return has to say whether the keys were used, and can't be altered" {
  with_school((Cast { ida, .. }) => {
    id = scenes.take_vehicle(ida.client, "rig").text_at("id")
    for body in [`{}`, `{"was_driven":null}`, `{"was_driven":"no"}`] {
      expect ida.client.post("/handovers/{id}/return", body).status() == 400
    }

    for unknown in [ida.id, "x".repeat(4_000)] {
      expect outcome(scenes.return_keys(ida.client, unknown)) == "404 not_found"
    }

    first = scenes.return_keys(ida.client, id)
    expect outcome(scenes.take_vehicle(ida.client, "rig")) == "201"
    expect outcome(scenes.return_keys(ida.client, id, was_driven: false)) == "409 already_returned"
    expect outcome(scenes.take_vehicle(ida.client, "rig")) == "409 vehicle_out"
    expect ida.client.get("/vehicles/rig/handovers").json_at("items.1") == first.body
  })
}

test "a retry gets its first answer, and takes nothing out again" {
  with_school((Cast { ida, .. }) => {
    taker = ida.client.with_header("idempotency-key", "take")
    returner = ida.client.with_header("idempotency-key", "return")
    taken = scenes.take_vehicle(taker, "rig")
    returned = scenes.return_keys(returner, taken.text_at("id"))
    expect scenes.take_vehicle(taker, "rig").body == taken.body
    expect scenes.return_keys(returner, taken.text_at("id")).body == returned.body
    expect outcome(scenes.take_vehicle(ida.client, "rig")) == "201"
  })
}

test "the log has just that vehicle's handovers, newest first whatever the clock does" {
  with_school(cast => {
    _ = cast.owner.put("/vehicles/rig-2", `{"features":[]}`)
    _ = scenes.take_vehicle(cast.owner, "rig-2")
    staff = [cast.ida.client, enroll(cast.owner, "eve", "instructor").client]
    ids = List.filled_by(3, turn => {
      move_clock(-1h)
      id = scenes.take_vehicle(staff[turn % 2], "rig").text_at("id")
      expect scenes.return_keys(cast.owner, id).status() == 200
      id
    })

    first = cast.owner.get("/vehicles/rig/handovers?limit=2")
    last = cast.owner.get("/vehicles/rig/handovers?limit=2&from={first.text_at("next")}")
    expect [last.text_at("items.0.id"), first.text_at("items.1.id"), first.text_at("items.0.id")]
      == ids
    expect last.int_at("items.size") == 1 and last.json_at("next") == "null"

    for name in ["pup", "tram"] {
      expect cast.owner.get("/vehicles/{name}/handovers").body == `{"items":[],"next":null}`
    }
  })
}

test "when ten students ask for one truck at once, one gets it" {
  set_time_limit(2m)
  with_drivers((ann, bob) => {
    casts = [ann, bob] + List.filled_by(8, number => ann.with_driver("student-{number}"))
    answers =
      simulate(only: [], () => tasks.map(casts, cast => scenes.verdict(cast.ask("rig town day"))))
    expect answers.sorted() == ["granted"] + List<Text>.filled(9, "vehicle_out")
    expect ann.owner.get("/vehicles/rig/handovers").int_at("items.size") == 1
  })
}

type Race = for_student | for_escort | take_and_ask | take_and_delete | two_returns

test "of two requests at once that can't both succeed, just one does" {
  set_time_limit(2m)
  race = each(Race.all)
  with_drivers((ann, bob) => {
    Cast { owner, ida, .. } = ann
    id = scenes.take_vehicle(owner, "mule").text_at("id")
    replies = simulate(only: [], () => tasks.map_index(2, desk => match (race, desk) {
      (:for_student, _) => ann.ask(["rig town day", "pup town day"][desk])
      (:for_escort, 0) | (:take_and_ask, 0) => ann.ask("rig town day", ida.id)
      (:for_escort, _) => bob.ask("pup town day", ida.id)
      (:take_and_delete, 0) => owner.delete("/vehicles/rig")
      (:take_and_ask, _) | (:take_and_delete, _) => scenes.take_vehicle(ida.client, "rig")
      (:two_returns, _) => scenes.return_keys(ida.client, id, was_driven: desk == 0)
    }))

    outcomes = replies.map(outcome).sorted()
    expect outcomes == match race {
      :for_student => ["201", "409 student_out"]
      :for_escort => ["201", "409 escort_out"]
      :take_and_delete if replies[0].status() == 204 => ["204", "404 unknown_vehicle"]
      :take_and_ask | :take_and_delete => ["201", "409 vehicle_out"]
      :two_returns => ["200", "409 already_returned"]
    }
  })
}

// Ann and Bob each want the rig, while the mule's keys come back.
fn at_desk(desk: Int, casts: [Cast], mule_id: Str) -> scenarios.Reply {
  ida = casts[0].ida.client.with_header("idempotency-key", "desk-{desk}")
  cast = casts.get(desk) else return scenes.return_keys(ida, mule_id)
  ida.post(cast.path("key-requests"), scenes.keys_wanted("rig town day"))
}

test "whatever fails, a truck goes out once, and an acknowledged handover or return is kept" {
  set_time_limit(5m)
  with_drivers((ann, bob) => {
    (casts, owner) = ([ann, bob], ann.owner)
    mule_id = scenes.take_vehicle(owner, "mule").text_at("id")
    replies = simulate(() => tasks.map_index(3, desk => at_desk(desk, casts, mule_id)))

    saved = ["rig", "mule"].map(name => owner.get("/vehicles/{name}/handovers"))
    for reply in replies {
      if reply.end is :status(201) { expect saved[0].text_at("items.0.id") == reply.text_at("id") }
      if reply.end is :status(200) { expect saved[1].json_at("items.0") == reply.body }
    }

    retries = List.filled_by(3, desk => at_desk(desk, casts, mule_id))
    expect retries.map(outcome).sorted() == ["200", "201", "409 vehicle_out"]
    expect owner.get("/vehicles/rig/handovers").int_at("items.size") == 1
    expect owner.get("/keys").json_at("free") == `["mule","pup"]`
    expect casts.sum(cast => owner.get(cast.path("key-requests")).int_at("items.size")) == 1
  })
}

test "a new vehicle carries on the log of an old one with its name, in pages of 1 to 200" {
  with_drivers((ann, bob) => {
    owner = ann.owner
    anns = ann.set_out("rig town day")
    expect scenes.return_keys(ann.ida.client, anns).status() == 200
    expect owner.delete("/vehicles/rig").status() == 204
    expect owner.put("/vehicles/rig", `{"features":["automatic","short"]}`).status() == 200
    bobs = bob.set_out("rig town day")

    log = owner.get("/vehicles/rig/handovers")
    expect List.filled_by(log.int_at("items.size"), i => log.text_at("items.{i}.id"))
      == [bobs, anns]
    for (limit, status) in [(200, 200), (0, 400), (201, 400)] {
      expect owner.get("/vehicles/rig/handovers?limit={limit}").status() == status
    }
  })
}
