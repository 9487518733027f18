import server/scenarios { move_clock }
import ./scenes { Cast, enroll, outcome, with_school }

with scenarios

test "staff take a vehicle, and nobody can take or delete it until it's returned" {
  with_school((Cast { owner, ida, .. }) => {
    taken = scenes.take_vehicle(ida.client, "rig")
    id = taken.text_at("id")
    expect taken.status() == 201
    expect taken.body == json.encode(HandoverView {
      id,
      vehicle: "rig",
      holder: ida.id,
      holder_name: "ida",
      at: json.decode<Moment>(taken.json_at("at")),
      outing: none,
      escort: none,
      purpose: "brakes",
      returned: none,
    })

    for field in ["outing", "escort", "returned"] { expect taken.json_at(field) == "null" }

    expect outcome(scenes.take_vehicle(ida.client, "rig")) == "409 vehicle_out"
    expect outcome(scenes.take_vehicle(owner, "rig")) == "409 vehicle_out"
    expect outcome(owner.delete("/vehicles/rig")) == "409 vehicle_out"
    expect outcome(scenes.take_vehicle(ida.client, "pup")) == "201"

    returned = scenes.return_keys(owner, id, was_driven: false)
    expect returned.status() == 200 and returned.text_at("holder") == ida.id
    expect returned.text_at("returned.by") == owner.get("/me").text_at("id")
    expect returned.json_at("returned.was_driven") == "false"

    expect outcome(owner.delete("/vehicles/rig")) == "204"
    expect ida.client.get("/vehicles/rig/handovers").json_at("items") == "[{returned.body}]"
    expect outcome(scenes.take_vehicle(ida.client, "rig")) == "404 unknown_vehicle"
  })
}

test "a purpose has 1 to 2,000 bytes" {
  (size, status) = each((0, 400), (1, 201), (2_000, 201), (2_001, 400))
  with_school(cast => {
    expect cast.ida.client.post("/vehicles/rig/handovers", `{}`).status() == 400
    expect scenes.take_vehicle(cast.ida.client, "rig", "x".repeat(size)).status() == status
  })
}

test "a return has to say whether the keys were used, and can't be altered" {
  with_school((Cast { ida, .. }) => {
    id = scenes.take_vehicle(ida.client, "rig").text_at("id")
    for body in [`{}`, `{"was_driven":null}`, `{"was_driven":"no"}`] {
      expect ida.client.post("/handovers/{id}/return", body).status() == 400
    }

    for unknown in [ida.id, "x".repeat(4_000)] {
      expect outcome(scenes.return_keys(ida.client, unknown)) == "404 not_found"
    }

    first = scenes.return_keys(ida.client, id)
    expect outcome(scenes.take_vehicle(ida.client, "rig")) == "201"
    expect outcome(scenes.return_keys(ida.client, id, was_driven: false)) == "409 already_returned"
    expect outcome(scenes.take_vehicle(ida.client, "rig")) == "409 vehicle_out"
    expect ida.client.get("/vehicles/rig/handovers").json_at("items.1") == first.body
  })
}

test "a retry gets its first answer, and takes nothing out again" {
  with_school((Cast { ida, .. }) => {
    taker = ida.client.with_header("idempotency-key", "take")
    returner = ida.client.with_header("idempotency-key", "return")
    taken = scenes.take_vehicle(taker, "rig")
    returned = scenes.return_keys(returner, taken.text_at("id"))
    expect scenes.take_vehicle(taker, "rig").body == taken.body
    expect scenes.return_keys(returner, taken.text_at("id")).body == returned.body
    expect outcome(scenes.take_vehicle(ida.client, "rig")) == "201"
  })
}

test "the log has just that vehicle's handovers, newest first whatever the clock does" {
  with_school(cast => {
    _ = cast.owner.put("/vehicles/rig-2", `{"features":[]}`)
    _ = scenes.take_vehicle(cast.owner, "rig-2")
    staff = [cast.ida.client, enroll(cast.owner, "eve", "instructor").client]
    ids = List.filled_by(3, turn => {
      move_clock(-1h)
      id = scenes.take_vehicle(staff[turn % 2], "rig").text_at("id")
      expect scenes.return_keys(cast.owner, id).status() == 200
      id
    })

    first = cast.owner.get("/vehicles/rig/handovers?limit=2")
    last = cast.owner.get("/vehicles/rig/handovers?limit=2&from={first.text_at("next")}")
    expect [last.text_at("items.0.id"), first.text_at("items.1.id"), first.text_at("items.0.id")]
      == ids
    expect last.int_at("items.size") == 1 and last.json_at("next") == "null"

    for name in ["pup", "tram"] {
      expect cast.owner.get("/vehicles/{name}/handovers").body == `{"items":[],"next":null}`
    }
  })
}
