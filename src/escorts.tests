import tasks
import server/scenarios { day, kill, start, wait }
import ./scenes {
  Cast, Person, change_escort, enroll, outcome, return_keys, set_active, verdict, with_drivers,
}

with scenarios

// Ann and Bob are cleared for everything by day, and Ivo is a second instructor.
fn with_ivo(scene: fn(Cast, Cast, Person)) {
  with_drivers((ann, bob) => scene(ann, bob, enroll(ann.owner, "ivo", "instructor")))
}

fn rig_log(cast: Cast) -> scenarios.Reply { cast.owner.get("/vehicles/rig/handovers") }

// All that a change of escort could alter.
fn records_of(cast: Cast) -> List<Text> {
  [rig_log(cast).body, cast.owner.get(cast.path("key-requests")).body]
}

test "a new escort gets a new handover at the moment of the return, and the old one is free" {
  with_ivo((ann, bob, ivo) => {
    ida = ann.ida
    first = ann.ask("rig town day", ida.id)
    changed = change_escort(ivo.client, first.text_at("id"), ivo.id)
    expect changed.status() == 201 and changed.text_at("id") != first.text_at("id")
    expect changed.text_at("holder") == ann.student.id and changed.text_at("escort") == ivo.id
    expect changed.text_at("outing.level") == "escorted" and changed.json_at("returned") == "null"
    expect changed.json_at("outing") == first.json_at("outing")

    board = ida.client.get("/keys")
    expect board.int_at("out.size") == 1 and board.text_at("out.0.id") == changed.text_at("id")

    log = rig_log(ann)
    expect log.int_at("items.size") == 2 and log.json_at("items.0") == changed.body
    expect log.text_at("items.1.id") == first.text_at("id")
      and log.text_at("items.1.escort") == ida.id
    expect log.text_at("items.1.returned.by") == ivo.id
    expect log.json_at("items.1.returned.was_driven") == "true"
    expect log.text_at("items.1.returned.at") == changed.text_at("at")

    expect outcome(bob.ask("pup town day", ivo.id)) == "409 escort_out"
    expect verdict(bob.ask("pup town day", ida.id)) == "granted"
  })
}

test "a student carries on alone at the road level, and has both requests even after a restart" {
  with_ivo((ann, _, ivo) => {
    changed = change_escort(ivo.client, ann.set_out("rig town day", ann.ida.id), none)
    expect changed.status() == 201 and changed.json_at("escort") == "null"
    expect changed.text_at("outing.level") == "road"
    expect changed.json_at("outing.features") == `["manual","long","busy","day"]`

    listed = ann.student.client.get(ann.path("key-requests"))
    expect listed.int_at("items.size") == 2
      and listed.text_at("items.0.id") == changed.text_at("id")
    expect listed.text_at("items.0.asked_by") == ivo.id
    for i in 0..2 {
      expect listed.json_at("items.{i}.is_granted") == "true"
      expect listed.json_at("items.{i}.is_out") == "{i == 0}"
    }

    kill()
    start([])
    expect ann.student.client.get(ann.path("key-requests")).body == listed.body
  })
}

test "an escort joins a student who was alone, and then only the new handover can be returned" {
  with_ivo((ann, _, ivo) => {
    id = ann.set_out("rig town day")
    expect outcome(change_escort(ivo.client, id, none)) == "409 same_escort"
    changed = change_escort(ivo.client, id, ann.ida.id, was_driven: false)
    expect changed.status() == 201 and changed.text_at("outing.level") == "escorted"
    expect rig_log(ann).json_at("items.1.returned.was_driven") == "false"

    for escort in [none, some(ivo.id), some(ann.student.id)] {
      expect outcome(change_escort(ivo.client, id, escort)) == "409 already_returned"
    }

    expect outcome(return_keys(ivo.client, id)) == "409 already_returned"
    expect outcome(return_keys(ivo.client, changed.text_at("id"))) == "200"
    expect ivo.client.get("/keys").json_at("free") == `["mule","pup","rig"]`
  })
}

test "in a yard the level stays yard, and the new escort isn't held" {
  with_ivo((ann, bob, ivo) => {
    changed = change_escort(ivo.client, bob.set_out("pup cones day", bob.ida.id), ivo.id)
    expect changed.status() == 201 and changed.text_at("outing.level") == "yard"
    expect verdict(ann.ask("rig town day", ivo.id)) == "granted"
    expect change_escort(ivo.client, changed.text_at("id"), none).text_at("outing.level") == "yard"
  })
}

test "a change that isn't made leaves the old handover open as it was" {
  with_ivo((ann, bob, ivo) => {
    id = ann.set_out("rig town day", ann.ida.id)
    before = records_of(ann)
    for body in [
      `{"was_driven":true}`,
      `{"escort":null}`,
      json.object().put("escort", ivo.id).finish(),
    ] {
      expect ivo.client.post("/handovers/{id}/change-escort", body).status() == 400
    }

    expect change_escort(ann.student.client, id, ivo.id).status() == 403
    for is_route_deleted in [false, true] {
      if is_route_deleted { expect ann.owner.delete("/routes/town").status() == 204 }
      expect outcome(change_escort(ivo.client, id, ann.ida.id)) == "409 same_escort"
      for escort in [bob.student.id, ann.student.id, "", "x".repeat(60_000)] {
        expect outcome(change_escort(ivo.client, id, escort)) == "400 bad_escort"
      }
    }

    expect outcome(change_escort(ivo.client, id, ivo.id)) == "404 unknown_route"
    expect records_of(ann) == before and rig_log(ann).int_at("items.size") == 1
  })
}

test "a member of staff's handover has no escort to change" {
  with_ivo((ann, _, ivo) => {
    id = scenes.take_vehicle(ann.ida.client, "mule", "brakes").text_at("id")
    for escort in [some(ivo.id), none, some(ann.student.id)] {
      expect outcome(change_escort(ivo.client, id, escort)) == "409 no_student"
    }

    expect outcome(return_keys(ivo.client, id)) == "200"
    expect outcome(change_escort(ivo.client, id, ivo.id)) == "409 already_returned"
    for unknown in ["zz", ann.ask("rig town night").text_at("id")] {
      expect outcome(change_escort(ivo.client, unknown, ivo.id)) == "404 not_found"
    }
  })
}

test "replacing an escort who was shut out ends the recall, and a retry changes nothing again" {
  with_ivo((ann, _, ivo) => {
    id = ann.set_out("rig town day", ann.ida.id)
    expect set_active(ann.owner, ann.ida.id, false) == 204
    expect ivo.client.get("/keys").json_at("out.0.should_recall") == "true"
    expect outcome(change_escort(ivo.client, id, ann.ida.id)) == "409 same_escort"

    desk = ivo.client.with_header("idempotency-key", "shift")
    changed = change_escort(desk, id, ivo.id)
    expect changed.status() == 201
    expect ivo.client.get("/keys").json_at("out.0.should_recall") == "false"

    repeated = change_escort(desk, id, ivo.id)
    expect repeated.status() == 201 and repeated.body == changed.body
    expect outcome(change_escort(ivo.client, changed.text_at("id"), ann.ida.id)) == "400 bad_escort"
    expect rig_log(ann).int_at("items.size") == 2
  })
}

// Has Ida ask for a change that's refused, and returns the reasons.
fn reasons_against(cast: Cast, id: Str, escort: Text?, was_driven: Bool = true) -> Text {
  before = records_of(cast)
  refused = change_escort(cast.ida.client, id, escort, was_driven)
  expect outcome(refused) == "409 not_cleared" and records_of(cast) == before
  scenes.in_words(refused.json_at("reasons"))
}

test "a student who needs an escort can swap them, but can't carry on alone" {
  with_ivo((ann, _, ivo) => {
    cat = ann.with_student("cat")
    cat.assess("passed escorted rig town day")
    id = cat.set_out("rig town day", cat.ida.id)
    expect reasons_against(cat, id, none, was_driven: each(true, false)) == "not_passed: road"

    kill()
    start([])
    expect outcome(change_escort(ivo.client, id, ivo.id)) == "201"
  })
}

test "a check that was failed since setting out stops the changes that it suspends" {
  with_ivo((ann, _, ivo) => {
    id = ann.set_out("rig town day", ann.ida.id)
    ann.assess("failed road pup town day")
    expect reasons_against(ann, id, none) == "suspended: road automatic short busy day"

    next = change_escort(ivo.client, id, ivo.id).text_at("id")
    ann.assess("failed yard pup cones day")
    expect reasons_against(ann, next, ann.ida.id) == "suspended: yard automatic short day"
  })
}

test "keys that weren't driven don't keep a student cleared for the next handover" {
  with_ivo((ann, _, ivo) => {
    dan = ann.with_student("dan")
    dan.add_old_record("passed escorted rig town day", Clock.now() - day * 90 + 5s)
    id = dan.set_out("rig town day", dan.ida.id)
    wait(10s)
    expect reasons_against(dan, id, ivo.id, was_driven: false)
      == "lapsed: escorted manual long busy day"
    expect outcome(change_escort(ivo.client, id, ivo.id, was_driven: true)) == "201"
  })
}

test "an escort who is out can't take over, and a student who has left gets no new handover" {
  with_ivo((ann, bob, ivo) => {
    id = ann.set_out("rig town day", ann.ida.id)
    bobs = bob.set_out("pup town day", ivo.id)
    before = records_of(ann)
    desk = ivo.client.with_header("idempotency-key", "shift")
    expect outcome(change_escort(desk, id, ivo.id)) == "409 escort_out"

    expect set_active(ann.owner, ann.student.id, false) == 204
    expect outcome(change_escort(ivo.client, id, bob.student.id)) == "400 bad_escort"
    expect outcome(change_escort(ivo.client, id, none)) == "409 inactive_student"
    expect records_of(ann) == before

    expect set_active(ann.owner, ann.student.id, true) == 204
    expect outcome(change_escort(ivo.client, bobs, none)) == "201"
    expect outcome(change_escort(desk, id, ivo.id)) == "201"
  })
}

test "the vehicle and the route count as they're described now, in the same conditions" {
  with_ivo((ann, bob, ivo) => {
    owner = ann.owner
    ann.assess("passed road mule town night")
    id = ann.set_out("pup cones night", ann.ida.id)
    expect owner.put("/vehicles/pup", `{"features":["long"]}`).status() == 200
    expect owner.put("/routes/cones", `{"ground":"public","features":["quiet"]}`).status() == 200
    expect reasons_against(ann, id, ivo.id) == "not_passed: night"

    expect owner.put("/vehicles/pup", `{"features":["manual"]}`).status() == 200
    changed = change_escort(ivo.client, id, ivo.id)
    expect changed.json_at("outing")
      == `{"vehicle":"pup","route":"cones","level":"escorted","features":["manual","quiet","night"]}`
    expect outcome(bob.ask("rig town day", ivo.id)) == "409 escort_out"

    // These features are new to the records, and have to outlast the route that has them.
    expect owner.put("/routes/cones", `{"ground":"yard","features":[]}`).status() == 200
    expect owner.delete("/routes/town").status() == 204
    without_quiet = scenes.two_step_respect(:route, "empty", "busy")
    expect outcome(owner.put("/respects/traffic", without_quiet)) == "409 feature_in_use"

    next = change_escort(ivo.client, changed.text_at("id"), none)
    expect next.json_at("outing")
      == `{"vehicle":"pup","route":"cones","level":"yard","features":["manual","night"]}`
  })
}

test "a change can't leave out a respect of conditions that was added since setting out" {
  with_ivo((ann, _, ivo) => {
    id = ann.set_out("rig town day", ann.ida.id)
    before = records_of(ann)
    grip = scenes.two_step_respect(:conditions, "dry", "icy")
    expect ann.owner.put("/respects/grip", scenes.intending(grip)).status() == 200
    expect outcome(change_escort(ivo.client, id, ivo.id)) == "400 missing_condition"
    expect records_of(ann) == before
  })
}

type Rival = asks_for_truck | takes_truck | deletes_truck | asks_for_escort | returns | changes

test "whatever arrives at the same moment, the truck is never free and nothing goes out twice" {
  set_time_limit(2m)
  rival = each(Rival.all)
  with_ivo((ann, bob, ivo) => {
    Cast { owner, ida, .. } = ann
    id = ann.set_out("rig town day", ida.id)
    replies = simulate(only: [], () => tasks.map_index(2, desk => match (desk, rival) {
      (0, _) => change_escort(ivo.client, id, ivo.id)
      (_, :asks_for_truck) => bob.ask("rig town day")
      (_, :takes_truck) => scenes.take_vehicle(ida.client, "rig")
      (_, :deletes_truck) => owner.delete("/vehicles/rig")
      (_, :asks_for_escort) => bob.ask("pup town day", ivo.id)
      (_, :returns) => return_keys(ida.client, id)
      (_, :changes) => change_escort(ida.client, id, none)
    }))

    is_changed = replies[0].status() == 201
    expect replies.map(outcome) == match (rival, is_changed) {
      (:asks_for_truck | :takes_truck | :deletes_truck, _) => ["201", "409 vehicle_out"]
      (:asks_for_escort, true) => ["201", "409 escort_out"]
      (:asks_for_escort, false) => ["409 escort_out", "201"]
      (:returns | :changes, true) => ["201", "409 already_returned"]
      (:returns, false) => ["409 already_returned", "200"]
      (:changes, false) => ["409 already_returned", "201"]
    }

    expect rig_log(ann).int_at("items.size") == if is_changed or rival is :changes { 2 } else { 1 }
    expect owner.get("/keys").json_at("free").contains("rig")
      == (rival is :returns and not is_changed)
  })
}

test "whatever fails, a change is saved whole or not at all, and a retry saves it once" {
  set_time_limit(5m)
  with_ivo((ann, bob, ivo) => {
    id = ann.set_out("rig town day", ann.ida.id)
    before = records_of(ann)
    desk = ivo.client.with_header("idempotency-key", "shift")
    replies = simulate(() => tasks.map_index(2, turn => {
      if turn == 0 { change_escort(desk, id, ivo.id) } else { bob.ask("rig town day") }
    }))

    saved = records_of(ann)
    expect replies[1].end is not :status(201)
    expect outcome(bob.ask("rig town day")) == "409 vehicle_out"

    retried = change_escort(desk, id, ivo.id)
    log = rig_log(ann)
    expect retried.status() == 201 and log.json_at("items.0") == retried.body
    expect log.int_at("items.size") == 2
      and log.text_at("items.1.returned.at") == retried.text_at("at")
    expect saved == before or saved == records_of(ann)
    if replies[0].end is :status(201) { expect replies[0].body == retried.body and saved != before }
  })
}

test "a refused change has just a code, a message and the reasons" {
  with_drivers((ann, _) => {
    cat = ann.with_student("cat")
    pass = cat.assess("passed escorted rig town day")
    refused = change_escort(cat.ida.client, cat.set_out("rig town day", cat.ida.id), none)
    expect refused.status() == 409
    expect refused.body
      == `{"error":"not_cleared",`
        + `"message":"the student isn't cleared for the new handover",`
        + `"reasons":[{"kind":"not_passed","features":["road"],"assessment":"`
        + pass
        + `"}]}`
  })
}
