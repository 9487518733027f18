import server/scenarios { kill, start }
import ./scenes { Cast, Person, change_escort, enroll, outcome, return_keys, verdict, with_drivers }

with scenarios

// Ann and Bob are cleared for everything by day, and Ivo is a second instructor.
fn with_ivo(scene: fn(Cast, Cast, Person)) {
  with_drivers((ann, bob) => scene(ann, bob, enroll(ann.owner, "ivo", "instructor")))
}

fn rig_log(cast: Cast) -> scenarios.Reply { cast.owner.get("/vehicles/rig/handovers") }

// All that a change of escort could alter.
fn records_of(cast: Cast) -> List<Text> {
  [rig_log(cast).body, cast.owner.get(cast.path("key-requests")).body]
}

test "a new escort gets a new handover at the moment of the return, and the old one is free" {
  with_ivo((ann, bob, ivo) => {
    ida = ann.ida
    first = ann.ask("rig town day", ida.id)
    changed = change_escort(ivo.client, first.text_at("id"), ivo.id)
    expect changed.status() == 201 and changed.text_at("id") != first.text_at("id")
    expect changed.text_at("holder") == ann.ann.id and changed.text_at("escort") == ivo.id
    expect changed.text_at("outing.level") == "escorted" and changed.json_at("returned") == "null"
    expect changed.json_at("outing") == first.json_at("outing")

    board = ida.client.get("/keys")
    expect board.int_at("out.size") == 1 and board.text_at("out.0.id") == changed.text_at("id")

    log = rig_log(ann)
    expect log.int_at("items.size") == 2 and log.json_at("items.0") == changed.body
    expect log.text_at("items.1.id") == first.text_at("id")
      and log.text_at("items.1.escort") == ida.id
    expect log.text_at("items.1.returned.by") == ivo.id
    expect log.json_at("items.1.returned.was_driven") == "true"
    expect log.text_at("items.1.returned.at") == changed.text_at("at")

    expect outcome(bob.ask("pup town day", ivo.id)) == "409 escort_out"
    expect verdict(bob.ask("pup town day", ida.id)) == "granted"
  })
}

test "a student carries on alone at the road level, and has both requests even after a restart" {
  with_ivo((ann, _, ivo) => {
    changed = change_escort(ivo.client, ann.set_out("rig town day", ann.ida.id), none)
    expect changed.status() == 201 and changed.json_at("escort") == "null"
    expect changed.text_at("outing.level") == "road"
    expect changed.json_at("outing.features") == `["manual","long","busy","day"]`

    listed = ann.ann.client.get(ann.path("key-requests"))
    expect listed.int_at("items.size") == 2
      and listed.text_at("items.0.id") == changed.text_at("id")
    expect listed.text_at("items.0.asked_by") == ivo.id
    for i in 0..2 {
      expect listed.json_at("items.{i}.is_granted") == "true"
      expect listed.json_at("items.{i}.is_out") == "{i == 0}"
    }

    kill()
    start([])
    expect ann.ann.client.get(ann.path("key-requests")).body == listed.body
  })
}

test "an escort joins a student who was alone, and then only the new handover can be returned" {
  with_ivo((ann, _, ivo) => {
    id = ann.set_out("rig town day")
    expect outcome(change_escort(ivo.client, id, none)) == "409 same_escort"
    changed = change_escort(ivo.client, id, ann.ida.id, was_driven: false)
    expect changed.status() == 201 and changed.text_at("outing.level") == "escorted"
    expect rig_log(ann).json_at("items.1.returned.was_driven") == "false"

    for escort in [none, some(ivo.id), some(ann.ann.id)] {
      expect outcome(change_escort(ivo.client, id, escort)) == "409 already_returned"
    }

    expect outcome(return_keys(ivo.client, id)) == "409 already_returned"
    expect outcome(return_keys(ivo.client, changed.text_at("id"))) == "200"
    expect ivo.client.get("/keys").json_at("free") == `["mule","pup","rig"]`
  })
}

test "in a yard the level stays yard, and the new escort isn't held" {
  with_ivo((ann, bob, ivo) => {
    changed = change_escort(ivo.client, bob.set_out("pup cones day", bob.ida.id), ivo.id)
    expect changed.status() == 201 and changed.text_at("outing.level") == "yard"
    expect verdict(ann.ask("rig town day", ivo.id)) == "granted"
    expect change_escort(ivo.client, changed.text_at("id"), none).text_at("outing.level") == "yard"
  })
}

test "a change that isn't made leaves the old handover open as it was" {
  with_ivo((ann, bob, ivo) => {
    id = ann.set_out("rig town day", ann.ida.id)
    before = records_of(ann)
    for body in [
      `{"was_driven":true}`,
      `{"escort":null}`,
      json.object().put("escort", ivo.id).finish(),
    ] {
      expect ivo.client.post("/handovers/{id}/change-escort", body).status() == 400
    }

    expect change_escort(ann.ann.client, id, ivo.id).status() == 403
    for is_route_deleted in [false, true] {
      if is_route_deleted { expect ann.owner.delete("/routes/town").status() == 204 }
      expect outcome(change_escort(ivo.client, id, ann.ida.id)) == "409 same_escort"
      for escort in [bob.ann.id, ann.ann.id, "", "x".repeat(60_000)] {
        expect outcome(change_escort(ivo.client, id, escort)) == "400 bad_escort"
      }
    }

    expect outcome(change_escort(ivo.client, id, ivo.id)) == "404 unknown_route"
    expect records_of(ann) == before and rig_log(ann).int_at("items.size") == 1
  })
}

test "a member of staff's handover has no escort to change" {
  with_ivo((ann, _, ivo) => {
    id = scenes.take_vehicle(ann.ida.client, "mule", "brakes").text_at("id")
    for escort in [some(ivo.id), none, some(ann.ann.id)] {
      expect outcome(change_escort(ivo.client, id, escort)) == "409 no_student"
    }

    expect outcome(return_keys(ivo.client, id)) == "200"
    expect outcome(change_escort(ivo.client, id, ivo.id)) == "409 already_returned"
    for unknown in ["zz", ann.ask("rig town night").text_at("id")] {
      expect outcome(change_escort(ivo.client, unknown, ivo.id)) == "404 not_found"
    }
  })
}

test "replacing an escort who was shut out ends the recall, and a retry changes nothing again" {
  with_ivo((ann, _, ivo) => {
    id = ann.set_out("rig town day", ann.ida.id)
    ann.set_active(ann.ida.id, false)
    expect ivo.client.get("/keys").json_at("out.0.should_recall") == "true"
    expect outcome(change_escort(ivo.client, id, ann.ida.id)) == "409 same_escort"

    desk = ivo.client.with_header("idempotency-key", "shift")
    changed = change_escort(desk, id, ivo.id)
    expect changed.status() == 201
    expect ivo.client.get("/keys").json_at("out.0.should_recall") == "false"

    repeated = change_escort(desk, id, ivo.id)
    expect repeated.status() == 201 and repeated.body == changed.body
    expect outcome(change_escort(ivo.client, changed.text_at("id"), ann.ida.id)) == "400 bad_escort"
    expect rig_log(ann).int_at("items.size") == 2
  })
}
