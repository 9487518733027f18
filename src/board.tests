import server/scenarios { day, kill, move_clock, start }
import ./scenes {
  Cast, enroll, in_words, outcome, return_keys, set_active, take_vehicle, verdict, with_drivers,
}

with scenarios

// A line for each open handover, as in "rig ann recall suspended: yard day".
fn out(cast: Cast) -> List<Text> {
  board = cast.ida.client.get("/keys")
  List.filled_by(board.int_at("out.size"), i => {
    (vehicle, holder) = (board.text_at("out.{i}.vehicle"), board.text_at("out.{i}.holder_name"))
    advice = if board.json_at("out.{i}.should_recall") == "true" { "recall" } else { "fine" }
    "{vehicle} {holder} {advice} {in_words(board.json_at("out.{i}.reasons"))}".trim()
  })
}

test "the board shows what's free and who has the rest, in order, even after a restart" {
  with_drivers((ann, bob) => {
    ida = ann.ida.client
    expect ida.get("/keys").body == `{"free":["mule","pup","rig"],"out":[]}`

    _ = ann.ask("rig town day")
    handover = ida.get("/vehicles/rig/handovers").json_at("items.0")
    entry = handover[..handover.size - 1] + `,"reasons":[],"should_recall":false}`
    board = `{"free":["mule","pup"],"out":[` + entry + "]}"
    expect ida.get("/keys").body == board and out(ann) == ["rig ann fine"]

    kill()
    start([])
    expect ida.get("/keys").body == board

    _ = take_vehicle(ida, "mule")
    _ = bob.ask("pup cones day")
    expect out(ann) == ["mule ida fine", "pup bob fine", "rig ann fine"]
    expect ida.get("/keys").json_at("free") == "[]"
  })
}

test "a failure or being shut out calls a student back, and only a return frees the truck" {
  with_drivers((ann, bob) => {
    id = ann.ask("rig town day").text_at("id")
    failure = ann.assess("failed yard pup cones day")
    expect out(ann) == ["rig ann recall suspended: yard automatic short day"]

    ann.void(failure)
    expect out(ann) == ["rig ann fine"]

    expect set_active(ann.owner, ann.student.id, false) == 204
    expect out(ann) == ["rig ann recall"]
    expect outcome(bob.ask("rig town day")) == "409 vehicle_out"
    expect outcome(return_keys(ann.ida.client, id)) == "200"
    expect out(ann).is_empty() and verdict(bob.ask("rig town day")) == "granted"
  })
}

test "an inactive escort or member of staff calls their keys back, even from a yard" {
  with_drivers((ann, bob) => {
    eve = enroll(ann.owner, "eve", "instructor")
    _ = take_vehicle(eve.client, "mule")
    _ = bob.ask("pup cones day", eve.id)
    _ = ann.ask("rig town day", eve.id)
    expect set_active(ann.owner, eve.id, false) == 204
    expect out(ann) == ["mule eve recall", "pup bob recall", "rig ann recall"]
    expect set_active(ann.owner, eve.id, true) == 204
    expect out(ann) == ["mule eve fine", "pup bob fine", "rig ann fine"]
  })
}

test "once its route is deleted, only what was granted is judged" {
  with_drivers((ann, _) => {
    (owner, cat) = (ann.owner, ann.with_student("cat"))
    pass = cat.assess("passed road pup town day")
    _ = cat.ask("pup town day")
    expect owner.put("/vehicles/pup", `{"features":["manual","long"]}`).status() == 200
    expect owner.delete("/routes/town").status() == 204
    grip = scenes.two_step_respect(:conditions, "dry", "icy")
    expect owner.put("/respects/grip", scenes.intending(grip)).status() == 200
    expect out(ann) == ["pup cat fine"]

    cat.void(pass)
    expect out(ann) == ["pup cat recall not_passed: road automatic short busy day"]
  })
}

test "a student is called back while their truck is described as harder than they have passed" {
  with_drivers((_, bob) => {
    (owner, cat) = (bob.owner, bob.with_student("cat"))
    (manual, automatic) = (`{"features":["manual","short"]}`, `{"features":["automatic","short"]}`)
    cat.assess("passed road pup town day")
    id = cat.set_out("pup town day")
    expect owner.put("/vehicles/pup", manual).status() == 200
    expect out(cat) == ["pup cat recall not_passed: manual"]
    expect owner.get("/keys").text_at("out.0.outing.features.0") == "automatic"
    expect owner.put("/vehicles/pup", automatic).status() == 200
    expect out(cat) == ["pup cat fine"]

    expect return_keys(owner, id).status() == 200
    _ = bob.set_out("pup town day")
    for body in [manual, automatic] {
      expect owner.put("/vehicles/pup", body).status() == 200
      expect out(bob) == ["pup bob fine"]
    }
  })
}

test "a student who has only passed in a yard is called back if it turns out to be public" {
  has_escort = each(true, false)
  with_drivers((ann, bob) => {
    (owner, cat) = (ann.owner, ann.with_student("cat"))
    cat.assess("passed yard pup cones day")
    _ = cat.set_out("pup cones day", if has_escort { some(ann.ida.id) } else { none })
    expect owner.put("/routes/cones", `{"ground":"public","features":[]}`).status() == 200
    expect out(cat) == ["pup cat recall not_passed: {if has_escort { "escorted" } else { "road" }}"]

    // The handover still doesn't hold an escort.
    expect bob.keys("rig town day", ann.ida.id) == "granted"
    expect owner.delete("/routes/cones").status() == 204
    expect out(cat) == ["pup cat fine"]
  })
}

test "the reasons against what was granted come first, and the conditions are those of the grant" {
  with_drivers((ann, _) => {
    (owner, cat) = (ann.owner, ann.with_student("cat"))
    cat.assess("passed road pup town night")
    cat.assess("passed road mule town day")
    _ = cat.set_out("pup town night")
    grip = scenes.two_step_respect(:conditions, "dry", "icy")
    expect owner.put("/respects/grip", scenes.intending(grip)).status() == 200
    expect out(cat) == ["pup cat fine"]

    expect owner.put("/vehicles/pup", `{"features":["manual","short"]}`).status() == 200
    expect out(cat) == ["pup cat recall not_passed: manual"]

    expect owner.put("/policy", `{"max_gap_days":1}`).status() == 200
    move_clock(day + 1m)
    expect out(cat) == ["pup cat recall lapsed: road automatic short busy night"]
  })
}

test "keys that stay out for longer than the longest gap are called back" {
  with_drivers((ann, _) => {
    expect ann.owner.put("/policy", `{"max_gap_days":1}`).status() == 200
    move_clock(12h)
    _ = ann.ask("rig town day")
    move_clock(day - 1m)
    expect out(ann) == ["rig ann fine"]
    move_clock(2m)
    expect out(ann) == ["rig ann recall lapsed: road manual long busy day"]
  })
}

test "a student can't read the board or a log, take a vehicle or return even their own keys" {
  with_drivers((ann, _) => {
    (id, student) = (ann.ask("rig town day").text_at("id"), ann.student.client)
    expect student.get("/keys").status() == 403
    expect student.get("/vehicles/rig/handovers").status() == 403
    expect take_vehicle(student, "pup").status() == 403
    expect return_keys(student, id).status() == 403
    expect out(ann) == ["rig ann fine"]
  })
}

test "a failure that names a condition which was added since the grant doesn't call anyone back" {
  with_drivers((ann, _) => {
    _ = ann.set_out("rig town day")
    weather = scenes.two_step_respect(:conditions, "dry", "wet")
    expect ann.owner.put("/respects/weather", scenes.intending(weather)).status() == 200
    ann.assess("failed road rig town day dry")
    expect out(ann) == ["rig ann fine"]
  })
}
