import tasks
import server/scenarios { day, kill, start }
import ./scenes {
  Cast, assessment, log_in, outcome, refusal, two_step_respect, with_school, with_server,
}

with scenarios

const gearbox = `{"describes":"vehicle","features":[{"name":"automatic"}]}`

test "a feature belongs to one respect" {
  with_server(() => {
    owner = log_in("owner")
    for _ in 0..2 {
      expect owner.put("/respects/gearbox", gearbox).status() == 200
    }

    expect owner.put("/respects/doors", gearbox).text_at("error") == "feature_taken"
  })
}

test "a respect lists different features, easiest first" {
  with_server(() => {
    owner = log_in("owner")
    for features in [
      "",
      `{"name":"Not A Name"}`,
      `{"name":"road"}`,
      `{"name":"a"},{"name":"a"}`,
      `{"name":"a","harder_than":["a"]}`,
      `{"name":"a","harder_than":["b"]},{"name":"b","harder_than":["a"]}`,
    ] {
      body = gearbox.replace(`{"name":"automatic"}`, features)
      expect owner.put("/respects/gearbox", body).status() == 400
    }
  })
}

test "everyone reads the description, and only a manager changes it" {
  with_school((Cast { owner, ida, student }) => {
    expect ida.client.put("/policy", `{"max_gap_days":30}`).status() == 403
    expect owner.put("/policy", `{"max_gap_days":0}`).status() == 400
    expect owner.put("/policy", `{"max_gap_days":30}`).status() == 200

    school = student.client.get("/school")
    expect school.int_at("policy.max_gap_days") == 30
    expect school.json_at("vehicles.rig.features") == `["manual","long"]`
    expect school.text_at("routes.town.ground") == "public"
    expect school.text_at("respects.light.features.1.harder_than.0") == "day"
  })
}

test "a vehicle has known features of vehicles, one in each respect at most" {
  with_school((Cast { owner, .. }) => {
    for (body, message) in [
      (`{"features":["wings"]}`, `there is no feature "wings"`),
      (`{"features":["night"]}`, `"night" describes something else`),
      (`{"features":["short","long"]}`, `give only one feature for "trailer"`),
    ] {
      reply = owner.put("/vehicles/rig", body)
      expect reply.status() == 400 and reply.text_at("message") == message
    }
  })
}

test "a feature can't be dropped while it's in use" {
  with_school((Cast { owner, .. }) => {
    expect owner.put("/respects/gearbox", gearbox).text_at("error") == "feature_in_use"
    as_conditions = two_step_respect(:conditions, "quiet", "busy")
    expect owner.put("/respects/traffic", as_conditions).text_at("error") == "feature_in_use"
    expect owner.delete("/respects/traffic").text_at("error") == "feature_in_use"

    for path in ["/routes/depot", "/routes/town", "/respects/traffic", "/vehicles/rig"] {
      expect owner.delete(path).status() == 204
      expect owner.delete(path).status() == 404
    }
  })
}

fn required_gearbox() -> Text {
  two_step_respect(:vehicle, "automatic", "manual", is_required: true)
}

test "a vehicle needs a feature in each required respect, and can leave out the others" {
  with_school(cast => {
    owner = cast.owner
    expect owner.put("/respects/gearbox", required_gearbox()).json_at("is_required") == "true"

    // Without its gearbox, the mule would be too easy for this failure to suspend.
    missing = `400 missing_respect: give a feature for "gearbox"`
    cast.assess("passed road pup town day")
    cast.assess("failed road pup town day")
    expect refusal(owner.put("/vehicles/mule", `{"features":["short"]}`)) == missing
    expect cast.keys("mule town day")
      == "suspended: road automatic short busy day, not_passed: manual"

    expect owner.delete("/vehicles/mule").status() == 204
    before = owner.get("/school").body
    expect refusal(owner.put("/vehicles/mule", `{"features":["short"]}`)) == missing
    expect refusal(owner.put("/vehicles/rig", `{"features":["long"]}`)) == missing
    expect owner.get("/school").body == before
    expect owner.put("/vehicles/mule", `{"features":["manual"]}`).status() == 200

    kill()
    start([])
    school = owner.get("/school")
    expect school.json_at("respects.gearbox.is_required") == "true"
    expect school.json_at("respects.trailer.is_required") == "false"
  })
}

test "a respect can't be required until every route has one of its features" {
  with_school(cast => {
    owner = cast.owner
    bare_yard = `{"ground":"yard","features":[]}`
    expect owner.put("/routes/depot", bare_yard).status() == 200
    cast.assess("passed road rig town day")

    traffic = two_step_respect(:route, "quiet", "busy", is_required: true)
    expect refusal(owner.put("/respects/traffic", traffic))
      == `409 not_described: the route "depot" has none of these features`
    expect owner.get("/school").json_at("respects.traffic.is_required") == "false"

    expect owner.put("/routes/depot", `{"ground":"yard","features":["quiet"]}`).status() == 200
    expect owner.put("/respects/traffic", traffic).status() == 200
    expect refusal(owner.put("/routes/dock", bare_yard))
      == `400 missing_respect: give a feature for "traffic"`
    expect cast.keys("rig town day") == "granted"
  })
}

test "a new respect can't be required while there's a vehicle, and by default it isn't" {
  with_school((Cast { owner, .. }) => {
    for name in ["barge", "mule"] { expect owner.delete("/vehicles/{name}").status() == 204 }
    load = two_step_respect(:vehicle, "empty", "laden", is_required: true)
    expect refusal(owner.put("/respects/load", load))
      == `409 not_described: the vehicle "pup" has none of these features`
    expect not owner.get("/school").contains("load")

    reply = owner.put("/respects/load", load.replace(`,"is_required":true`, ""))
    expect reply.status() == 200 and reply.json_at("is_required") == "false"
  })
}

test "requiring respects changes no record, clearance or condition, and isn't a refit" {
  with_school(cast => {
    cast.assess("passed road mule town day")
    cast.assess("failed yard mule depot night")
    pages = ["assessments", "clearances", "clearances?condition=day", "clearances?condition=night"]
    before = pages.map(page => cast.owner.get(cast.path(page)).body)

    respects: List<(Text, Text)> = [
      ("gearbox", required_gearbox()),
      ("traffic", two_step_respect(:route, "quiet", "busy", is_required: true)),
      ("light", two_step_respect(:conditions, "day", "night", is_required: true)),
    ]
    for (name, body) in respects { expect cast.owner.put("/respects/{name}", body).body == body }
    expect pages.map(page => cast.owner.get(cast.path(page)).body) == before

    late = assessment("passed road rig town day", Clock.now() - day)
    expect cast.record(late).status() == 201
    expect cast.owner.put("/vehicles/tug", `{"features":["manual"]}`).status() == 200
    expect cast.owner.put("/routes/dock", `{"ground":"yard","features":["quiet"]}`).status() == 200
  })
}

test "if a respect is required just as a truck is described without it, only one is saved" {
  with_school((Cast { owner, .. }) => {
    writes: List<(Text, Text)> = [
      ("/respects/gearbox", required_gearbox()),
      ("/vehicles/rig", `{"features":["long"]}`),
    ]
    statuses =
      simulate(only: [], () => tasks.map(writes, ((path, body)) => owner.put(path, body).status()))
    expect statuses == [200, 400] or statuses == [409, 200]
  })
}

test "a respect stays required until it's saved as not required" {
  with_school((Cast { owner, .. }) => {
    expect owner.put("/respects/gearbox", required_gearbox()).status() == 200
    unsaid = required_gearbox().replace(`,"is_required":true`, "")
    expect owner.put("/respects/gearbox", unsaid).json_at("is_required") == "true"
    expect outcome(owner.put("/vehicles/tug", `{"features":["long"]}`)) == "400 missing_respect"

    not_required = two_step_respect(:vehicle, "automatic", "manual", is_required: false)
    expect owner.put("/respects/gearbox", not_required).json_at("is_required") == "false"
    expect owner.put("/vehicles/tug", `{"features":["long"]}`).status() == 200
  })
}

test "a PUT with a bad name is told what a name must be" {
  with_school((Cast { owner, ida, .. }) => {
    bodies: List<(Text, Text)> = [
      ("vehicles", `{"features":[]}`),
      ("routes", `{"ground":"yard","features":[]}`),
      ("respects", two_step_respect(:vehicle, "empty", "laden")),
    ]
    for (kind, body) in bodies {
      for name in ["AB12-CDE", "Town", "a_b", "a%20b", "caf%C3%A9", "a".repeat(41)] {
        reply = owner.put("/{kind}/{name}", body)
        expect refusal(reply)
          == "400 bad_request: name: must be 1 to 40 lower-case letters, digits or hyphens"
        expect reply.text_at("field") == "name"
        expect ida.client.put("/{kind}/{name}", body).status() == 403
        expect owner.delete("/{kind}/{name}").status() == 404
      }

      for name in ["ab12-cde", "a".repeat(40)] {
        expect owner.put("/{kind}/{name}", body).status() == 200
        expect owner.delete("/{kind}/{name}").status() == 204
      }
    }
  })
}
