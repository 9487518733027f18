import server/scenarios
import ./scenes { Cast, log_in, two_step_respect, with_school, with_server }

with scenarios

const gearbox = `{"describes":"vehicle","features":[{"name":"automatic"}]}`

test "a feature belongs to one respect" {
  with_server(() => {
    owner = log_in("owner")
    for _ in 0..2 {
      expect owner.put("/respects/gearbox", gearbox).status() == 200
    }

    expect owner.put("/respects/doors", gearbox).text_at("error") == "feature_taken"
  })
}

test "a respect lists different features, easiest first" {
  with_server(() => {
    owner = log_in("owner")
    for features in [
      "",
      `{"name":"Not A Name"}`,
      `{"name":"road"}`,
      `{"name":"a"},{"name":"a"}`,
      `{"name":"a","harder_than":["a"]}`,
      `{"name":"a","harder_than":["b"]},{"name":"b","harder_than":["a"]}`,
    ] {
      body = gearbox.replace(`{"name":"automatic"}`, features)
      expect owner.put("/respects/gearbox", body).status() == 400
    }
  })
}

test "everyone reads the description, and only a manager changes it" {
  with_school((Cast { owner, ida, ann }) => {
    expect ida.client.put("/policy", `{"max_gap_days":30}`).status() == 403
    expect owner.put("/policy", `{"max_gap_days":0}`).status() == 400
    expect owner.put("/policy", `{"max_gap_days":30}`).status() == 200

    school = ann.client.get("/school")
    expect school.int_at("policy.max_gap_days") == 30
    expect school.json_at("vehicles.rig.features") == `["manual","long"]`
    expect school.text_at("routes.town.ground") == "public"
    expect school.text_at("respects.light.features.1.harder_than.0") == "day"
  })
}

test "a vehicle has known features of vehicles, one in each respect at most" {
  with_school((Cast { owner, .. }) => {
    for (body, message) in [
      (`{"features":["wings"]}`, `there is no feature "wings"`),
      (`{"features":["night"]}`, `"night" describes something else`),
      (`{"features":["short","long"]}`, `give only one feature for "trailer"`),
    ] {
      reply = owner.put("/vehicles/rig", body)
      expect reply.status() == 400 and reply.text_at("message") == message
    }
  })
}

test "a feature can't be dropped while it's in use" {
  with_school((Cast { owner, .. }) => {
    expect owner.put("/respects/gearbox", gearbox).text_at("error") == "feature_in_use"
    as_conditions = two_step_respect(:conditions, "quiet", "busy")
    expect owner.put("/respects/traffic", as_conditions).text_at("error") == "feature_in_use"
    expect owner.delete("/respects/traffic").text_at("error") == "feature_in_use"

    for path in ["/routes/cones", "/routes/town", "/respects/traffic", "/vehicles/rig"] {
      expect owner.delete(path).status() == 204
      expect owner.delete(path).status() == 404
    }
  })
}

test "a school that requires the gearbox can't forget a truck's, and so give it to anyone" {
  with_school(cast => {
    required = two_step_respect(:vehicle, "automatic", "manual", is_required: true)
    expect cast.owner.put("/respects/gearbox", required).status() == 200
    cast.assess("passed road pup town day")
    cast.assess("failed road pup town day")
    _ = cast.owner.put("/vehicles/mule", `{"features":["short"]}`)
    expect cast.keys("mule town day") != "granted"
  })
}
