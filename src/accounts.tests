import server/scenarios { TestClient, anonymous }
import ./scenes { enroll, new_person, with_server }

with scenarios

test "only a manager adds people, and never above their own rank" {
  with_server(() => {
    max = enroll(scenes.log_in("owner"), "max", "manager").client
    ida = enroll(max, "ida", "instructor").client
    expect ida.get("/me").text_at("role") == "instructor"
    expect ida.post("/people", new_person("ann", "student")).status() == 403
    expect max.post("/people", new_person("ann", "owner")).status() == 403
    expect anonymous().post("/people", new_person("ann", "student")).status() == 401

    next = ida.get("/people?limit=2").text_at("next")
    expect ida.get("/people?from={next}").json_at("items") == "[{ida.get("/me").body}]"
  })
}

test "someone who has left is shut out until they come back" {
  with_server(() => {
    owner = scenes.log_in("owner")
    ida = enroll(owner, "ida", "instructor")
    expect owner.put("/people/{ida.id}/status", `{"is_active":false}`).status() == 204
    expect ida.client.get("/me").status() == 401
    expect owner.put("/people/{ida.id}/status", `{"is_active":true}`).status() == 204
    expect scenes.log_in("ida").get("/me").text_at("id") == ida.id
  })
}

test "people change their passwords, and a manager resets those of a lower rank" {
  with_server(() => {
    owner = scenes.log_in("owner")
    (max, ann) = (enroll(owner, "max", "manager").client, enroll(owner, "ann", "student"))
    change = `{"old_password":"ann password","password":"soon forgotten"}`
    expect ann.client.put("/me/password", change).status() == 200
    expect anonymous().post("/login", "name=ann&password=ann+password", :form).status() == 401

    reset = `{"password":"ann password"}`
    expect max.put("/people/{ann.id}/password", reset).status() == 204
    expect scenes.log_in("ann").get("/me").text_at("id") == ann.id
    expect max.put("/people/{owner.get("/me").text_at("id")}/password", reset).status() == 403
  })
}

fn set_active(by: TestClient, id: Str, is_active: Bool) -> Int {
  by.put("/people/{id}/status", json.object().put("is_active", is_active).finish()).status()
}

fn login_status(name: Str) -> Int {
  anonymous().post("/login", "name={name}&password={name}+password", :form).status()
}

test "an owner shuts out another who has left, and lets them back in" {
  with_server(() => {
    olga = scenes.log_in("owner")
    (otto, max) = (enroll(olga, "otto", "owner"), enroll(olga, "max", "manager"))
    expect set_active(max.client, otto.id, false) == 403
    expect set_active(olga, olga.get("/me").text_at("id"), false) == 403
    expect olga.put("/people/{otto.id}/password", `{"password":"olga's choice"}`).status() == 403

    expect set_active(olga, otto.id, false) == 204
    expect otto.client.get("/me").status() == 401
    expect login_status("otto") == 403
    expect olga.put("/people/{otto.id}/password", `{"password":"olga's choice"}`).status() == 403

    expect set_active(olga, otto.id, true) == 204
    expect otto.client.get("/me").status() == 401
    expect login_status("otto") == 200
  })
}
