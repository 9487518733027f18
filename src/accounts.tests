import tasks
import server/scenarios { TestClient, anonymous, kill, set_disk_fault, start }
import ./roles { Role }
import ./scenes { enroll, new_person, set_active, with_server }

with scenarios

test "only a manager adds people, and never above their own rank" {
  with_server(() => {
    max = enroll(scenes.log_in("owner"), "max", "manager").client
    ida = enroll(max, "ida", "instructor").client
    expect ida.get("/me").text_at("role") == "instructor"
    expect ida.post("/people", new_person("ann", "student")).status() == 403
    expect max.post("/people", new_person("ann", "owner")).status() == 403
    expect anonymous().post("/people", new_person("ann", "student")).status() == 401

    next = ida.get("/people?limit=2").text_at("next")
    expect ida.get("/people?from={next}").json_at("items") == "[{ida.get("/me").body}]"
  })
}

test "someone who has left is shut out until they come back" {
  with_server(() => {
    owner = scenes.log_in("owner")
    ida = enroll(owner, "ida", "instructor")
    expect set_active(owner, ida.id, false) == 204
    expect ida.client.get("/me").status() == 401
    expect set_active(owner, ida.id, true) == 204
    expect scenes.log_in("ida").get("/me").text_at("id") == ida.id
  })
}

test "people change their passwords, and a manager resets those of a lower rank" {
  with_server(() => {
    owner = scenes.log_in("owner")
    (max, ann) = (enroll(owner, "max", "manager").client, enroll(owner, "ann", "student"))
    change = `{"old_password":"ann password","password":"soon forgotten"}`
    expect ann.client.put("/me/password", change).status() == 200
    expect anonymous().post("/login", "name=ann&password=ann+password", :form).status() == 401

    reset = `{"password":"ann password"}`
    expect max.put("/people/{ann.id}/password", reset).status() == 204
    expect scenes.log_in("ann").get("/me").text_at("id") == ann.id
    expect max.put("/people/{owner.get("/me").text_at("id")}/password", reset).status() == 403
  })
}

fn login_status(name: Str) -> Int {
  anonymous().post("/login", "name={name}&password={name}+password", :form).status()
}

test "an owner shuts out another who has left, and lets them back in" {
  with_server(() => {
    olga = scenes.log_in("owner")
    (otto, max) = (enroll(olga, "otto", "owner"), enroll(olga, "max", "manager"))
    expect set_active(max.client, otto.id, false) == 403
    expect set_active(olga, olga.get("/me").text_at("id"), false) == 403
    expect olga.put("/people/{otto.id}/password", `{"password":"olga's choice"}`).status() == 403

    expect set_active(olga, otto.id, false) == 204
    expect otto.client.get("/me").status() == 401
    expect login_status("otto") == 403
    expect olga.put("/people/{otto.id}/password", `{"password":"olga's choice"}`).status() == 403

    expect set_active(olga, otto.id, true) == 204
    expect otto.client.get("/me").status() == 401
    expect login_status("otto") == 200
  })
}

table Someone | role: Role {
  owner       | :owner
  otto        | :owner
  oona        | :owner
  max         | :manager
  mia         | :manager
  ida         | :instructor
  ann         | :student
}

// They're in the order of `Someone.all`, which begins with the first owner.
fn enroll_everyone() -> List<scenes.Person> {
  owner = scenes.log_in("owner")
  [scenes.Person { id: owner.get("/me").text_at("id"), client: owner }]
    + Someone.all[1..].map(who => enroll(owner, who.name, who.role.name))
}

table may_set_status(by: Role, of: Role) -> Bool {
  :owner   | _                       => true
  :manager | :student or :instructor => true
  _        | _                       => false
}

test "who may shut out, let in or reset the password of whom" {
  by = each(Someone.all)
  with_server(() => {
    people = enroll_everyone()
    client = people[Int(by)].client
    for who in Someone.all {
      person = people[Int(who)]
      may = who != by and may_set_status(by.role, who.role)
      expect set_active(client, person.id, false) == if may { 204 } else { 403 }
      expect person.client.get("/me").status() == if may { 401 } else { 200 }
      expect login_status(who.name) == if may { 403 } else { 200 }
      expect set_active(client, person.id, true) == if may { 204 } else { 403 }
      expect login_status(who.name) == 200

      reset = client.put("/people/{person.id}/password", `{"password":"a new password"}`)
      expect reset.status() == if may and who.role is not :owner { 204 } else { 403 }
    }
  })
}

test "when owners shut each other out at once, one of them is still active" {
  count = each(2, 3)
  with_server(() => {
    first = scenes.log_in("owner")
    names: List<Text> = ["owner", "otto", "oona"]
    owners = [scenes.Person { id: first.get("/me").text_at("id"), client: first }]
      + names[1..count].map(name => enroll(first, name, "owner"))

    // Each tries to shut out the next, in a ring. On a slow disk, all get in before any is saved.
    set_disk_fault(:slow(1s))
    statuses = simulate(only: [], () => tasks.map_index(count, at => {
      set_active(owners[at].client, owners[(at + 1) % count].id, false)
    }))

    set_disk_fault(:ok)
    expect statuses.has(204) and statuses.all(status => status is 204 | 401)
    expect names[..count].any(name => login_status(name) == 200)
    for at, status in statuses {
      expect login_status(names[(at + 1) % count]) == if status == 204 { 403 } else { 200 }
    }
  })
}

test "the first owner stays shut out after a restart, though OWNER_NAME still names them" {
  with_server(() => {
    first = scenes.log_in("owner")
    otto = enroll(first, "otto", "owner")
    expect set_active(otto.client, first.get("/me").text_at("id"), false) == 204

    kill()
    start([])
    expect first.get("/me").status() == 401 and login_status("owner") == 403
  })
}

test "a retried write with a password is told that it's already done" {
  with_server(() => {
    owner = scenes.log_in("owner")
    adder = owner.with_header("idempotency-key", "add")
    id = adder.post("/people", new_person("zed", "student")).text_at("id")
    expect scenes.outcome(adder.post("/people", new_person("zed", "student"))) == "409 already_done"

    resetter = owner.with_header("idempotency-key", "reset")
    for answer in ["204", "409 already_done"] {
      reply = resetter.put("/people/{id}/password", `{"password":"another password"}`)
      expect scenes.outcome(reply) == answer
    }
  })
}

test "a manager can let back in someone whom an owner shut out" {
  with_server(() => {
    owner = scenes.log_in("owner")
    (max, ida) = (enroll(owner, "max", "manager"), enroll(owner, "ida", "instructor"))
    expect set_active(owner, ida.id, false) == 204
    expect set_active(max.client, ida.id, true) == 204
    expect login_status("ida") == 200
  })
}
