// Helpers for the tests that run the real server on a simulated network, disk and clock.
import json
import server/scenarios { TestClient, anonymous, as_user }
import ./main

pub fn with_server(scene: fn()) {
  scenarios.run(main.main, settings: ["OWNER_NAME=owner", "OWNER_PASSWORD=owner password"], scene)
}

pub fn log_in(name: Str) -> TestClient {
  as_user(name)
    .with_login(anonymous().post("/login", "name={name}&password={name}+password", :form))
}

pub data Person { id: Text, client: TestClient }

pub fn new_person(name: Str, role: Str) -> Text {
  json.object().put("name", name).put("password", "{name} password").put("role", role).finish()
}

pub fn enroll(manager: TestClient, name: Str, role: Str) -> Person {
  id = manager.post("/people", new_person(name, role)).text_at("id")
  Person { id, client: log_in(name) }
}
