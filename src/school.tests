import server/scenarios
import ./scenes { log_in, with_server }

with scenarios

const gearbox = `{"describes":"vehicle","features":[{"name":"automatic"}]}`

test "a feature belongs to one respect" {
  with_server(() => {
    owner = log_in("owner")
    for _ in 0..2 {
      expect owner.put("/respects/gearbox", gearbox).status() == 200
    }

    expect owner.put("/respects/doors", gearbox).text_at("error") == "feature_taken"
  })
}

test "a respect lists different features, easiest first" {
  with_server(() => {
    owner = log_in("owner")
    for features in [
      "",
      `{"name":"Not A Name"}`,
      `{"name":"road"}`,
      `{"name":"a"},{"name":"a"}`,
      `{"name":"a","harder_than":["a"]}`,
      `{"name":"a","harder_than":["b"]},{"name":"b","harder_than":["a"]}`,
    ] {
      body = gearbox.replace(`{"name":"automatic"}`, features)
      expect owner.put("/respects/gearbox", body).status() == 400
    }
  })
}
