import json
import tasks
import server/scenarios { kill, start }
import ./scenes {
  Cast, intending, outcome, refusal, set_active, two_step_respect, with_drivers, with_school,
}

with scenarios

// Reads each feature and then those that it's harder than, as in "short, long short".
fn trailers(ranking: Str) -> Text {
  features = ranking.split(',').map(part => {
    words = part.words().map(word => "{word}")
    json.object().put("name", words[0]).put("harder_than", copy words[1..]).finish()
  })

  `{"describes":"vehicle","features":[` + features.join(",") + "]}"
}

test "a ranking is lost only if that's intended, even one that went through another feature" {
  with_drivers((ann, _) => {
    owner = ann.owner
    ann.assess("failed road mule town day")
    (unranked, before) = (trailers("short, long, double"), owner.get("/school").body)
    for body in [unranked, intending(unranked, false)] {
      expect refusal(owner.put("/respects/trailer", body))
        == `409 ranking_lost: "long" would stop being harder than "short"`
    }

    expect owner.get("/school").body == before
    expect ann.keys("rig town day") == "suspended: road manual short busy day"

    expect owner.put("/respects/trailer", trailers("short, long short, double long")).status()
      == 200
    expect refusal(owner.put("/respects/trailer", trailers("short, long short, double short")))
      == `409 ranking_lost: "double" would stop being harder than "long"`

    expect owner.put("/respects/trailer", intending(unranked)).status() == 200
    expect not owner.get("/school").contains("is_intended")
    expect ann.keys("rig town day") == "granted"
  })
}

test "a feature can be put between two others or taken out, so long as they stay ranked" {
  with_school((Cast { owner, .. }) => {
    steps: List<(Text, Text)> = [
      ("short, medium short, long medium", "200"),
      ("short, long", "409 ranking_lost"),
      ("long, short long", "409 ranking_lost"),
      ("short, long short", "200"),
    ]
    for (ranking, answer) in steps {
      expect outcome(owner.put("/respects/trailer", trailers(ranking))) == answer
    }
  })
}

test "a respect's other errors come before a lost ranking, whatever is intended" {
  is_intended = each(true, false)
  with_school((Cast { owner, .. }) => {
    expect owner.put("/respects/trailer", trailers("short, long short, double long")).status()
      == 200
    expect owner.put("/vehicles/tug", `{"features":[]}`).status() == 200
    required = trailers("short, long").replace(`{"describes"`, `{"is_required":true,"describes"`)
    errors: List<(Text, Text)> = [
      (trailers("short, long, manual"), "409 feature_taken"),
      (trailers("short, double"), "409 feature_in_use"),
      (required, "409 not_described"),
      (required.replace("true", "null"), "400 bad_request"),
    ]
    for (body, answer) in errors {
      expect outcome(owner.put("/respects/trailer", intending(body, is_intended))) == answer
    }
  })
}

const over_quota =
  "409 conflict: A school can have at most 32 respects, 200 vehicles and 100 routes."

const manual_short = `{"features":["manual","short"]}`
const manual_long = `{"features":["manual","long"]}`

// Ann has failed on the road in ox, which is described just as rig is. The scene gets that check's
// id.
fn with_failure_in_ox(scene: fn(Cast, Text)) {
  with_drivers((ann, _) => {
    expect ann.owner.put("/vehicles/ox", manual_long).status() == 200
    scene(ann, ann.assess("failed road ox town day"))
  })
}

fn naming_checks(cast: Cast, id: Str) -> Text {
  "[{json.object().put("student", cast.student.id).put("assessment", id).finish()}]"
}

test "a truck or a route can't be made easier than a failed check recorded" {
  with_failure_in_ox((ann, failure) => {
    owner = ann.owner
    before = owner.get("/school").body
    easier: List<(Text, Text)> = [
      ("/vehicles/ox", manual_short),
      ("/vehicles/ox", intending(manual_short, false)),
      ("/vehicles/ox", `{"features":["manual"]}`),
      ("/routes/town", `{"ground":"public","features":["quiet"]}`),
      ("/routes/town", `{"ground":"yard","features":["busy"]}`),
    ]
    for (path, body) in easier {
      reply = owner.put(path, body)
      expect outcome(reply) == "409 ends_suspension"
      expect reply.json_at("checks") == naming_checks(ann, failure)
      expect owner.get("/school").body == before
      expect ann.keys("ox town day") == "suspended: road manual long busy day"
    }

    // Nor do those count as changes for a late record.
    late = scenes.assessment("failed yard ox cones night", Clock.now() - 1s)
    failure_in_yard = ann.record(late).text_at("id")
    ann.void(failure_in_yard)

    expect owner.put("/vehicles/ox", manual_long).status() == 200
    expect owner.put("/vehicles/rig", manual_short).status() == 200
    expect owner.delete("/vehicles/ox").status() == 204
    kill()
    start([])
    expect owner.put("/vehicles/ox", manual_short).json_at("checks") == naming_checks(ann, failure)
    expect not owner.get("/school").contains(`"ox"`)
  })
}

type Release = intended | voided | made_good

test "a truck can be made easier if that's intended, or once the check is void or made good" {
  release = each(Release.all)
  with_failure_in_ox((ann, failure) => {
    if release is :voided { ann.void(failure) }
    if release is :made_good { ann.assess("passed road rig town day") }

    body = if release is :intended { intending(manual_short) } else { manual_short }
    expect ann.owner.put("/vehicles/ox", body).body == manual_short
    expect ann.keys("ox town day") == "granted"

    // The same description again isn't a new one.
    expect ann.owner.put("/vehicles/ox", manual_short).status() == 200
  })
}

test "a trailer that isn't comparable with the one that was failed isn't as hard" {
  with_failure_in_ox((Cast { owner, .. }, _) => {
    ranking = trailers("short, long short, tanker short, double long")
    expect owner.put("/respects/trailer", ranking).status() == 200
    expect outcome(owner.put("/vehicles/ox", manual_long.replace("long", "tanker")))
      == "409 ends_suspension"
    expect outcome(owner.put("/vehicles/ox", manual_long.replace("long", "double"))) == "200"
  })
}

test "a failure is put right by recording it again for the corrected truck, and voiding the first" {
  with_failure_in_ox((ann, failure) => {
    taken_at = Clock.now()
    scenarios.wait(1h)
    expect ann.owner.put("/vehicles/ox", intending(manual_short)).status() == 200
    again = scenes.vouching(scenes.assessment("failed road ox town day", taken_at))
    expect ann.record(again).status() == 201
    ann.void(failure)
    expect ann.keys("ox town day") == "suspended: road manual short busy day"
  })
}

test "a description's other errors come before a suspension, whatever is intended" {
  is_intended = each(true, false)
  with_failure_in_ox((Cast { owner, .. }, _) => {
    yard = `{"ground":"yard","features":[]}`
    winged = intending(`{"features":["wings"]}`, is_intended)
    expect outcome(owner.put("/vehicles/ox", winged)) == "400 unknown_feature"

    for path in ["/vehicles/ox", "/routes/town"] { expect owner.delete(path).status() == 204 }
    for i in 3..200 {
      expect owner.put("/vehicles/{i}", manual_short).status() == 200
    }

    for i in 1..100 { expect owner.put("/routes/{i}", yard).status() == 200 }
    expect refusal(owner.put("/vehicles/ox", intending(manual_short, is_intended))) == over_quota
    expect refusal(owner.put("/routes/town", intending(yard, is_intended))) == over_quota
  })
}

test "if a failure is recorded just as its truck is corrected, it still suspends that truck" {
  with_drivers((ann, _) => {
    failure = scenes.assessment("failed road rig town day")
    _ = simulate(only: [], () => tasks.map_index(2, task => {
      if task == 0 { return ann.owner.put("/vehicles/rig", manual_short) }
      ann.record(failure)
    }))

    expect ann.keys("rig town day").starts_with("suspended")
  })
}

fn weather() -> Text { two_step_respect(:conditions, "dry", "wet") }

test "a respect of conditions is added after a pass only if that's intended" {
  with_drivers((_, bob) => {
    owner = bob.owner
    before = owner.get("/school").body
    for body in [weather(), intending(weather(), false)] {
      reply = owner.put("/respects/weather", body)
      expect outcome(reply) == "409 strands_passes"
      expect reply.text_at("message").contains("every student would have to pass again")
    }

    expect owner.get("/school").body == before
    expect scenes.verdict(bob.ask("pup cones day")) == "granted"

    expect owner.put("/respects/weather", intending(weather())).status() == 200
    expect owner.get("/keys").json_at("out.0.should_recall") == "false"
    expect bob.keys("rig cones day dry") == "not_passed: dry"

    with_snow = weather().replace(`["dry"]}`, `["dry"]},{"name":"snow","harder_than":["wet"]}`)
    expect owner.put("/respects/weather", with_snow).text_at("features.2.name") == "snow"
  })
}

test "only a pass that isn't void stands in the way of new conditions, whoever has it" {
  with_school(ann => {
    bob = ann.with_student("bob")
    ann.assess("failed yard pup depot day")
    passes = [ann, bob].map(student => student.assess("passed road rig town day"))
    expect set_active(bob.owner, bob.student.id, false) == 204
    ann.void(passes[0])
    expect outcome(ann.owner.put("/respects/weather", weather())) == "409 strands_passes"
    bob.void(passes[1])
    expect outcome(ann.owner.put("/respects/weather", weather())) == "200"
  })
}

test "another respect can't be turned into conditions either, and a lost ranking comes first" {
  describes = each(Subject.vehicle, Subject.route)
  with_drivers((Cast { owner, .. }, _) => {
    expect owner.put("/respects/weather", two_step_respect(describes, "dry", "wet")).status() == 200
    unranked = weather().replace(`["dry"]`, "[]")
    expect outcome(owner.put("/respects/weather", unranked)) == "409 ranking_lost"
    expect outcome(owner.put("/respects/weather", weather())) == "409 strands_passes"
    expect outcome(owner.put("/respects/weather", intending(unranked))) == "200"
  })
}

test "a respect's other errors come before stranded passes, whatever is intended" {
  is_intended = each(true, false)
  with_drivers((Cast { owner, .. }, _) => {
    taken = intending(two_step_respect(:conditions, "dry", "night"), is_intended)
    expect outcome(owner.put("/respects/weather", taken)) == "409 feature_taken"

    for i in 4..32 {
      expect owner.put("/respects/{i}", trailers("trailer-{i}")).status() == 200
    }

    expect refusal(owner.put("/respects/weather", intending(weather(), is_intended))) == over_quota
  })
}

test "a check that's reopened by a void doesn't suspend a truck that was made easier meanwhile" {
  with_failure_in_ox((ann, _) => {
    retest = ann.assess("passed road rig town day")
    expect ann.owner.put("/vehicles/ox", manual_short).status() == 200
    ann.void(retest)
    expect ann.keys("rig town day") == "suspended: road manual long busy day"
    expect ann.keys("ox town day") == "granted"
  })
}

test "a feature that isn't in use can be dropped, and then added back unranked" {
  with_drivers((Cast { owner, .. }, _) => {
    steps: List<(Text, Text)> = [
      ("short, long short, double long", "200"),
      ("short, long short, double", "409 ranking_lost"),
      ("short, long short", "200"),
      ("short, long short, double", "200"),
    ]
    for (ranking, answer) in steps {
      expect outcome(owner.put("/respects/trailer", trailers(ranking))) == answer
    }
  })
}

test "the same features in another order are a new description" {
  with_drivers((ann, _) => {
    (owner, cat) = (ann.owner, ann.with_student("cat"))
    expect owner.put("/vehicles/ox", manual_long).status() == 200
    late = scenes.assessment("passed road rig town day", Clock.now() - 1h)
    expect owner.put("/vehicles/rig", manual_long).status() == 200
    expect outcome(cat.record(late)) == "201"
    expect owner.put("/vehicles/rig", `{"features":["long","manual"]}`).status() == 200
    expect outcome(cat.record(late)) == "409 changed_since"

    ann.assess("failed road ox town day")
    expect owner.put("/vehicles/ox", intending(manual_short)).status() == 200
    expect outcome(owner.put("/vehicles/ox", manual_short)) == "200"
    expect outcome(owner.put("/vehicles/ox", `{"features":["short","manual"]}`))
      == "409 ends_suspension"
  })
}

test "a student who is shut out still has their failed checks and their clearances, but no keys" {
  with_drivers((ann, _) => {
    failure = ann.assess("failed road mule town day")
    expect set_active(ann.owner, ann.student.id, false) == 204
    reply = ann.owner.put("/vehicles/mule", `{"features":["automatic","short"]}`)
    expect reply.status() == 409
    expect reply.body
      == `{"error":"ends_suspension",`
        + `"message":"a student could then repeat what they failed, without passing again",`
        + `"checks":`
        + naming_checks(ann, failure)
        + "}"

    expect ann.owner.get(ann.path("clearances?condition=day"))
      .json_at("cleared")
      .contains(`{"vehicle":"pup","route":"town","level":"road"}`)
    expect outcome(ann.ask("pup town day")) == "409 inactive_student"
  })
}
