import json
import server/scenarios
import ./scenes { Cast, intending, outcome, refusal, with_drivers, with_school }

with scenarios

// Reads each feature and then those that it's harder than, as in "short, long short".
fn trailers(ranking: Str) -> Text {
  features = ranking.split(',').map(part => {
    words = part.words().map(word => "{word}")
    json.object().put("name", words[0]).put("harder_than", copy words[1..]).finish()
  })

  `{"describes":"vehicle","features":[` + features.join(",") + "]}"
}

test "forgetting which trailer is harder doesn't end a suspension" {
  with_drivers((ann, _) => {
    ann.assess("failed road mule town day")
    _ = ann.owner.put("/respects/trailer", trailers("short, long, double"))
    expect ann.keys("rig town day") == "suspended: road manual short busy day"
  })
}

test "a ranking is lost only if that's intended, even one that went through another feature" {
  with_drivers((ann, _) => {
    owner = ann.owner
    ann.assess("failed road mule town day")
    (unranked, before) = (trailers("short, long, double"), owner.get("/school").body)
    for body in [unranked, intending(unranked, false)] {
      expect refusal(owner.put("/respects/trailer", body))
        == `409 ranking_lost: "long" would stop being harder than "short"`
    }

    expect owner.get("/school").body == before
    expect owner.put("/respects/trailer", trailers("short, long short, double long")).status()
      == 200
    expect refusal(owner.put("/respects/trailer", trailers("short, long short, double short")))
      == `409 ranking_lost: "double" would stop being harder than "long"`

    expect owner.put("/respects/trailer", intending(unranked)).status() == 200
    expect not owner.get("/school").contains("is_intended")
    expect ann.keys("rig town day") == "granted"
  })
}

test "a feature can be put between two others or taken out, so long as they stay ranked" {
  with_school((Cast { owner, .. }) => {
    steps: List<(Text, Text)> = [
      ("short, medium short, long medium", "200"),
      ("short, long", "409 ranking_lost"),
      ("long, short long", "409 ranking_lost"),
      ("short, long short", "200"),
    ]
    for (ranking, answer) in steps {
      expect outcome(owner.put("/respects/trailer", trailers(ranking))) == answer
    }
  })
}

test "a respect's other errors come before a lost ranking, whatever is intended" {
  is_intended = each(true, false)
  with_school((Cast { owner, .. }) => {
    expect owner.put("/respects/trailer", trailers("short, long short, double long")).status()
      == 200
    expect owner.put("/vehicles/tug", `{"features":[]}`).status() == 200
    required = trailers("short, long").replace(`{"describes"`, `{"is_required":true,"describes"`)
    errors: List<(Text, Text)> = [
      (trailers("short, long, manual"), "409 feature_taken"),
      (trailers("short, double"), "409 feature_in_use"),
      (required, "409 not_described"),
      (required.replace("true", "null"), "400 bad_request"),
    ]
    for (body, answer) in errors {
      expect outcome(owner.put("/respects/trailer", intending(body, is_intended))) == answer
    }
  })
}

const manual_short = `{"features":["manual","short"]}`
const manual_long = `{"features":["manual","long"]}`

// Ann has failed on the road in ox, which is described just as rig is. The scene gets that check's
// id.
fn with_failure_in_ox(scene: fn(Cast, Text)) {
  with_drivers((ann, _) => {
    expect ann.owner.put("/vehicles/ox", manual_long).status() == 200
    scene(ann, ann.assess("failed road ox town day"))
  })
}

test "correcting a truck doesn't end a suspension in that very truck" {
  with_failure_in_ox((ann, _) => {
    _ = ann.owner.put("/vehicles/ox", manual_short)
    expect ann.keys("ox town day") == "suspended: road manual long busy day"
  })
}
