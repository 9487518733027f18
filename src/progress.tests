import server/scenarios { Reply }
import ./scenes { with_school }

with scenarios

fn listed(reply: Reply, field: Str) -> List<Text> {
  clearances = json.decode<List<Clearance>>(reply.json_at(field))
  clearances.map(clearance => "{clearance.level.name} {clearance.vehicle} {clearance.route}")
}

test "a student sees what they're cleared for in the conditions that they give" {
  with_school(cast => {
    cast.assess("passed escorted mule town day")
    by_day = cast.student.client.get(cast.path("clearances?condition=day"))
    expect listed(by_day, "cleared")
      == ["yard mule depot", "escorted mule town", "yard pup depot", "escorted pup town"]
    expect by_day.int_at("restricted.size") == 8

    expect cast.student.client.get(cast.path("clearances?condition=night")).int_at("cleared.size")
      == 0
    expect cast.student.client.get(cast.path("clearances")).text_at("error") == "missing_condition"
  })
}

test "a restriction is explained, and looking doesn't count as a drive" {
  with_school(cast => {
    pass = cast.add_old_record("passed road pup town day", Clock.now() - 24h * 91)
    reply = cast.student.client.get(cast.path("clearances/pup/town?condition=day"))
    lapse = Reason {
      kind: :lapsed,
      features: ["road", "automatic", "short", "busy", "day"],
      assessment: pass,
    }

    expect json.decode<Explanation>(reply.body).levels == [
      Verdict { level: :escorted, is_cleared: true, reasons: [] },
      Verdict { level: :road, is_cleared: false, reasons: [lapse] },
    ]
    expect cast.student.client.get(cast.path("key-requests")).int_at("items.size") == 0
  })
}

test "passing each suggested assessment lifts just what was promised" {
  with_school(cast => {
    _ = cast.owner.delete("/vehicles/rig")
    cast.assess("passed road mule town day")
    cast.assess("failed yard mule depot day")

    clearances = cast.path("clearances?condition=day")
    next = cast.path("next-assessment?condition=day")
    for expected in ["yard mule depot", "road barge town"] {
      before = listed(cast.student.client.get(clearances), "cleared")
      reply = cast.student.client.get(next)
      parts = ["level", "vehicle", "route"].map(field => reply.text_at("assessment.{field}"))
      expect parts.join(" ") == expected

      cast.assess("passed {expected} day")
      after = listed(cast.student.client.get(clearances), "cleared")
      expect after.sorted() == (before + listed(reply, "lifts")).sorted()
    }

    expect cast.student.client.get(next).body == `{"assessment":null,"lifts":[]}`
  })
}
