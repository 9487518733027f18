// server/two_worlds would suit this, but it tries every word of a scene in every input at once, and
// doesn't finish on a route that has three in its path. So add each new GET route to `pages`.
import server/scenarios { Reply, TestClient, anonymous, move_clock }
import ./scenes { Cast, with_school }

with scenarios

const pages: List<Text> = [
  "assessments",
  "assessments?limit=1",
  "key-requests",
  "key-requests?limit=1",
  "clearances",
  "clearances?condition=day",
  "clearances?condition=night",
  "clearances/pup/depot?condition=day",
  "clearances/mule/town?condition=day",
  "clearances/rig/town?condition=night",
  "clearances/tram/town?condition=day",
  "next-assessment",
  "next-assessment?condition=day",
  "next-assessment?condition=night",
]

fn shown(reply: Reply) -> Text { "{reply.status()} {reply.body}" }

// All that this client is sent when it reads, or tries to write, each of these students' records.
fn replies_to(
  client: TestClient,
  students: [Cast],
  known_assessment: Str,
  known_handover: Str,
  more_pages: [Text],
) -> List<Text> {
  paths = ["/me", "/people", "/school", "/keys", "/vehicles/mule/handovers"]
  var replies = paths.map(path => shown(client.get(path)))
  replies.push(shown(scenes.change_escort(client, known_handover, none)))
  for student in students {
    for page in pages + more_pages { replies.push(shown(client.get(student.path(page)))) }
    writes: List<(Text, Text)> = [
      ("assessments", scenes.assessment("passed road rig town day")),
      ("key-requests", scenes.keys_wanted("mule town day")),
    ]
    for (path, body) in writes { replies.push(shown(client.post(student.path(path), body))) }
    replies.push(shown(student.try_void(client, known_assessment)))
  }

  replies
}

type Secret = drive | refusal | keys_out | pass | failure | voiding

fn Cast.make(self, secret: Secret, first_pass: Str) {
  match secret {
    :drive => expect @keys("mule town day") == "granted"
    :refusal => expect @keys("rig town night") == "not_passed: long night"
    :keys_out => expect scenes.verdict(@ask("mule town day")) == "granted"
    :pass => @assess("passed road rig town night")
    :failure => @assess("failed yard pup depot day")
    :voiding => @void(first_pass)
  }
}

test "no reply to one student depends on another's records" {
  (is_first, has_records) = (each(true, false), each(true, false))
  with_school(for_ann => {
    // The reader's rows may be stored before the other student's, or after them.
    for_bo = for_ann.with_student("bo")
    (reader, other) = if is_first { (for_ann, for_bo) } else { (for_bo, for_ann) }
    first_pass = other.assess("passed road mule town day")
    other.assess("passed yard pup depot day")
    for _ in 0..2 { _ = other.keys("pup depot day") }
    handover = other.owner.get(other.path("key-requests")).text_at("items.0.id")

    // The reader has even got hold of the other's cursors.
    stolen = ["assessments", "key-requests"].map(list => {
      "{list}?from={other.owner.get(other.path("{list}?limit=1")).text_at("next")}"
    })

    // If they counted for the reader, the other's drive would keep a pass from lapsing,
    // and their pass would end a suspension.
    if has_records {
      reader.add_old_record("passed road rig town day", Clock.now() - 24h * 90 + 1h)
      reader.assess("failed yard barge depot day")
      _ = reader.keys("rig town day")
    }

    // Each secret is made just before the reader's pass lapses, and the replies are read just
    // after.
    clients = [other.student.client, reader.student.client, anonymous()]
    for secret in Secret.all {
      move_clock(2h)
      before =
        clients.map(client => replies_to(client, [reader, other], first_pass, handover, stolen))
      move_clock(-2h)
      other.make(secret, first_pass)
      move_clock(2h)
      after =
        clients.map(client => replies_to(client, [reader, other], first_pass, handover, stolen))
      move_clock(-2h)

      expect after[0] != before[0]
      expect after[1..] == before[1..]
    }
  })
}
