// old_data/ was saved by the last build that had no handovers, on 2027-01-08. Ann and Bob had each
// passed on the road in the rig on 2026-11-01, and were both granted it. Scenes start on
// 2027-03-01, so by then only those grants keep them cleared for the road.
import server/scenarios
import ./main
import ./scenes { log_in, outcome, return_keys, verdict }

with scenarios

const journal_0: [u8] = embed "old_data/state.0"
const journal_1: [u8] = embed "old_data/state.1"
const journal_end: [u8] = embed "old_data/state.end"

test "grants from before handovers still count as drives, and hold nothing" {
  scenarios.run(
    main.main,
    settings: ["OWNER_NAME=owner", "OWNER_PASSWORD=owner password"],
    files: [
      ("data/state.0", journal_0),
      ("data/state.1", journal_1),
      ("data/state.end", journal_end),
    ],
    () => {
      owner = log_in("owner")
      expect owner.get("/keys").body == `{"free":["mule","pup","rig"],"out":[]}`
      expect owner.get("/vehicles/rig/handovers").int_at("items.size") == 0

      students = ["m066490f461fe785b2b7e7c532566a1f7", "m066490f462258888031b3fb87f73088e"]
      for student in students {
        listed = owner.get("/students/{student}/key-requests")
        expect listed.int_at("items.size") == 1 and listed.json_at("items.0.is_granted") == "true"
        expect listed.json_at("items.0.is_out") == "false"
        expect listed.json_at("items.0.returned") == "null"
        id = listed.text_at("items.0.id")
        expect outcome(return_keys(owner, id, was_driven: false)) == "404 not_found"
        expect outcome(scenes.change_escort(owner, id, none)) == "404 not_found"

        clearances = owner.get("/students/{student}/clearances?condition=day")
        expect clearances.int_at("cleared.size") == 9 and clearances.json_at("restricted") == "[]"
      }

      answers = students.map(student => {
        verdict(owner.post("/students/{student}/key-requests", scenes.keys_wanted("rig town day")))
      })

      expect answers == ["granted", "vehicle_out"]
    },
  )
}
