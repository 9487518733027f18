import ./history { Drive }
import ./samples { combination, history_of, on_day, taken }

fn answer(history: History, wanted: Str) -> Text {
  reasons = Standing(history).reasons_against(combination(wanted))
  if reasons.is_empty() { return "cleared" }
  reasons.map(reason => "{reason.kind.name}: {reason.features.join(" ")}").join(", ")
}

expect answer(history_of([]), "yard automatic short") == "not_passed: yard automatic short"
expect answer(history_of([]), "yard") == "not_passed: yard"

test "a pass clears what is no harder in any respect" {
  history = history_of([taken("escorted automatic long", 0)])
  expect answer(history, "escorted automatic long") == "cleared"
  expect answer(history, "yard automatic short") == "cleared"
  expect answer(history, "yard automatic") == "cleared"
  expect answer(history, "yard automatic tanker") == "not_passed: tanker"
  expect answer(history, "road manual short") == "not_passed: road manual"
}

test "two easier passes don't add up, and the refusal names what the closest one lacks" {
  history = history_of([taken("yard manual short", 0), taken("road automatic long", 1)])
  expect Standing(history).reasons_against(combination("road manual long"))
    == [Reason { kind: :not_passed, features: ["manual"], assessment: "day 1" }]
}

test "a failed check suspends that combination and the harder ones, and nothing else" {
  history = history_of([taken("road manual long", 0)], [taken("escorted automatic long", 1)])
  expect answer(history, "escorted automatic long") == "suspended: escorted automatic long"
  expect answer(history, "road manual long") == "suspended: escorted automatic long"
  expect answer(history, "yard manual long") == "cleared"
  expect answer(history, "road manual short") == "cleared"
  expect answer(history, "road automatic long tanker")
    == "suspended: escorted automatic long, not_passed: tanker"
}

fn answer_after_retests(retests: List<Check>) -> Text {
  passes = retests + [taken("road manual long", 0)]
  answer(history_of(passes, [taken("yard manual long", 5)]), "road manual long")
}

test "only one later pass that is at least as hard ends a suspension" {
  suspended = "suspended: yard manual long"
  expect answer_after_retests([taken("yard manual long", 6)]) == "cleared"
  expect answer_after_retests([taken("yard manual long", 5)]) == suspended
  expect answer_after_retests([taken("road manual short", 6), taken("road automatic long", 7)])
    == suspended
}

test "a failure only goes before a pass on the record if it's backdated by over a minute" {
  seconds = each(60, 61)
  pass = Check { ..taken("yard manual", 1), at: on_day(10) - 1s }
  failure = Check { ..taken("yard manual", 2), at: on_day(10) - 1s * seconds }
  expect (answer(history_of([pass], [failure]), "yard manual") == "cleared") == (seconds == 61)
}

// A student who passed on the road in a manual with a long trailer on day 0.
fn graduate(today: Int, drove: Str = "yard", days: [Int] = []) -> History {
  drives = days.map(day => Drive { at: on_day(day), difficulty: combination(drove).difficulty })
  History { ..history_of([taken("road manual long", 0)]), drives, now: on_day(today) }
}

test "an unused pass narrows by one level for each gap" {
  (level, last_day) = each(("road", 90), ("escorted", 180), ("yard", 270))
  expect answer(graduate(last_day), "{level} manual") == "cleared"
  expect answer(graduate(last_day + 1), "{level} manual") == "lapsed: {level} manual"
}

test "driving keeps up only what it is at least as hard as" {
  history = graduate(300, "road automatic long", [90, 180, 180, 270])
  expect answer(history, "road automatic short") == "cleared"
  expect answer(history, "yard manual short") == "lapsed: manual"
  expect answer(graduate(100, "yard manual long", [50]), "road manual long") == "lapsed: road"
}

test "driving after a gap, or in the future, doesn't close it" {
  history = graduate(each(95, 120), "road manual long", [100, 110])
  expect answer(history, "road manual") == "lapsed: road manual"
  expect answer(history, "escorted manual") == "cleared"
}

test "a refusal names each check that still suspends, and the latest pass that lapsed" {
  passes = [
    taken("road manual long", 3),
    taken("road manual tanker", 4),
    taken("road manual long", 2),
  ]
  failures = [
    taken("yard manual", 1),
    taken("yard long", 5),
    taken("yard tanker", 6),
    taken("road", 7),
  ]
  history = History { ..history_of(passes, failures), now: on_day(100) }
  expect Standing(history).reasons_against(combination("road manual long")) == [
    Reason { kind: :suspended, features: ["yard", "long"], assessment: "day 5" },
    Reason { kind: :suspended, features: ["road"], assessment: "day 7" },
    Reason { kind: :lapsed, features: ["road", "manual", "long"], assessment: "day 3" },
  ]
}
