import ./samples { combination, taken }

fn answer(history: History, wanted: Str) -> Text {
  reasons = Standing(history).reasons_against(combination(wanted))
  if reasons.is_empty() { return "cleared" }
  reasons.map(reason => "{reason.kind.name}: {reason.features.join(" ")}").join(", ")
}

fn history_of(passes: [Check], failures: [Check] = []) -> History { History { passes, failures } }

expect answer(history_of([]), "yard automatic short") == "not_passed: yard automatic short"
expect answer(history_of([]), "yard") == "not_passed: yard"

test "a pass clears what is no harder in any respect" {
  history = history_of([taken("escorted automatic long", 0)])
  expect answer(history, "escorted automatic long") == "cleared"
  expect answer(history, "yard automatic short") == "cleared"
  expect answer(history, "yard automatic") == "cleared"
  expect answer(history, "yard automatic tanker") == "not_passed: tanker"
  expect answer(history, "road manual short") == "not_passed: road manual"
}

test "two easier passes don't add up, and the refusal names what the closest one lacks" {
  history = history_of([taken("yard manual short", 0), taken("road automatic long", 1)])
  expect Standing(history).reasons_against(combination("road manual long"))
    == [Reason { kind: :not_passed, features: ["manual"], assessment: "day 1" }]
}

test "a failed check suspends that combination and the harder ones, and nothing else" {
  history = history_of([taken("road manual long", 0)], [taken("escorted automatic long", 1)])
  expect answer(history, "escorted automatic long") == "suspended: escorted automatic long"
  expect answer(history, "road manual long") == "suspended: escorted automatic long"
  expect answer(history, "yard manual long") == "cleared"
  expect answer(history, "road manual short") == "cleared"
  expect answer(history, "road automatic long tanker")
    == "suspended: escorted automatic long, not_passed: tanker"
}

fn answer_after_retests(retests: List<Check>) -> Text {
  passes = retests + [taken("road manual long", 0)]
  answer(history_of(passes, [taken("yard manual long", 5)]), "road manual long")
}

test "only one later pass that is at least as hard ends a suspension" {
  suspended = "suspended: yard manual long"
  expect answer_after_retests([taken("yard manual long", 6)]) == "cleared"
  expect answer_after_retests([taken("yard manual long", 5)]) == suspended
  expect answer_after_retests([taken("road manual short", 6), taken("road automatic long", 7)])
    == suspended
}
