import ./difficulty { Level }
import ./samples { combination, history_of, taken }

fn suggested(history: History, options: [Str]) -> Str {
  difficulties = options.map(option => combination(option).difficulty)
  options[best(Standing(history), difficulties) else return "nothing"]
}

test "the suggestion counts only what is still restricted" {
  options = ["yard automatic tanker", "yard manual long", "yard manual short"]
  long = taken("yard manual long", 0)
  expect suggested(history_of([]), options) == "yard manual long"
  expect suggested(history_of([long]), options) == "yard automatic tanker"
  expect suggested(history_of([long, taken("road manual tanker", 1)]), options) == "nothing"
  expect suggested(history_of([]), []) == "nothing"
}

test "a suspended student is sent to the easiest test that ends every suspension" {
  options = ["road manual long", "yard manual long", "yard manual short", "yard automatic long"]
  passes = [taken("road manual long", 0)]
  failures = [taken("yard manual short", 1), taken("yard automatic long", 2)]
  expect suggested(history_of(passes, failures[..1]), options) == "yard manual short"
  expect suggested(history_of(passes, failures), options) == "yard manual long"
}

type Gearbox = automatic | manual
type Trailer = short | long | tanker

test "the search picks what comparing every pair would, and the easiest in a tie" (
  drawn: [(Level, Gearbox, Trailer)],
) {
  options = drawn.map(((level, gearbox, trailer)) => {
    combination("{level.name} {gearbox.name} {trailer.name}").difficulty
  })

  standing = Standing(history_of([taken("road manual long", 0)], [taken("yard manual short", 1)]))
  gains = options.map(test => options.count(wanted => lifts(standing, test, wanted)))
  scores =
    List.filled_by(options.size, i => (-gains[i], options[i].level.rank, options[i].skills.count()))
  expected = if gains.any(count => count > 0) { scores.min() } else { none }
  expect best(standing, options).map(position => scores[position]) == expected
}
