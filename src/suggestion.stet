// Chooses the assessment that would lift the most restrictions.
import ./clearance { Standing }
import ./difficulty { Difficulty }
import ./history { History }

spec fn would_lift(history: History, test: Difficulty, wanted: Difficulty) -> Bool {
  not history.clears(wanted) and history.would_clear(test, wanted)
}

spec fn gain(history: History, test: Difficulty, options: [Difficulty]) -> Int {
  options.count(wanted => would_lift(history, test, wanted))
}

pub fn lifts(standing: Standing, test: Difficulty, wanted: Difficulty) -> Bool {
  claim result == would_lift(standing.history, test, wanted)

  not standing.clears(wanted) and test.covers(standing.remedy(wanted))
}

// Each option is both something to drive and something to be assessed in. This returns the position
// of the best assessment, the easiest if several tie, or none if nothing is restricted.
pub fn best(standing: Standing, options: [Difficulty]) -> Size? {
  claim (result is none) == every option in options { standing.history.clears(option) }
  claim if result is some(chosen) {
    chosen < options.size and every other in options {
      gain(standing.history, other, options) <= gain(standing.history, options[chosen], options)
    }
  }

  remedies =
    options.filter(option => not standing.clears(option)).map(option => standing.remedy(option))
  if remedies.is_empty() { return none }

  prove every test in options {
    remedies.count(remedy => test.covers(remedy)) == gain(standing.history, test, options)
  }

  borrowed = remedies.map(difficulty => Remedy { difficulty })
  prove every test in options {
    count_covered(test, borrowed) == remedies.count(remedy => test.covers(remedy))
  }

  order = alike_together(options)
  tests = order.map(position => options[position])
  prove every option in options {
    any test in tests { identical(test, option) }
  }

  search(tests, borrowed, at_least: 0).map(choice => order[choice.position])
}

// The options' positions, in an order that puts similar ones side by side.
fn alike_together(options: [Difficulty]) -> List<Size> {
  claim every position in result { position < options.size }
  claim every position in 0..options.size { result.has(position) }

  var order = List.filled_by(options.size, position => Size(position))
  order.sort_by(position => (options[position].level.rank, options[position].skills.key()))
  order
}

// This borrows, so that lists of them are cheap to filter.
data Remedy { difficulty: read Difficulty }

fn count_covered(test: Difficulty, remedies: [Remedy]) -> Int {
  remedies.count(remedy => test.covers(remedy.difficulty))
}

data Choice { position: Size, covered: Int }

// Finds the test that covers the most remedies, or none if that's fewer than `at_least`. A large
// school has too many pairs to compare, but neighboring tests are alike. So this settles the
// remedies that all of the tests cover or none does, and passes only the rest on to each half.
fn search(tests: [Difficulty], remedies: [Remedy], at_least: Int) -> Choice? {
  require not tests.is_empty()
  claim if result is some(choice) {
    choice.position < tests.size
      and at_least <= choice.covered
      and choice.covered == count_covered(tests[choice.position], remedies)
      and every test in tests { count_covered(test, remedies) <= choice.covered }
  } else {
    every test in tests { count_covered(test, remedies) < at_least }
  }

  if tests.size == 1 {
    covered = count_covered(tests[0], remedies)
    return if covered < at_least { none } else { Choice { position: 0, covered } }
  }

  (settled, unsettled) = settle(tests, remedies)
  needed = at_least - settled
  if unsettled.size < needed { return none }

  middle = tests.size / 2

  // allow(may-not-terminate): each call has half as many tests.
  var leader = search(tests[..middle], unsettled, needed)
  if search(tests[middle..], unsettled, leader?.covered else needed) is some(found) {
    rival = Choice { ..found, position: middle + found.position }
    stays = leader is some(first)
      and first.covered == rival.covered
      and effort(tests[first.position]) <= effort(tests[rival.position])
    if not stays { leader = rival }
  }

  leader.map(choice => Choice { ..choice, covered: settled + choice.covered })
}

fn effort(test: Difficulty) -> (Int, Int) { (test.level.rank, test.skills.count()) }

// Counts the remedies that all of the tests cover, and lists those that only some of them might.
fn settle(tests: [Difficulty], remedies: [Remedy]) -> (Int, List<Remedy>) {
  require not tests.is_empty()
  claim every test in tests {
    count_covered(test, remedies) == result.0 + count_covered(test, result.1)
  }

  (floor, ceiling) = bounds(tests)
  unsettled = remedies.filter(
    remedy => ceiling.covers(remedy.difficulty) and not floor.covers(remedy.difficulty)
  )
  (count_covered(floor, remedies), unsettled)
}

fn bounds(tests: [Difficulty]) -> (Difficulty, Difficulty) {
  require not tests.is_empty()
  claim every test in tests { test.covers(result.0) and result.1.covers(test) }

  var floor = tests[0], ceiling = tests[0]
  for test in tests {
    floor.lower_to(test)
    ceiling.raise_to(test)
  }

  (floor, ceiling)
}
