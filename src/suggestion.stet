// Chooses the assessment that would lift the most restrictions.
import ./clearance { Standing }
import ./difficulty { Difficulty }
import ./history { History }

spec fn would_lift(history: History, test: Difficulty, wanted: Difficulty) -> Bool {
  not history.clears(wanted) and history.would_clear(test, wanted)
}

spec fn gain(history: History, test: Difficulty, options: [Difficulty]) -> Int {
  options.count(wanted => would_lift(history, test, wanted))
}

pub fn lifts(standing: Standing, test: Difficulty, wanted: Difficulty) -> Bool {
  claim result == would_lift(standing.history, test, wanted)

  not standing.clears(wanted) and test.covers(standing.remedy(wanted))
}

// Each option is both something to drive and something to be assessed in. This returns the position
// of the best assessment, the easiest if several tie, or none if nothing is restricted.
pub fn best(standing: Standing, options: [Difficulty]) -> Size? {
  claim (result is none) == every option in options { standing.history.clears(option) }
  claim if result is some(chosen) {
    chosen < options.size and every other in options {
      gain(standing.history, other, options) <= gain(standing.history, options[chosen], options)
    }
  }

  remedies =
    options.filter(option => not standing.clears(option)).map(option => standing.remedy(option))
  if remedies.is_empty() { return none }

  prove every test in options {
    remedies.count(remedy => test.covers(remedy)) == gain(standing.history, test, options)
  }

  options.find_max_by(test => {
    (remedies.count(remedy => test.covers(remedy)), -test.level.rank, -test.skills.count())
  })
}
