// What a student has done, and the school's rules about it in their plainest form. The rules here
// never run. clearance.stet is proved to agree with them.
import ./difficulty { Combination, Difficulty }

pub data Check { id: Text, at: Moment, combination: Combination }

pub data History { passes: List<Check>, failures: List<Check> }

// A pass at the same moment as the failure isn't later, so a tie leaves the student suspended.
pub spec fn History.has_made_good(self, failure: Check) -> Bool {
  any pass in @passes {
    pass.at > failure.at and pass.combination.difficulty.covers(failure.combination.difficulty)
  }
}

pub spec fn History.suspends(self, wanted: Difficulty) -> Bool {
  any failure in @failures {
    wanted.covers(failure.combination.difficulty) and not @has_made_good(failure)
  }
}

pub spec fn History.supports(self, wanted: Difficulty) -> Bool {
  any pass in @passes { pass.combination.difficulty.covers(wanted) }
}

pub spec fn History.clears(self, wanted: Difficulty) -> Bool {
  @supports(wanted) and not @suspends(wanted)
}
