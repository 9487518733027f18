// What a student has done, and the school's rules about it in their plainest form. The spec
// functions never run. clearance.stet is proved to agree with them.
import ./difficulty { Combination, Difficulty, Level }

// Ids are in the order that checks were recorded, whatever the clock said.
pub data Check { id: Text, at: Moment, recorded_at: Moment, combination: Combination }

// A time when the student was given keys that haven't come back undriven.
pub data Drive { at: Moment, difficulty: Difficulty }

pub data History {
  passes: List<Check>,
  failures: List<Check>,
  drives: List<Drive>,
  max_gap: Duration,
  now: Moment,
} where max_gap > 0s, every i in 1..drives.size { drives[i - 1].at <= drives[i].at }

// The longest gap that a pass survives: one period at its own level, two at the level below, and
// three at the level below that.
pub spec fn longest_gap(period: Duration, passed: Level, wanted: Level) -> Duration {
  match (passed, wanted) {
    (:road, :yard) => period * 3
    (:road, :escorted) | (:escorted, :yard) => period * 2
    else => period
  }
}

// The store's time can be up to a minute ahead of the clock, so a smaller difference shows nothing.
pub spec fn is_backdated(check: Check) -> Bool { check.recorded_at - check.at > 1m }

// Dates alone can't tell, since the clock may have been set back. A pass that was recorded as it
// happened came after every failure on the record. And a pass that was still in the future when a
// failure was recorded has a date that can't be trusted. Any doubt leaves the student suspended.
pub spec fn came_after(pass: Check, failure: Check) -> Bool {
  if pass.id > failure.id {
    pass.at == pass.recorded_at or pass.at > failure.at
  } else {
    is_backdated(failure) and failure.at < pass.at < failure.recorded_at
  }
}

pub spec fn is_made_good(failure: Check, passes: [Check]) -> Bool {
  any pass in passes {
    came_after(pass, failure) and pass.combination.difficulty.covers(failure.combination.difficulty)
  }
}

pub spec fn History.has_made_good(self, failure: Check) -> Bool { is_made_good(failure, @passes) }

pub spec fn History.suspends(self, wanted: Difficulty) -> Bool {
  any failure in @failures {
    wanted.covers(failure.combination.difficulty) and not @has_made_good(failure)
  }
}

// Whether the student drove something at least this hard in the `period` before `moment`.
pub spec fn History.drove_before(
  self,
  moment: Moment,
  period: Duration,
  wanted: Difficulty,
) -> Bool {
  any drive in @drives {
    drive.at < moment and moment - drive.at <= period and drive.difficulty.covers(wanted)
  }
}

// Whether there has been no moment since the pass at which the student had gone too long without
// driving something as hard as `wanted`.
pub spec fn History.is_current(self, pass: Check, wanted: Difficulty) -> Bool {
  allowed = longest_gap(@max_gap, pass.combination.difficulty.level, wanted.level)
  every moment: Moment {
    if moment <= @now and moment - pass.at > allowed { @drove_before(moment, allowed, wanted) }
  }
}

pub spec fn History.supports(self, wanted: Difficulty) -> Bool {
  any pass in @passes {
    pass.combination.difficulty.covers(wanted) and @is_current(pass, wanted)
  }
}

pub spec fn History.clears(self, wanted: Difficulty) -> Bool {
  @supports(wanted) and not @suspends(wanted)
}

// Nobody drives alone on the road who hasn't passed or driven something as hard in the last period.
pub proof fn the_road_takes_recent_practice(history: History, wanted: Difficulty) {
  require wanted.level is :road, history.clears(wanted)

  claim history.drove_before(history.now, history.max_gap, wanted) or any pass in history.passes {
    history.now - pass.at <= history.max_gap and pass.combination.difficulty.covers(wanted)
  }
}

// Nobody loses a pass to a gap until a whole period has gone by.
pub proof fn a_fresh_pass_counts(history: History, wanted: Difficulty) {
  require any pass in history.passes {
    history.now - pass.at <= history.max_gap and pass.combination.difficulty.covers(wanted)
  }

  claim history.supports(wanted)
}

// Nobody is refused something easier than what they're cleared for.
pub proof fn easier_is_cleared_too(history: History, hard: Difficulty, easy: Difficulty) {
  require history.clears(hard), hard.covers(easy)

  claim history.clears(easy)
}

// Neither waiting nor more driving brings back a clearance that was lost.
pub proof fn only_a_pass_restores(earlier: History, later: History, wanted: Difficulty) {
  require identical(later.passes, earlier.passes), later.max_gap == earlier.max_gap
  require later.now >= earlier.now
  require every drive in later.drives {
    drive.at >= earlier.now or any known in earlier.drives { identical(known, drive) }
  }

  claim if not earlier.supports(wanted) { not later.supports(wanted) }
}

// Whether passing `test` next would leave the student cleared for `wanted`.
pub spec fn History.would_clear(self, test: Difficulty, wanted: Difficulty) -> Bool {
  (test.covers(wanted) or @supports(wanted)) and every failure in @failures {
    if wanted.covers(failure.combination.difficulty) and not @has_made_good(failure) {
      test.covers(failure.combination.difficulty)
    }
  }
}

pub proof fn would_clear_comes_true(
  before: History,
  after: History,
  pass: Check,
  wanted: Difficulty,
) {
  require identical(after, History { ..before, passes: after.passes })
  require identical(after.passes, before.passes + [pass])
  require pass.at >= before.now,
    every failure in before.failures {
      pass.id > failure.id and (pass.at == pass.recorded_at or pass.at > failure.at)
    }

  claim after.clears(wanted) == before.would_clear(pass.combination.difficulty, wanted)
}
