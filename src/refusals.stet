// What a refusal has to say. The spec functions never run. clearance.stet is proved to agree with
// them.
import ./clearance { Reason }
import ./difficulty { Combination, Difficulty }
import ./history { Check, Drive, History, longest_gap }

pub spec fn all_of(combination: Combination) -> [Text] {
  combination.features.map(feature => feature.name)
}

// The features of `wanted` in which `shown` was too easy.
pub spec fn lacking(wanted: Combination, shown: Difficulty) -> [Text] {
  wanted.features
    .filter(feature => not shown.covers(feature.difficulty))
    .map(feature => feature.name)
}

// The failed checks that stand in the way of `wanted`.
pub spec fn suspending(history: History, wanted: Difficulty) -> [Check] {
  history.failures
    .filter(failure => not history.has_made_good(failure))
    .filter(failure => wanted.covers(failure.combination.difficulty))
}

// There's one reason for each check that suspends the student, one more if no pass supports them,
// and no others.
pub spec fn explain(reasons: [Reason], history: History, wanted: Combination) -> Bool {
  failures = suspending(history, wanted.difficulty)
  ends_rightly = if history.supports(wanted.difficulty) {
    reasons.size == failures.size
  } else {
    reasons.size == failures.size + 1
      and names_want_of_pass(reasons[failures.size], history, wanted)
  }

  ends_rightly and every i, failure in failures { names_failure(reasons[i], failure) }
}

pub spec fn names_failure(reason: Reason, failure: Check) -> Bool {
  reason.kind is :suspended
    and reason.assessment == failure.id
    and reason.features == all_of(failure.combination)
}

spec fn names_want_of_pass(reason: Reason, history: History, wanted: Combination) -> Bool {
  if history.passes.any(pass => pass.combination.difficulty.covers(wanted.difficulty)) {
    names_lapse(reason, history, wanted)
  } else {
    names_closest_pass(reason, history.passes, wanted)
  }
}

// It names what the closest pass lacked, or everything if there's no pass.
pub spec fn names_closest_pass(reason: Reason, passes: [Check], wanted: Combination) -> Bool {
  if reason.kind is not :not_passed { return false }
  if passes.is_empty() {
    return reason.assessment is none and reason.features == all_of(wanted)
  }

  any closest in passes {
    reason.assessment == closest.id
      and reason.features == lacking(wanted, closest.combination.difficulty)
  }
    and every pass in passes {
      reason.features.size <= lacking(wanted, pass.combination.difficulty).size
    }
}

// It names the latest pass that was hard enough, and what went unpractised in its last long gap.
pub spec fn names_lapse(reason: Reason, history: History, wanted: Combination) -> Bool {
  reason.kind is :lapsed and any pass in history.passes {
    reason.assessment == pass.id
      and is_latest_cover(pass, history, wanted.difficulty)
      and names_last_gap(reason.features, history, pass, wanted)
  }
}

pub spec fn is_latest_cover(pass: Check, history: History, wanted: Difficulty) -> Bool {
  pass.combination.difficulty.covers(wanted) and every other in history.passes {
    if other.combination.difficulty.covers(wanted) { other.at <= pass.at }
  }
}

pub spec fn names_last_gap(
  features: [Text],
  history: History,
  pass: Check,
  wanted: Combination,
) -> Bool {
  period = longest_gap(history.max_gap, pass.combination.difficulty.level, wanted.difficulty.level)
  any end: Moment {
    ends_last_gap(end, history, period, wanted.difficulty)
      and end - pass.at > period
      and names_closest_drive(features, drives_before(history, end, period), wanted)
  }
}

pub spec fn ends_last_gap(
  end: Moment,
  history: History,
  period: Duration,
  wanted: Difficulty,
) -> Bool {
  end <= history.now and not history.drove_before(end, period, wanted) and every moment: Moment {
    if end < moment <= history.now { history.drove_before(moment, period, wanted) }
  }
}

pub spec fn drives_before(history: History, end: Moment, period: Duration) -> [Drive] {
  history.drives.filter(drive => drive.at < end and end - drive.at <= period)
}

// These are what the closest drive lacked, or everything if there was no drive.
pub spec fn names_closest_drive(features: [Text], drives: [Drive], wanted: Combination) -> Bool {
  if drives.is_empty() { return features == all_of(wanted) }

  any closest in drives { features == lacking(wanted, closest.difficulty) }
    and every drive in drives { features.size <= lacking(wanted, drive.difficulty).size }
}
