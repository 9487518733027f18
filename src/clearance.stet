// Decides what a student is cleared for, and explains each refusal.
import json { Json }
import ./difficulty { Combination, Difficulty, Level }
import ./history { Check, Drive, History, is_backdated, is_made_good, longest_gap }
import ./refusals

pub type ReasonKind = not_passed | suspended | lapsed

// `assessment` is the pass that came closest, the check that was failed or the pass that lapsed.
pub data Reason { kind: ReasonKind, features: List<Text>, assessment: Text? }
pub Reason is Json

// A student's history, made ready to answer many questions.
pub type Standing { pub readonly history: History, open_failures: List<Check> }
  claim identical(
    @open_failures,
    @history.failures.filter(failure => not @history.has_made_good(failure)),
  )

pub fn Standing.new(take history: History) -> Standing {
  claim identical(result.history, history)

  Standing { open_failures: open_failures(history.failures, history.passes), history }
}

// The failures that no pass has made good.
pub fn open_failures(failures: [Check], passes: [Check]) -> List<Check> {
  claim identical(result, failures.filter(failure => not is_made_good(failure, passes)))

  failures.filter(failure => not has_retest(failure, passes))
}

fn has_retest(failure: Check, passes: [Check]) -> Bool {
  claim result == is_made_good(failure, passes)

  failed = failure.combination.difficulty
  passes.any(pass => is_later(pass, failure) and pass.combination.difficulty.covers(failed))
}

fn is_later(pass: Check, failure: Check) -> Bool {
  is_dated_later = pass.at > failure.at
  if pass.id > failure.id { return is_dated_later or pass.at == pass.recorded_at }
  is_dated_later and pass.at < failure.recorded_at and failure.recorded_at - failure.at > 1m
}

pub fn Standing.clears(self, wanted: Difficulty) -> Bool {
  claim result == @history.clears(wanted)

  not @open_failures.any(failure => wanted.covers(failure.combination.difficulty))
    and @supports(wanted)
}

fn Standing.supports(self, wanted: Difficulty) -> Bool {
  claim result == @history.supports(wanted)

  @supports_from(:road, wanted)
    or @supports_from(:escorted, wanted)
    or @supports_from(:yard, wanted)
}

// Passes at one level survive the same gap, so the drives are read once for all of them.
fn Standing.supports_from(self, level: Level, wanted: Difficulty) -> Bool {
  claim result == any pass in @history.passes {
    is_cover_at(pass, level, wanted) and @history.is_current(pass, wanted)
  }

  if not @history.passes.any(pass => is_cover_at(pass, level, wanted)) { return false }

  allowed = @gap_allowed(level, wanted.level)
  since = in_practice_since(@history, wanted, allowed)
  @history.passes.any(pass => is_cover_at(pass, level, wanted) and since - pass.at <= allowed)
}

fn Standing.gap_allowed(self, passed: Level, wanted: Level) -> Duration {
  claim if wanted.rank <= passed.rank { result == longest_gap(@history.max_gap, passed, wanted) }

  @history.max_gap * (1 + passed.rank - wanted.rank)
}

fn is_cover_at(pass: Check, level: Level, wanted: Difficulty) -> Bool {
  pass.combination.difficulty.level == level and pass.combination.difficulty.covers(wanted)
}

// The start of the run of drives, each at least as hard as `wanted`, that reaches the present with
// no gap over `allowed`. If there's no such run, it's the present.
fn in_practice_since(history: History, wanted: Difficulty, allowed: Duration) -> Moment {
  claim result <= history.now and not history.drove_before(result, allowed, wanted)
  claim every moment: Moment {
    if result < moment <= history.now { history.drove_before(moment, allowed, wanted) }
  }

  var since = history.now
  for drive in reverse history.drives {
    if since - drive.at > allowed { break }
    if drive.at < since and drive.difficulty.covers(wanted) { since = drive.at }
  }

  since
}

// Every reason to refuse. The student is cleared if there are none.
pub fn Standing.reasons_against(self, wanted: Combination) -> List<Reason> {
  claim result.is_empty() == @history.clears(wanted.difficulty)
  claim refusals.explain(result, @history, wanted)
  claim every reason in result { not reason.features.is_empty() }

  // Whoever is cleared has shown every one of these features in a single assessment.
  claim if result.is_empty() {
    any pass in @history.passes {
      every feature in wanted.features { pass.combination.difficulty.covers(feature.difficulty) }
    }
  }

  // Nobody is cleared who failed at this or something easier, and has passed nothing since.
  claim every failure in @history.failures {
    if result.is_empty() and wanted.difficulty.covers(failure.combination.difficulty) {
      any pass in @history.passes {
        pass.at > failure.at or (pass.id > failure.id and pass.at == pass.recorded_at)
      }
    }
  }

  // No pass that's already on the record makes good a failure that has just happened, and nor does
  // one that the clock has yet to reach.
  claim every failure in @history.failures {
    if result.is_empty() and wanted.difficulty.covers(failure.combination.difficulty) {
      any pass in @history.passes {
        pass.id > failure.id or (is_backdated(failure) and pass.at < failure.recorded_at)
      }
    }
  }

  var reasons = @open_failures
    .filter(failure => wanted.difficulty.covers(failure.combination.difficulty))
    .map(suspension)
  if not @supports(wanted.difficulty) { reasons.push(@lapse(wanted) else @missing_pass(wanted)) }
  reasons
}

fn suspension(failure: Check) -> Reason {
  Reason { kind: :suspended, features: failure.combination.names(), assessment: failure.id }
}

// For a combination that no current pass supports, names what was missing from the closest drive in
// the gap. Returns none if no pass ever covered it.
fn Standing.lapse(self, wanted: Combination) -> Reason? {
  claim (result is none)
    == every pass in @history.passes { not pass.combination.difficulty.covers(wanted.difficulty) }
  claim if result is some(reason) { not reason.features.is_empty() }
  claim if result is some(reason) and not @history.supports(wanted.difficulty) {
    refusals.names_lapse(reason, @history, wanted)
  }

  covering = @history.passes.filter(pass => pass.combination.difficulty.covers(wanted.difficulty))
  latest = try covering.max_by(pass => pass.at)
  allowed = @gap_allowed(latest.combination.difficulty.level, wanted.difficulty.level)
  gap_end = in_practice_since(@history, wanted.difficulty, allowed)
  in_gap = @history.drives.filter(drive => drive.at < gap_end and gap_end - drive.at <= allowed)
  features = unpractised(wanted, in_gap)
  prove refusals.is_latest_cover(latest, @history, wanted.difficulty)

  // The last long gap ends where the present run of practice begins.
  prove refusals.ends_last_gap(gap_end, @history, allowed, wanted.difficulty)
  prove if not @history.is_current(latest, wanted.difficulty) {
    gap_end - latest.at > allowed and refusals.names_last_gap(features, @history, latest, wanted)
  }

  Reason { kind: :lapsed, features, assessment: latest.id }
}

fn unpractised(wanted: Combination, drives: [Drive]) -> List<Text> {
  claim refusals.names_closest_drive(result, drives, wanted)
  claim result.is_empty() == any drive in drives { drive.difficulty.covers(wanted.difficulty) }

  closest = drives.min_by(drive => wanted.beyond(drive.difficulty).size) else return wanted.names()
  wanted.beyond(closest.difficulty)
}

fn Standing.missing_pass(self, wanted: Combination) -> Reason {
  claim refusals.names_closest_pass(result, @history.passes, wanted)

  closest = @history.passes.min_by(pass => wanted.beyond(pass.combination.difficulty).size)
    else return Reason { kind: :not_passed, features: wanted.names(), assessment: none }

  features = wanted.beyond(closest.combination.difficulty)
  Reason { kind: :not_passed, features, assessment: closest.id }
}

// The easiest assessment that would clear the student for `wanted`.
pub fn Standing.remedy(self, wanted: Difficulty) -> Difficulty {
  claim every test: Difficulty { test.covers(result) == @history.would_clear(test, wanted) }

  if not @supports(wanted) { return wanted }

  var remedy = Combination(:yard).difficulty
  for at, failure in @open_failures {
    invariant every test: Difficulty {
      test.covers(remedy) == every done in @open_failures[..at] {
        if wanted.covers(done.combination.difficulty) { test.covers(done.combination.difficulty) }
      }
    }

    failed = failure.combination.difficulty
    if wanted.covers(failed) { remedy.raise_to(failed) }
  }

  remedy
}
