// Decides what a student is cleared for, and explains each refusal.
import json { Json }
import ./difficulty { Combination, Difficulty }
import ./history { Check, History }

pub type ReasonKind = not_passed | suspended

// `assessment` is the pass that came closest, or the check that was failed.
pub data Reason { kind: ReasonKind, features: List<Text>, assessment: Text? }
pub Reason is Json

// A student's history, made ready to answer many questions.
pub type Standing { pub readonly history: History, open_failures: List<Check> }
  claim every failure in @open_failures {
    not @history.has_made_good(failure)
      and any known in @history.failures { identical(known, failure) }
  }
  claim every failure in @history.failures {
    @history.has_made_good(failure) or any open in @open_failures { identical(open, failure) }
  }

pub fn Standing.new(take history: History) -> Standing {
  claim identical(result.history, history)

  open_failures = history.failures.filter(failure => not is_made_good(failure, history.passes))
  Standing { history, open_failures }
}

fn is_made_good(failure: Check, passes: [Check]) -> Bool {
  failed = failure.combination.difficulty
  passes.any(pass => pass.at > failure.at and pass.combination.difficulty.covers(failed))
}

pub fn Standing.clears(self, wanted: Difficulty) -> Bool {
  claim result == @history.clears(wanted)

  @supports(wanted)
    and not @open_failures.any(failure => wanted.covers(failure.combination.difficulty))
}

fn Standing.supports(self, wanted: Difficulty) -> Bool {
  claim result == @history.supports(wanted)

  @history.passes.any(pass => pass.combination.difficulty.covers(wanted))
}

// Every reason to refuse. The student is cleared if there are none.
pub fn Standing.reasons_against(self, wanted: Combination) -> List<Reason> {
  claim result.is_empty() == @history.clears(wanted.difficulty)
  claim every reason in result { not reason.features.is_empty() }

  // Whoever is cleared has shown every one of these features in a single assessment.
  claim if result.is_empty() {
    any pass in @history.passes {
      every feature in wanted.features { pass.combination.difficulty.covers(feature.difficulty) }
    }
  }

  // Nobody is cleared who failed at this or something easier, and has passed nothing since.
  claim every failure in @history.failures {
    if result.is_empty() and wanted.difficulty.covers(failure.combination.difficulty) {
      any pass in @history.passes { pass.at > failure.at }
    }
  }

  var reasons = @open_failures
    .filter(failure => wanted.difficulty.covers(failure.combination.difficulty))
    .map(suspension)
  if not @supports(wanted.difficulty) { reasons.push(@missing_pass(wanted)) }
  reasons
}

fn suspension(failure: Check) -> Reason {
  Reason { kind: :suspended, features: failure.combination.names(), assessment: failure.id }
}

fn Standing.missing_pass(self, wanted: Combination) -> Reason {
  closest = @history.passes.min_by(pass => wanted.beyond(pass.combination.difficulty).size)
    else return Reason { kind: :not_passed, features: wanted.names(), assessment: none }

  features = wanted.beyond(closest.combination.difficulty)
  Reason { kind: :not_passed, features, assessment: closest.id }
}
