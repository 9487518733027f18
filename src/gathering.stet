// What it means for a history to be a student's stored records, and the proof that such a history
// clears just what key_rules.stet says that those records do. None of this runs.
import ./difficulty { Difficulty }
import ./history { Check, Drive, History, is_made_good }
import ./key_rules { counts_as, is_as_hard, is_drive }
import ./rankings { Ranking }
import ./records { KeyRequest, Outcome, Outing }
import ./state { State }

pub spec fn is_history_of(history: History, state: State, ranking: Ranking, student: Text) -> Bool {
  ranking.features == state.all_features()
    and history.max_gap == 24h * state.policy.max_gap_days
    and are_checks_of(history.passes, :passed, state, ranking, student)
    and are_checks_of(history.failures, :failed, state, ranking, student)
    and are_drives_of(history.drives, state, ranking, student)
}

// These are all of the student's unvoided assessments with this outcome, and nobody else's.
pub spec fn are_checks_of(
  checks: [Check],
  outcome: Outcome,
  state: State,
  ranking: Ranking,
  student: Text,
) -> Bool {
  are_saved_checks(checks, outcome, state, ranking, student) and every id: Text {
    if state.assessments.row((student, id)) is some(saved) and counts_as(saved, outcome) {
      any check in checks { check.id == id }
    }
  }
}

pub spec fn are_saved_checks(
  checks: [Check],
  outcome: Outcome,
  state: State,
  ranking: Ranking,
  student: Text,
) -> Bool {
  every check in checks {
    state.assessments.row((student, check.id)) is some(saved)
      and counts_as(saved, outcome)
      and check.at == saved.taken_at
      and check.recorded_at == saved.recorded_at
      and ranking.describes(check.combination, saved.outing.level, saved.outing.features)
  }
}

// These are all of the student's requests that count as drives, and nobody else's.
pub spec fn are_drives_of(drives: [Drive], state: State, ranking: Ranking, student: Text) -> Bool {
  are_saved = every drive in drives { is_saved_drive(drive, state, ranking, student) }
  are_saved and every id: Text {
    if state.key_requests.row((student, id)) is some(asked) and is_drive(state, student, id) {
      any drive in drives { is_drive_of(drive, asked, ranking) }
    }
  }
}

pub spec fn is_saved_drive(drive: Drive, state: State, ranking: Ranking, student: Text) -> Bool {
  any id: Text {
    state.key_requests.row((student, id)) is some(asked)
      and is_drive(state, student, id)
      and is_drive_of(drive, asked, ranking)
  }
}

pub spec fn is_drive_of(drive: Drive, asked: KeyRequest, ranking: Ranking) -> Bool {
  drive.at == asked.at and measures(ranking, drive.difficulty, asked.outing)
}

spec fn measures(ranking: Ranking, difficulty: Difficulty, outing: Outing) -> Bool {
  ranking.measures(difficulty, outing.level, outing.features)
}

pub proof fn clears_the_same(
  history: History,
  state: State,
  ranking: Ranking,
  student: Text,
  wanted: Difficulty,
  outing: Outing,
) {
  require is_history_of(history, state, ranking, student), measures(ranking, wanted, outing)

  claim history.clears(wanted) == key_rules.clears(state, student, outing, history.now)

  suspends_the_same(history, state, ranking, student, wanted, outing)
  supports_the_same(history, state, ranking, student, wanted, outing)
}

proof fn covers_the_same(state: State, ranking: Ranking, wanted: Difficulty, outing: Outing) {
  require ranking.features == state.all_features(), measures(ranking, wanted, outing)

  claim every other: Difficulty {
    every saved: Outing {
      if measures(ranking, other, saved) {
        other.covers(wanted) == is_as_hard(state, saved, outing)
          and wanted.covers(other) == is_as_hard(state, outing, saved)
      }
    }
  } by {
    // The lemma is needed once in each direction.
    ranking.covering_follows_the_lists(other, saved.features, wanted, outing.features)
    ranking.covering_follows_the_lists(wanted, outing.features, other, saved.features)
  }
}

proof fn suspends_the_same(
  history: History,
  state: State,
  ranking: Ranking,
  student: Text,
  wanted: Difficulty,
  outing: Outing,
) {
  require is_history_of(history, state, ranking, student), measures(ranking, wanted, outing)

  claim history.suspends(wanted) == key_rules.suspends(state, student, outing)

  covers_the_same(state, ranking, wanted, outing)
  made_good_the_same(history.passes, history.failures, state, ranking, student)
}

pub proof fn made_good_the_same(
  passes: [Check],
  failures: [Check],
  state: State,
  ranking: Ranking,
  student: Text,
) {
  require ranking.features == state.all_features()
  require are_checks_of(passes, :passed, state, ranking, student)
  require are_checks_of(failures, :failed, state, ranking, student)

  claim every failure in failures {
    if state.assessments.row((student, failure.id)) is some(saved) {
      is_made_good(failure, passes) == key_rules.has_made_good(state, student, failure.id, saved)
    }
  } by {
    if state.assessments.row((student, failure.id)) is some(saved) {
      covers_the_same(state, ranking, failure.combination.difficulty, saved.outing)
    }
  }
}

proof fn supports_the_same(
  history: History,
  state: State,
  ranking: Ranking,
  student: Text,
  wanted: Difficulty,
  outing: Outing,
) {
  require is_history_of(history, state, ranking, student), measures(ranking, wanted, outing)

  claim history.supports(wanted) == key_rules.supports(state, student, outing, history.now)

  covers_the_same(state, ranking, wanted, outing)

  // The drives are the saved ones, so the gaps between them are the same.
  prove every moment: Moment {
    every period: Duration {
      history.drove_before(moment, period, wanted)
        == key_rules.drove_before(state, student, moment, period, outing)
    }
  }

  prove every pass in history.passes {
    if state.assessments.row((student, pass.id)) is some(saved) {
      history.is_current(pass, wanted)
        == key_rules.is_current(state, student, saved, outing, history.now)
    }
  }
}
