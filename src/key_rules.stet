// The rule for every saved answer to a request for keys. It restates history.stet for the stored
// rows and the names of features, and never runs. `State.rules` has it proved for every route.
import ./clearance { Reason }
import ./difficulty { Combination }
import ./gathering
import ./hardness
import ./history { History, longest_gap }
import ./rankings { Ranking }
import ./records { Assessment, KeyRequest, Outcome, Outing, RecordKey }
import ./refusals
import ./state { State }

pub spec fn is_as_hard(state: State, hard: Outing, easy: Outing) -> Bool {
  hardness.is_as_high(hard.level, easy.level)
    and every name in easy.features { hardness.shows(state.all_features(), hard.features, name) }
}

pub spec fn counts_as(assessment: Assessment, outcome: Outcome) -> Bool {
  assessment.outcome == outcome and assessment.voided is none
}

spec fn came_after(pass_id: Text, pass: Assessment, failure_id: Text, failure: Assessment) -> Bool {
  if pass_id > failure_id {
    pass.taken_at == pass.recorded_at or pass.taken_at > failure.taken_at
  } else {
    failure.taken_at + 1m < failure.recorded_at
      and failure.taken_at < pass.taken_at < failure.recorded_at
  }
}

pub spec fn has_made_good(
  state: State,
  student: Text,
  failure_id: Text,
  failure: Assessment,
) -> Bool {
  any id: Text {
    state.assessments.row((student, id)) is some(pass)
      and counts_as(pass, :passed)
      and came_after(id, pass, failure_id, failure)
      and is_as_hard(state, pass.outing, failure.outing)
  }
}

pub spec fn suspends(state: State, student: Text, wanted: Outing) -> Bool {
  any id: Text {
    state.assessments.row((student, id)) is some(failure)
      and counts_as(failure, :failed)
      and is_as_hard(state, wanted, failure.outing)
      and not has_made_good(state, student, id, failure)
  }
}

// A granted request is a drive unless its keys came back undriven. Older grants have no handover.
pub spec fn is_drive(state: State, student: Text, id: Text) -> Bool {
  asked = state.key_requests.row((student, id)) else return false
  asked.reasons.is_empty() and match state.handovers.row((student, id))?.returned {
    some(returned) => returned.was_driven
    none => true
  }
}

pub spec fn drove_before(
  state: State,
  student: Text,
  moment: Moment,
  period: Duration,
  wanted: Outing,
) -> Bool {
  any id: Text {
    state.key_requests.row((student, id)) is some(drive)
      and is_drive(state, student, id)
      and drive.at < moment
      and moment - drive.at <= period
      and is_as_hard(state, drive.outing, wanted)
  }
}

pub spec fn is_current(
  state: State,
  student: Text,
  pass: Assessment,
  wanted: Outing,
  now: Moment,
) -> Bool {
  allowed = longest_gap(24h * state.policy.max_gap_days, pass.outing.level, wanted.level)
  every moment: Moment {
    if moment <= now and moment - pass.taken_at > allowed {
      drove_before(state, student, moment, allowed, wanted)
    }
  }
}

pub spec fn supports(state: State, student: Text, wanted: Outing, now: Moment) -> Bool {
  any id: Text {
    state.assessments.row((student, id)) is some(pass)
      and counts_as(pass, :passed)
      and is_as_hard(state, pass.outing, wanted)
      and is_current(state, student, pass, wanted, now)
  }
}

pub spec fn clears(state: State, student: Text, wanted: Outing, now: Moment) -> Bool {
  supports(state, student, wanted, now) and not suspends(state, student, wanted)
}

// These are the reasons that refusals.stet calls for, given the student's saved records.
pub spec fn explain(
  reasons: [Reason],
  state: State,
  student: Text,
  wanted: Outing,
  now: Moment,
) -> Bool {
  any ranking: Ranking {
    any history: History {
      any combination: Combination {
        gathering.is_history_of(history, state, ranking, student)
          and history.now == now
          and ranking.describes(combination, wanted.level, wanted.features)
          and refusals.explain(reasons, history, combination)
      }
    }
  }
}

// A new request is saved as granted exactly when that student's saved records clear them for it,
// and otherwise with the right reasons. Keys that come back in the same change count as returned.
pub spec fn new_answers_follow_from_records(before: State, after: State) -> Bool {
  records = State { ..before, handovers: after.handovers }
  every key: RecordKey {
    (student, _) = key
    if before.key_requests.row(key) is none and after.key_requests.row(key) is some(asked) {
      follows_from_records(asked, records, student)
    }
  }
}

// Whether this is the answer that the student's records call for, with the right reasons.
pub spec fn follows_from_records(asked: KeyRequest, state: State, student: Text) -> Bool {
  asked.reasons.is_empty() == clears(state, student, asked.outing, asked.at)
    and explain(asked.reasons, state, student, asked.outing, asked.at)
}

// A handover makes no difference to an answer until its request is among the records.
pub proof fn new_handover_changes_no_answer(
  before: State,
  after: State,
  student: Text,
  id: Text,
  asked: KeyRequest,
) {
  require identical(after, State { ..before, handovers: after.handovers })
  require after.handovers.differs_only_at(before.handovers, (student, id))
  require before.key_requests.row((student, id)) is none

  claim if follows_from_records(asked, before, student) {
    follows_from_records(asked, after, student)
  }

  // The student has the same drives, and so the same clearances and the same history.
  prove every other: Text {
    is_drive(after, student, other) == is_drive(before, student, other)
  }

  prove clears(after, student, asked.outing, asked.at)
    == clears(before, student, asked.outing, asked.at)
  prove every ranking: Ranking {
    every history: History {
      if gathering.is_history_of(history, before, ranking, student) {
        gathering.is_history_of(history, after, ranking, student)
      }
    }
  }
}

// What one student is cleared for doesn't depend on anyone else's records.
pub proof fn others_make_no_difference(
  state: State,
  other: State,
  student: Text,
  wanted: Outing,
  now: Moment,
) {
  require identical(other.respects, state.respects), other.policy == state.policy
  require every id: Text {
    identical(other.assessments.row((student, id)), state.assessments.row((student, id)))
  }

  require every id: Text {
    identical(other.key_requests.row((student, id)), state.key_requests.row((student, id)))
  }

  require every id: Text {
    identical(other.handovers.row((student, id)), state.handovers.row((student, id)))
  }

  claim clears(other, student, wanted, now) == clears(state, student, wanted, now)
}
