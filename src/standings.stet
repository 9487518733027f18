// Gathers a student's stored records into the history that clearances are decided from.
import ./access { Student }
import ./clearance { Reason, Standing }
import ./gathering
import ./history { Check, Drive, History }
import ./key_rules
import ./rankings { Ranking }
import ./records { Assessment, Outing, RecordKey }
import ./state { State }
import ./suspension_rules

// Every reason to refuse the student the keys for this outing.
pub fn reasons_against(
  state: State,
  ranking: Ranking,
  student: Student,
  outing: Outing,
  now: Moment,
) -> List<Reason> {
  proved require ranking.features == state.all_features()
  claim result.is_empty() == key_rules.clears(state, student.id, outing, now)
  claim key_rules.explain(result, state, student.id, outing, now)

  standing = of(state, ranking, student, now)
  wanted = ranking.combination(outing.level, outing.features)
  proof gathering.clears_the_same(
    standing.history, state, ranking, student.id, wanted.difficulty, outing,
  )
  standing.reasons_against(wanted)
}

pub fn of(state: State, ranking: Ranking, student: Student, now: Moment) -> Standing {
  proved require ranking.features == state.all_features()
  claim gathering.is_history_of(result.history, state, ranking, student.id)
    and result.history.now == now

  (passes, failures) = checks_of(state, ranking, student)
  drives = drives_of(state, ranking, student)
  Standing(History { passes, failures, drives, max_gap: 24h * state.policy.max_gap_days, now })
}

// The ids of the student's failed checks that are neither void nor made good.
pub fn open_failure_ids(state: State, ranking: Ranking, student: Student) -> List<Text> {
  proved require ranking.features == state.all_features()
  claim every id: Text {
    result.has(id)
      == (state.assessments.row((student.id, id)) is some(saved)
        and suspension_rules.is_open(state, (student.id, id), saved))
  }

  (passes, failures) = checks_of(state, ranking, student)
  proof gathering.made_good_the_same(passes, failures, state, ranking, student.id)
  clearance.open_failures(failures, passes).map(failure => failure.id)
}

// The student's passes, and then their failures.
fn checks_of(state: State, ranking: Ranking, student: Student) -> (List<Check>, List<Check>) {
  claim gathering.are_checks_of(result.0, :passed, state, ranking, student.id)
  claim gathering.are_checks_of(result.1, :failed, state, ranking, student.id)

  var passes = List<Check>(), failures = List<Check>()
  for row in state.assessments.all().under(student.id) {
    invariant gathering.are_saved_checks(passes, :passed, state, ranking, student.id)
    invariant gathering.are_saved_checks(failures, :failed, state, ranking, student.id)
    invariant every id: Text {
      if state.assessments.row((student.id, id)) is some(saved)
          and saved.voided is none
          and not _rest.rows_left().has((student.id, id)) {
        if saved.outcome is :passed {
          any pass in passes { pass.id == id }
        } else {
          any failure in failures { failure.id == id }
        }
      }
    }

    Assessment { outing, outcome, taken_at, recorded_at, voided, .. } = row.value()
    if voided is not none { continue }

    combination = ranking.combination(outing.level, outing.features)
    (_, id) = row.key()
    check = Check { id: id, at: taken_at, recorded_at, combination }
    match outcome {
      :passed => passes.push(check)
      :failed => failures.push(check)
    }
  }

  (passes, failures)
}

fn drives_of(state: State, ranking: Ranking, student: Student) -> List<Drive> {
  claim gathering.are_drives_of(result, state, ranking, student.id)

  var drives = List<Drive>()
  for row in state.key_requests.all().under(student.id) {
    // Each drive so far is a saved one, and no saved one that has been read is missing.
    invariant every drive in drives { gathering.is_saved_drive(drive, state, ranking, student.id) }
    invariant every id: Text {
      if state.key_requests.row((student.id, id)) is some(saved)
          and key_rules.is_drive(state, student.id, id)
          and not _rest.rows_left().has((student.id, id)) {
        any drive in drives { gathering.is_drive_of(drive, saved, ranking) }
      }
    }

    asked = row.value()
    if not asked.is_granted() or came_back_undriven(state, row.key()) { continue }

    difficulty = ranking.combination(asked.outing.level, asked.outing.features).difficulty
    drive = Drive { at: asked.at, difficulty }
    prove identical(state.key_requests.row(row.key()), some(asked))
    prove gathering.is_saved_drive(drive, state, ranking, student.id)
    drives.push(drive)
  }

  drives.sort_by(drive => drive.at)  // They're out of order if the clock was ever set back.
  drives
}

fn came_back_undriven(state: State, key: RecordKey) -> Bool {
  state.handovers.read(key, handover => handover.returned?.was_driven == false) == true
}
