// Gathers a student's stored records into the history that clearances are decided from.
import ./access { Student }
import ./catalog { Ranking }
import ./clearance { Standing }
import ./history { Check, Drive, History }
import ./records { Assessment }
import ./state { State }

pub fn of(state: State, ranking: Ranking, student: Student, now: Moment) -> Standing {
  var passes = List<Check>(), failures = List<Check>()
  for row in state.assessments.all().under(student.id) {
    Assessment { outing, outcome, taken_at, voided, .. } = row.value()
    if voided is not none { continue }

    combination = ranking.combination(outing.level, outing.features)
    check = Check { id: row.key().1, at: taken_at, combination }
    match outcome {
      :passed => passes.push(check)
      :failed => failures.push(check)
    }
  }

  drives = drives_of(state, ranking, student)
  Standing(History { passes, failures, drives, max_gap: 24h * state.policy.max_gap_days, now })
}

fn drives_of(state: State, ranking: Ranking, student: Student) -> List<Drive> {
  var drives = List<Drive>()
  for row in state.key_requests.all().under(student.id) {
    asked = row.value()
    if not asked.is_granted() { continue }

    difficulty = ranking.combination(asked.outing.level, asked.outing.features).difficulty
    drives.push(Drive { at: asked.at, difficulty })
  }

  drives.sort_by(drive => drive.at)  // They're out of order if the clock was ever set back.
  drives
}
