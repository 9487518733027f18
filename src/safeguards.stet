// Refuses the edits to the school that would quietly change who is cleared. A manager can still
// make any of them, by saying that it's intended.
import error
import json { Json }
import ./access { Manager }
import ./catalog { Description, Respect, Subject }
import ./difficulty { Level }
import ./features
import ./hardness
import ./key_rules
import ./rankings { Ranking }
import ./records { Assessment, RecordKey }
import ./rejections { rejection }
import ./standings
import ./state { State }
import ./suspension_rules

// Fails with 409 if the replacement keeps two features, but not that one is harder than the other.
pub fn check_ranking(current: Respect, replacement: Respect) {
  claim succeeds == hardness.keeps_ranking(current.features, replacement.features)

  (before, after) = (Ranking([current]), Ranking([replacement]))
  prove before.features == current.features and after.features == replacement.features
  for hard in replacement.features {
    for easy in replacement.features {
      if before.is_as_hard(hard.name, easy.name) and not after.is_as_hard(hard.name, easy.name) {
        fail rejection(409, "ranking_lost", `"{0}" would stop being harder than "{1}"`, [
          hard.name,
          easy.name,
        ])
      }
    }
  }
}

// Fails with 409 if the replacement is a new respect of conditions, which no pass so far can cover.
pub fn check_passes(state: State, current: Respect?, replacement: Respect) {
  spec adds_conditions =
    replacement.describes is :conditions and current?.describes != Subject.conditions
  claim fails
    == (adds_conditions and any key: RecordKey {
      state.assessments.row(key) is some(saved) and key_rules.counts_as(saved, :passed)
    })

  if replacement.describes is not :conditions or current?.describes == Subject.conditions { return }

  for row in state.assessments.all() {
    Assessment { outcome, voided, .. } = row.value()
    if outcome is :passed and voided is none {
      fail error.conflict(
        "no pass covers these conditions, so every student would have to pass again",
        code: "strands_passes",
      )
    }
  }
}

data FailedCheck is Json { student: Text, assessment: Text }

// Fails with 409 if the description would let a student repeat a check that they failed with it.
pub fn check_suspensions(state: State, manager: Manager, name: Text, description: Description) {
  claim if succeeds and description is :vehicle(vehicle) and state.vehicles.row(name) == vehicle {
    suspension_rules.vehicle_keeps_suspensions(state, name)
  }

  claim if succeeds and description is :route(route) and state.routes.row(name) == route {
    suspension_rules.route_keeps_suspensions(state, name)
  }

  failures = match description {
    :vehicle(_) => state.assessments.all_with_key(it => it.failed_in, name).keys()
    :route(_) => state.assessments.all_with_key(it => it.failed_on, name).keys()
  }

  check_failures(
    state,
    manager,
    failures,
    description.subject(),
    description.highest_level(),
    description.features(),
  )
}

// The subject is to have these features, and be driven at up to the `highest` level. Fails if
// that's short of what one of these failures recorded of it, unless the failure has been made good.
fn check_failures(
  state: State,
  manager: Manager,
  failures: [RecordKey],
  subject: Subject,
  highest: Level,
  names: [Text],
) {
  claim if succeeds {
    suspension_rules.all_lived_up_to(state, failures, subject, highest, names)
  }

  if failures.is_empty() { return }

  (ranking, relevant) = (state.ranking(), features.describing(state, subject))
  described = ranking.combination(highest, names).difficulty
  var checks = List<FailedCheck>(), open_by_student = Map<Text, List<Text>>()
  for at, (student, id) in failures {
    invariant every known, ids in open_by_student {
      every other: Text {
        if state.assessments.row((known, other)) is some(saved)
            and suspension_rules.is_open(state, (known, other), saved) {
          ids.has(other)
        }
      }
    }

    invariant if checks.is_empty() {
      suspension_rules.all_lived_up_to(state, failures[..at], subject, highest, names)
    }

    outing = state.assessments.get((student, id))?.outing else panic("an index has only saved rows")
    recorded = outing.features_among(relevant)
    failed = ranking.combination(outing.level, recorded).difficulty
    proof ranking.covering_follows_the_lists(described, names, failed, recorded)
    if described.covers(failed) { continue }

    open = open_by_student.get_or_insert_by(
      student,
      () => standings.open_failure_ids(state, ranking, access.assessed_student(manager, student)),
    )
    if open.has(id) { checks.push(FailedCheck { student, assessment: id }) }
  }

  if not checks.is_empty() {
    fail rejection(
      409,
      "ends_suspension",
      "a student could then repeat what they failed, without passing again",
      fields: [("checks", json.encode(checks))],
    )
  }
}
