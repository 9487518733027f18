// The store's rules about dates. `State.rules` has them guarded and proved. They share no code with
// the checks in assessments.stet.
import ./state { State }

pub fn handovers_are_dated(before: State, after: State, now: Moment) -> Bool {
  after.handovers.all_changes(before.handovers, (_, _, saved) => {
    handover = saved else return true
    (handover.returned?.at else handover.at) == now
  })
}

// A false date would hide a gap, or let a pass make good a failure that came after it.
pub fn records_are_dated(before: State, after: State, now: Moment) -> Bool {
  after.key_requests.all_new_values(before.key_requests, asked => asked.at, at => at == now)
    and after.assessments.all_changes(before.assessments, (_, was, saved) => match (was, saved) {
      (none, some(added)) => added.recorded_at == now and added.taken_at <= now
      else => true
    })
}

// A failure with a mistyped year would fall before the student's passes, and suspend nothing.
pub fn assessments_are_plausible(before: State, after: State, now: Moment) -> Bool {
  start_of_1900 = Moment.from_seconds(-2_208_988_800)
  after.assessments.all_changes(before.assessments, (_, was, saved) => match (was, saved) {
    (none, some(added)) =>
      added.taken_at >= start_of_1900 and (added.taken_at >= now - 720h or added.is_old_record)
    else => true
  })
}

// Otherwise a late record could be credited with features that came after the assessment.
pub fn changes_are_dated(before: State, after: State, now: Moment) -> Bool {
  after.vehicles.all_changes(
    before.vehicles,
    (name, was, saved) => was is none or was == saved or after.vehicles_changed.get(name) == now,
  )
    and after.routes.all_changes(
      before.routes,
      (name, was, saved) => was is none or was == saved or after.routes_changed.get(name) == now,
    )
}
