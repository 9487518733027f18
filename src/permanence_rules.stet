// The store's rules that keep a record from being lost or rewritten. `State.rules` has them
// guarded and proved.
import ./records { Assessment, Handover }
import ./state { State }

pub fn assessments_are_only_voided(before: State, after: State) -> Bool {
  after.assessments.all_changes(before.assessments, (_, was, now) => match (was, now) {
    (none, _) => true
    (some(_), none) => false
    (some(original), some(edited)) => original == Assessment { ..edited, voided: none }
  })
}

pub fn answers_are_only_added(before: State, after: State) -> Bool {
  after.key_requests.all_old_rows(before.key_requests, _ => false)
}

pub fn handovers_are_only_returned(before: State, after: State) -> Bool {
  after.handovers.all_changes(before.handovers, (_, was, now) => match (was, now) {
    (_, none) => false
    (none, some(added)) => added.returned is none
    (some(original), some(edited)) => original == Handover { ..edited, returned: none }
  })
}
