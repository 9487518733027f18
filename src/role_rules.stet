// The store's rules about who may make each change. They are guarded, and not proved.
import server/saved_state { Tx }
import ./roles { Role }
import ./state { State }

pub fn guard_all(before: State, after: State, edit tx: Tx) {
  tx.guard_rule("only a manager describes the school", managers_describe_school(before, after, tx))
  tx.guard_rule(
    "only staff record assessments, in their own names",
    staff_sign_assessments(before, after, tx),
  )
  tx.guard_rule(
    "only a manager voids an assessment, in their own name",
    managers_sign_voids(before, after, tx),
  )
  tx.guard_rule(
    "only staff ask for keys, in their own names",
    staff_sign_requests(before, after, tx),
  )
  tx.guard_rule(
    "only staff take vehicles and return keys, in their own names",
    staff_sign_handovers(before, after, tx),
  )
}

fn is_staff(tx: Tx) -> Bool { tx.role >= Role.instructor.rank }
fn is_manager(tx: Tx) -> Bool { tx.role >= Role.manager.rank }

fn managers_describe_school(before: State, after: State, tx: Tx) -> Bool {
  after.respects.all_changes(before.respects, (_, _, _) => is_manager(tx))
    and after.vehicles.all_changes(before.vehicles, (_, _, _) => is_manager(tx))
    and after.routes.all_changes(before.routes, (_, _, _) => is_manager(tx))
    and (after.policy == before.policy or is_manager(tx))
}

// Nobody assesses themselves, either.
fn staff_sign_assessments(before: State, after: State, tx: Tx) -> Bool {
  after.assessments.all_changes(before.assessments, ((student, _), was, now) => match (was, now) {
    (none, some(added)) => is_staff(tx) and added.instructor == tx.user_id and student != tx.user_id
    else => true
  })
}

fn managers_sign_voids(before: State, after: State, tx: Tx) -> Bool {
  after.assessments.all_new_values(
    before.assessments,
    assessment => assessment.voided,
    voided => {
      voiding = voided else return true
      is_manager(tx) and voiding.manager == tx.user_id
    },
  )
}

fn staff_sign_requests(before: State, after: State, tx: Tx) -> Bool {
  after.key_requests.all_new_values(
    before.key_requests,
    asked => asked.asked_by,
    asker => is_staff(tx) and asker == tx.user_id,
  )
}

fn staff_sign_handovers(before: State, after: State, tx: Tx) -> Bool {
  after.handovers.all_changes(before.handovers, ((holder, _), _, now) => {
    handover = now else return true
    is_staff(tx) and match handover.returned {
      some(returned) => returned.by == tx.user_id
      none => handover.outing is not none or holder == tx.user_id
    }
  })
}
