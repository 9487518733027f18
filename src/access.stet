// Who may do what. `http.Staff` is an instructor or anyone of a higher rank.
import error
import server/http { SignedIn, Staff }
import server/members
import server/saved_state { Tx }
import server/verbs
import ./roles { Role }
import ./state { database }

// A caller whose rank is at least that of `Role.manager`.
pub type Manager = verbs.HasRole<Text, 2>

// The permission covers people of a lower rank, and gives roles up to the caller's own.
pub fn to_manage_people(caller: Staff<Text>) -> members.Permission {
  if caller.role < Role.manager.rank { fail error.forbidden("only a manager may do this") }
  members.as_staff(caller)
}

// Returns the permission to shut out or let in this person, if they and the caller are two
// different owners. The library can't limit it to that, so use it for nothing else. The caller is
// looked up in the change, so that of two owners who shut each other out at once, one stays active.
pub fn to_set_owner_status(tx: Tx, id: Str) -> members.Permission? {
  claim if result is not none {
    id != tx.user_id
      and tx.members.get(tx.user_id) is some(staying)
      and staying.role == Role.owner.rank
      and not staying.disabled
  }

  (caller, other) = (try tx.members.get(tx.user_id), try tx.members.get(id))
  are_owners = caller.role == Role.owner.rank and other.role == Role.owner.rank
  if not are_owners or caller.disabled or id == tx.user_id { return none }
  members.allowed_by_app()
}

// A student whose records the caller may see.
pub check Student { pub readonly id: Text }

// Staff see every student, and a student only themselves. Anyone else gets 404.
pub fn student(caller: SignedIn<Text>, id: Str) -> Student {
  claim if succeeds {
    result.id == id and (caller.id == id or caller.role > Role.student.rank)
  }

  is_visible = caller.id == id or caller.role >= Role.instructor.rank
  is_student = database.members().get(id)?.role == Role.student.rank
  if not (is_visible and is_student) { fail error.not_found() }
  Student { id }
}

// For the holder of a handover that has an outing, who is always a student. Only staff can ask.
pub fn student_with_keys(_caller: Staff<Text>, holder: Str) -> Student { Student { id: holder } }

// For the subject of a saved assessment, who is always a student. Only a manager can ask.
pub fn assessed_student(_manager: Manager, id: Str) -> Student { Student { id } }
