// Who may do what. `http.Staff` is an instructor or anyone of a higher rank.
import error
import server/http { SignedIn, Staff }
import server/members
import server/verbs
import ./roles { Role }
import ./state { database }

// A caller whose rank is at least that of `Role.manager`.
pub type Manager = verbs.HasRole<Text, 2>

// The permission covers people of a lower rank, and gives roles up to the caller's own.
pub fn to_manage_people(caller: Staff<Text>) -> members.Permission {
  if caller.role < Role.manager.rank { fail error.forbidden("only a manager may do this") }
  members.as_staff(caller)
}

// A student whose records the caller may see.
pub check Student { pub readonly id: Text }

// Staff see every student, and a student only themselves. Anyone else gets 404.
pub fn student(caller: SignedIn<Text>, id: Str) -> Student {
  claim if succeeds {
    result.id == id and (caller.id == id or caller.role > Role.student.rank)
  }

  is_visible = caller.id == id or caller.role >= Role.instructor.rank
  is_student = database.members().get(id)?.role == Role.student.rank
  if not (is_visible and is_student) { fail error.not_found() }
  Student { id }
}
