// Who may do what. `http.Staff` is an instructor or anyone of a higher rank.
import error
import server/http { Staff }
import server/members
import server/verbs
import ./roles { Role }

// A caller whose rank is at least that of `Role.manager`.
pub type Manager = verbs.HasRole<Text, 2>

// The permission covers people of a lower rank, and gives roles up to the caller's own.
pub fn to_manage_people(caller: Staff<Text>) -> members.Permission {
  if caller.role < Role.manager.rank { fail error.forbidden("only a manager may do this") }
  members.as_staff(caller)
}
