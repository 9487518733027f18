// Who may do what.
import server/verbs

// A caller whose rank is at least that of `Role.manager`.
pub type Manager = verbs.HasRole<Text, 2>
