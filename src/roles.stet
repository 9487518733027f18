// The roles at a school. Each may do all that those of a lower rank may.
import json { Json }

// An account stores its rank, so these numbers can't change.
pub table Role | rank: Int {
  student      | 0
  instructor   | 1
  manager      | 2
  owner        | 3
}

pub Role is Json

pub fn of_rank(rank: Int) -> Role {
  Role.all.first_where(role => role.rank == rank) else panic("every account has a role's rank")
}
