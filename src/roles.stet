// The packhouse's roles. Each may do whatever those of a lower rank may.
import json { Json }

pub const technician_rank = 1

// An account stores its rank, so these numbers can't change.
pub table Role | rank: Int {
  grower       | 0
  technician   | technician_rank
  manager      | 2
}

pub Role is Json

pub fn Role.of_rank(rank: Int) -> Role {
  Role.all.first_where(role => role.rank == rank) else panic("every saved rank is a role's")
}
