// The kinds of caller. The server library knows a role by its rank, but here a higher rank doesn't
// include the lower ones: access.stet lists what each may do.
pub table Role | rank: Int {
  host         | 0
  kitchen      | 1
  coordinator  | 2
}

pub fn of_rank(rank: Int) -> Role? {
  claim every role: Role { (result == some(role)) == (role.rank == rank) }

  for role in Role.all {
    if role.rank == rank { return role }
  }

  none
}
