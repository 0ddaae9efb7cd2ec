// Each account has one role, which is saved as its rank (`user.role`). An export that takes `Staff`
// in place of `User` is only for supervisors.

pub type Role = crew | supervisor

// The gap is for roles that are added later, since a saved rank can't change its meaning.
pub table Role.rank(self) -> Int {
  :crew       => 0
  :supervisor => 5
}

pub fn with_rank(rank: Int) -> Role {
  if rank >= Role.supervisor.rank() { :supervisor } else { :crew }
}
