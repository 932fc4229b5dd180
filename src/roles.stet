// Each account has one role, which is saved as its rank (`user.role`). An export that takes `Staff`
// in place of `User` refuses anyone but a supervisor.

pub type Role = crew | supervisor

// The gap is for roles that are added later, since a saved rank can't change its meaning.
pub table Role.rank(self) -> Int {
  :crew       => 0
  :supervisor => 5
}

pub fn is_supervisor(rank: Int) -> Bool { rank >= Role.supervisor.rank() }

claim every role: Role { is_supervisor(role.rank()) == (role is :supervisor) }

pub fn with_rank(rank: Int) -> Role {
  if is_supervisor(rank) { :supervisor } else { :crew }
}
