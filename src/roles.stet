// Each account has one role, which is saved as its rank (`user.role`). An export that takes `Staff`
// in place of `User` refuses everyone but a commander.

pub type Role = keeper | commander

// The gap is for roles that are added later, since a saved rank can't change its meaning.
pub table Role.rank(self) -> Int {
  :keeper    => 0
  :commander => 5
}

pub fn is_commander(rank: Int) -> Bool { rank >= Role.commander.rank() }

pub fn with_rank(rank: Int) -> Role {
  if is_commander(rank) { :commander } else { :keeper }
}

// The rules and claims ask `is_commander` just as the code does, so it needs a claim of its own.
claim every role: Role { is_commander(role.rank()) == (role == :commander) }
