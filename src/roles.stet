// Each account has one role, which is saved as its rank (`user.role`). An export that takes `Staff`
// in place of `User` refuses anyone but an accountant.

pub type Role = manager | accountant

// The gap is for roles that are added later, since a saved rank can't change its meaning.
pub table Role.rank(self) -> Int {
  :manager    => 0
  :accountant => 5
}

pub fn is_accountant(rank: Int) -> Bool { rank >= Role.accountant.rank() }

claim every role: Role { is_accountant(role.rank()) == (role is :accountant) }

pub fn with_rank(rank: Int) -> Role {
  if is_accountant(rank) { :accountant } else { :manager }
}
