// Each account has one role, which is saved as its rank (`user.role`). An export that takes `Staff`
// in place of `User` refuses anyone whose rank is below a triager's.

pub type Role = member | triager | admin

// The gap is for roles that you add later, since a saved rank can't change its meaning.
pub table Role.rank(self) -> Int {
  :member  => 0
  :triager => 1
  :admin   => 5
}

// Each claim about who may do what goes by these ranks, and would still hold if two were equal.
claim Role.member.rank() < Role.triager.rank() < Role.admin.rank()

pub fn with_rank(rank: Int) -> Role {
  Role.all.filter(role => role.rank() <= rank).max_by(role => role.rank()) else :member
}
