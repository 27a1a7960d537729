// Each account has one role, which is saved as its rank (`user.role`). A higher rank doesn't
// include a lower one: a keeper can't vote, and a judge has no results. An export that takes
// `Staff` in place of `User` is for keepers and admins.
pub type Role = grower | judge | keeper | admin

// The gap is for roles that are added later, since a saved rank can't change its meaning.
pub table Role.rank(self) -> Int {
  :grower => 0
  :judge  => 1
  :keeper => 2
  :admin  => 5
}

pub fn with_rank(rank: Int) -> Role {
  if rank >= Role.admin.rank() { return :admin }
  if rank >= Role.keeper.rank() { return :keeper }
  if rank == Role.judge.rank() { :judge } else { :grower }
}

claim every role: Role { with_rank(role.rank()) == role }

pub fn Role.keeps_room(self) -> Bool { self is :keeper | :admin }
