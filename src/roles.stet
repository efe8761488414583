// Each account has one role, which is saved as its rank (`user.role`). An export that takes `Staff`
// in place of `User` is only for managers. Whether someone is a farmer or a volunteer is kept
// apart from this, in their Person, since a manager may be either.
pub type Role = member | manager

// The gap is for roles that are added later, since a saved rank can't change its meaning.
pub table Role.rank(self) -> Int {
  :member  => 0
  :manager => 5
}

pub fn is_manager(rank: Int) -> Bool { rank >= Role.manager.rank() }
