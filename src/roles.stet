// Each account has one role, which is saved as its rank (`user.role`). The beekeeper is the only
// staff, so an export that takes `Staff` in place of `User` refuses the crew.

pub type Role = crew | beekeeper

// The gap is for roles that are added later, since a saved rank can't change its meaning.
pub table Role.rank(self) -> Int {
  :crew      => 0
  :beekeeper => 5
}

pub fn is_beekeeper(rank: Int) -> Bool { rank >= Role.beekeeper.rank() }

claim is_beekeeper(Role.beekeeper.rank()) and not is_beekeeper(Role.crew.rank())

pub fn with_rank(rank: Int) -> Role {
  if is_beekeeper(rank) { :beekeeper } else { :crew }
}
