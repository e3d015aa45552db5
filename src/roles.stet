// Each account has one role, which is saved as its rank (`user.role`). An export that takes `Staff`
// in place of `User` is for curators alone.

pub type Role = volunteer | curator

// The gap is for roles that are added later, since a saved rank can't change its meaning.
pub table Role.rank(self) -> Int {
  :volunteer => 0
  :curator   => 5
}

pub fn is_curator(rank: Int) -> Bool { rank >= Role.curator.rank() }

pub fn with_rank(rank: Int) -> Role {
  if is_curator(rank) { :curator } else { :volunteer }
}
