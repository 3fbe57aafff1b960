// Each account has one role, which is saved as its rank (`user.role`). A higher rank doesn't
// include a lower one, so access.stet says what each may do. An export that takes `Staff` in place
// of `User` is for dispatchers and admins.

pub type Role = restaurant | driver | dispatcher | admin

// The gaps are for later roles, since a saved rank can't change its meaning.
pub table Role.rank(self) -> Int {
  :restaurant => 0
  :driver     => 1
  :dispatcher => 3
  :admin      => 5
}

pub fn with_rank(rank: Int) -> Role {
  Role.all.filter(role => role.rank() <= rank).max_by(role => role.rank()) else :restaurant
}
