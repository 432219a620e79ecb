// Each account has one role, which is saved as its rank (`user.role`). Each role includes those
// below it, and everyone who joins starts out waiting.
pub type Role = waiting | producer | presenter | manager

// The gaps are for roles that are added later, since a saved rank can't change its meaning.
pub table Role.rank(self) -> Int {
  :waiting   => 0
  :producer  => 2
  :presenter => 4
  :manager   => 6
}

claim Role.waiting.rank() < Role.producer.rank() < Role.presenter.rank() < Role.manager.rank()

pub fn with_rank(rank: Int) -> Role {
  Role.all.filter(role => role.rank() <= rank).max_by(role => role.rank()) else :waiting
}
