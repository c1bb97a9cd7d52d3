// Each account has one role, which is saved as its rank (`user.role`).
import server/backend

pub type Role = staff | bookkeeper

// The gap is for roles that are added later, since a saved rank can't change its meaning.
pub table Role.rank(self) -> Int {
  :staff      => 0
  :bookkeeper => 5
}

pub fn with_rank(rank: Int) -> Role {
  if rank >= Role.bookkeeper.rank() { :bookkeeper } else { :staff }
}

// An export that takes this refuses everyone else. The library's "staff" are the people in charge,
// and not the café's staff.
pub type Bookkeeper = backend.Staff
