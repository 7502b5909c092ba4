// Each account has one role, which is saved as its rank (`user.role`). An export that takes `Staff`
// in place of `User` refuses anyone whose rank is below an officer's.
import calls

pub table Role | title: Str           | in_sentence: Str {
  field_worker | "Field worker"       | "a field worker"
  officer      | "Monitoring officer" | "a monitoring officer"
  admin        | "Admin"              | "an admin"
}

// The gap is for roles that are added later, since a saved rank can't change its meaning.
pub table Role.rank(self) -> Int {
  :field_worker => 0
  :officer      => 1
  :admin        => 5
}

pub fn with_rank(rank: Int) -> Role {
  Role.all.filter(role => role.rank() <= rank).max_by(role => role.rank()) else :field_worker
}

// An admin may do all that a monitoring officer may.
pub fn is_officer(rank: Int) -> Bool {
  claim every role: Role {
    if rank == role.rank() { result == (role is not :field_worker) }
  }

  rank >= Role.officer.rank()
}

pub fn check_is_admin(rank: Int) {
  if rank < Role.admin.rank() { fail calls.forbidden("Only an admin can give roles.") }
}
