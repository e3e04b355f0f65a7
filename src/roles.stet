// Each account has one role, which is saved as its rank (`user.role`). No role includes another:
// access.stet says what each may do. An export that takes `Staff` is only for admins.
import ../share/role { Role }

// The gap is for roles that are added later, since a saved rank can't change its meaning.
pub table rank(role: Role) -> Int {
  :newcomer   => 0
  :technician => 1
  :supervisor => 2
  :liaison    => 3
  :fire       => 4
  :control    => 5
  :admin      => 9
}

pub fn with_rank(saved: Int) -> Role {
  claim every role: Role {
    if rank(role) == saved { result == role }
  }

  claim result is :newcomer or rank(result) == saved

  Role.all.first_where(role => rank(role) == saved) else :newcomer
}
