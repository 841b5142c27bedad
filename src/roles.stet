// Each account has one role, which is saved as its rank (`user.role`). An export that takes `Staff`
// in place of `User` refuses anyone whose rank is below a teacher's.
import calls

pub type Role = parent | teacher | admin

// The gap is for roles that you add later, since a saved rank can't change its meaning.
pub table Role.rank(self) -> Int {
  :parent  => 0
  :teacher => 1
  :admin   => 5
}

// The claims about who may do what compare ranks, so they rest on this. A new account has rank 0.
pub proof fn ranks_are_in_order() {
  claim Role.parent.rank() == 0 and 0 < Role.teacher.rank() < Role.admin.rank()
}

pub fn with_rank(rank: Int) -> Role {
  Role.all.filter(role => role.rank() <= rank).max_by(role => role.rank()) else :parent
}

pub fn check_at_least(rank: Int, least: Role) {
  if rank < least.rank() { fail calls.forbidden("You aren't allowed to do that.") }
}
