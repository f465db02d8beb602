// Each account has one role, which is saved as its rank (`user.role`). An export that takes `Staff`
// in place of `User` refuses anyone whose rank is below a manager's.
import calls

pub type Role = colleague | manager | admin

// A saved rank can't change its meaning, so the gap leaves room for another role.
pub table Role.rank(self) -> Int {
  :colleague => 0
  :manager   => 1
  :admin     => 5
}

pub fn with_rank(rank: Int) -> Role {
  Role.all.filter(role => role.rank() <= rank).max_by(role => role.rank()) else :colleague
}

pub fn check_at_least(rank: Int, least: Role) {
  if rank < least.rank() { fail calls.forbidden("You aren't allowed to do that.") }
}

// An admin is a manager too.
pub fn is_manager(rank: Int) -> Bool { rank >= Role.manager.rank() }

// The rules and the permission checks all ask `is_manager`, so they'd share a mistake in it.
claim every role: Role { is_manager(role.rank()) == (role is :manager | :admin) }
