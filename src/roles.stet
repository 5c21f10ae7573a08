// Each person has one role, which is saved as its rank (`user.role`). An export that takes `Staff`
// in place of `User` refuses anyone whose rank is below a controller's.
import calls

pub type Role = accountant | auditor | controller | admin

// The gap is for roles that you add later, since a saved rank can't change its meaning.
pub table Role.rank(self) -> Int {
  :accountant => 0
  :auditor    => 1
  :controller => 2
  :admin      => 5
}

pub fn with_rank(rank: Int) -> Role {
  Role.all.filter(role => role.rank() <= rank).max_by(role => role.rank()) else :accountant
}

pub fn check_at_least(rank: Int, least: Role) {
  if rank < least.rank() { fail calls.forbidden("You aren't allowed to do that.") }
}

pub fn may_prepare(rank: Int) -> Bool { rank != Role.auditor.rank() }

pub fn may_review(rank: Int) -> Bool {
  // The rules and the code both call this, so only this claim would notice a mistake in it.
  claim every role: Role {
    if rank == role.rank() { result == (role is :controller | :admin) }
  }

  rank >= Role.controller.rank()
}

pub fn sees_every_account(rank: Int) -> Bool { rank >= Role.auditor.rank() }
