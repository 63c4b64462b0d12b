// Each account has one role, which is saved as its rank (`user.role`). An export that takes `Staff`
// in place of `User` is for guardians and the animator.
import calls

pub type Role = client | guardian | animator

// The gap is for roles that are added later, since a saved rank can't change its meaning.
pub table Role.rank(self) -> Int {
  :client   => 0
  :guardian => 1
  :animator => 5
}

// The rules about who may do what go by these ranks, so none of them would notice a slip here.
claim Role.client.rank() < Role.guardian.rank() < Role.animator.rank()

pub fn with_rank(rank: Int) -> Role {
  Role.all.filter(role => role.rank() <= rank).max_by(role => role.rank()) else :client
}

pub fn check_at_least(rank: Int, least: Role) {
  if rank < least.rank() { fail calls.forbidden("You aren't allowed to do that.") }
}

// The part that someone plays in one commission.
pub type Side = client | animator | guardian

// Returns none for a stranger. Someone who is given a role after ordering is still the client of
// their own commission, so nobody is ever on both sides of one.
pub fn side_of(user_id: Str, rank: Int, client_id: Str) -> Side? {
  claim (result is some(:client)) == (user_id == client_id)
  claim (result is some(:animator)) == (user_id != client_id and rank >= Role.animator.rank())
  claim (result is none) == (user_id != client_id and rank < Role.guardian.rank())

  if user_id == client_id { return :client }
  if rank >= Role.animator.rank() { return :animator }
  if rank >= Role.guardian.rank() { return :guardian }
  none
}
