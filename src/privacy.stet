// Proves that asking for another client's commission by its id gives nothing away, not even whether
// it exists. Nothing calls this code. The lists are covered by the two-worlds tests in
// access.tests.
import server/backend { User }
import server/private_rows { Private }
import ./access
import ./actions { Action }
import ./commission { Commission }
import ./commissions
import ./conversation
import ./state { State }

type Outcome<T, E> = replied(T) | refused(E)

fn outcome<T, E>(ask: fn() -> T fails E) -> Outcome<T, E> {
  :replied(ask() catch refusal { return :refused(refusal) })
}

// Anyone's commission at all, under any id.
pub data Secret { id: Text, row: Private<Commission> }

// Whether `ask` gives a stranger the same reply or refusal, with the commission and without it.
fn is_hidden_from<T: Owned, E: Owned>(
  edit db: State,
  user: User,
  secret: Secret,
  ask: fn(State) -> T fails E,
) -> ProofOnly<Bool> fails nothing {
  // This doesn't ask roles.stet, or a slip there would change the rule along with the code.
  if user.role > 0 or secret.row.owner == user.id { return proof_only(true) }

  db.commissions.remove(secret.id)
  without_it = outcome(() => ask(db))
  db.commissions.put(secret.id, secret.row)
  with_it = outcome(() => ask(db))
  proof_only(identical(without_it, with_it))
}

pub fn screen_tells_nothing(edit db: State, user: User, secret: Secret, id: Text) -> ProofOnly<Bool>
    fails nothing {
  claim result

  is_hidden_from(edit db, user, secret, saved => commissions.one(user, saved, id))
}

pub fn history_tells_nothing(
  edit db: State,
  user: User,
  secret: Secret,
  id: Text,
) -> ProofOnly<Bool> fails nothing {
  claim result

  is_hidden_from(edit db, user, secret, saved => conversation.entries(user, saved, id))
}

// Every mutation on a saved commission starts with `open_to`.
pub fn acting_tells_nothing(
  edit db: State,
  user: User,
  secret: Secret,
  id: Text,
  action: Action,
) -> ProofOnly<Bool> fails nothing {
  claim result

  is_hidden_from(edit db, user, secret, saved => access.open_to(saved, user, id, action))
}
