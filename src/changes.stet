// A change of mind. The client confirms a quote, and the animator accepts or declines it. If a
// stage is finished anywhere along the way, the client has to confirm a new one. wishes.stet has
// the changes that aren't on the list, which are withdrawn and declined here too.
import calls { Seen }
import server/backend { Tx, User }
import ../share/quotes { Quote }
import ../share/writing { Note }
import ./access
import ./access { Version }
import ./allowances
import ./commission { Commission, Request }
import ./state { State }

export mutation ask(
  user: User,
  edit db: State,
  edit tx: Tx,
  id: Text,
  seen: Seen<Quote>,
  reason: Note,
) {
  var folder = access.open_to(db, user, id, :ask_for_change)
  allowances.check_one_is_left(db, user, folder, :changes, tx.now)
  check_quote(folder.commission, seen)
  start_waiting(edit folder.commission, edit tx, Request { change: :listed(seen.value), reason })
  folder.save(edit db, edit tx, :asked_for_change(seen.value), reason)
}

// A commission that has left the queue comes back at its end.
pub fn start_waiting(edit commission: Commission, edit tx: Tx, request: Request) {
  if not commission.holds_a_slot() { commission.rejoined = tx.new_id() }
  commission.request = request
}

// Replaces a quote that has gone out of date with a new one for the same change.
export mutation confirm(user: User, edit db: State, edit tx: Tx, id: Text, seen: Seen<Quote>) {
  var folder = access.open_to(db, user, id, :confirm_quote)
  (quote, reason) = waiting(folder.commission)
  if seen.value.wanted != quote.wanted {
    fail calls.invalid("That quote is for a different change than the one that's waiting.")
  }

  check_quote(folder.commission, seen)
  folder.commission.request = Request { change: :listed(seen.value), reason }
  folder.save(edit db, edit tx, :confirmed_new_quote(seen.value))
}

export mutation withdraw(user: User, edit db: State, edit tx: Tx, seen: Seen<Version>) {
  var folder = access.open_as_seen(db, user, seen, :withdraw_change)
  folder.commission.request = none
  folder.save(edit db, edit tx, :withdrew_change)
}

export mutation accept(user: User, edit db: State, edit tx: Tx, seen: Seen<Version>) {
  var folder = access.open_as_seen(db, user, seen, :accept_change)
  (quote, _) = waiting(folder.commission)
  folder.commission.make_change(quote)
  folder.save(edit db, edit tx, :accepted_change(quote))
}

export mutation decline(user: User, edit db: State, edit tx: Tx, seen: Seen<Version>, note: Note) {
  var folder = access.open_as_seen(db, user, seen, :decline_change)
  folder.commission.request = none
  folder.save(edit db, edit tx, :declined_change, note)
}

// The quote comes from the browser, so it may be out of date or made up.
fn check_quote(commission: Commission, seen: Seen<Quote>) {
  claim succeeds
    == (seen.value.was == commission.animation
      and seen.value.finished == commission.deliveries.size
      and seen.value.wanted != seen.value.was
      and seen.value.wanted.is_picked_from(commission.prices, agreed: commission.animation.wishes))

  quote = seen.value
  if quote.was != commission.animation {
    fail calls.invalid("The loop has changed since that quote. Check the new one, and confirm it.")
  }

  seen.check_unchanged(
    Quote { ..quote, finished: commission.finished() },
    message: "The work has moved on since that quote. Check the new one, and confirm it.",
  )
  if quote.wanted == quote.was { fail calls.invalid("Pick something different first.") }
  if not quote.wanted.is_picked_from(commission.prices, agreed: quote.was.wishes) {
    fail calls.invalid("That isn't on this commission's price list.")
  }
}

fn waiting(commission: Commission) -> (Quote, Note) {
  some(Request { change: :listed(quote), reason }) =
    commission.request else panic("these actions are refused unless a listed change is waiting")
  (quote, reason)
}
