// A change that isn't on the list. The client describes it in their own words, and the animator
// answers with an offer. That's their yes, so the change is made as soon as the client confirms it.
import calls { Seen }
import server/backend { Tx, User }
import ../share/prices { Price }
import ../share/quotes { Quote }
import ../share/stages { Stage }
import ../share/writing { Note, Words }
import ./access
import ./access { Version }
import ./allowances
import ./changes { start_waiting }
import ./commission { Commission, Offer, Request }
import ./state { State }

export mutation ask(user: User, edit db: State, edit tx: Tx, id: Text, words: Words, reason: Note) {
  var folder = access.open_to(db, user, id, :ask_in_words)
  allowances.check_one_is_left(db, user, folder, :changes, tx.now)
  start_waiting(edit folder.commission, edit tx, Request { change: :in_words(words, none), reason })
  folder.save(edit db, edit tx, :asked_in_words(words), reason)
}

// This ends any offer, since the animator made that for what the change said before.
export mutation reword(
  user: User,
  edit db: State,
  edit tx: Tx,
  seen: Seen<Version>,
  words: Words,
  reason: Note,
) {
  var folder = access.open_as_seen(db, user, seen, :reword)
  allowances.check_one_is_left(db, user, folder, :messages, tx.now)
  some(Request { change: :in_words(old_words, old_offer), reason: old_reason }) =
    folder.commission.request else panic("this is refused unless a change in words is waiting")
  if words == old_words and reason == old_reason {
    fail calls.invalid("The words and the reason are the same as before. Edit one of them first.")
  }

  ended_offer = old_offer is not none
  folder.commission.request = Request { change: :in_words(words, none), reason }
  folder.save(edit db, edit tx, :reworded(words, ended_offer), reason)
}

// Replaces any earlier offer.
export mutation offer(
  user: User,
  edit db: State,
  edit tx: Tx,
  seen: Seen<Version>,
  stage: Stage,
  extra: Price,
  note: Note,
) {
  var folder = access.open_as_seen(db, user, seen, :make_offer)
  some(Request { change: :in_words(words, _), reason }) =
    folder.commission.request else panic("an offer is refused unless a change in words is waiting")
  latest = Offer { id: folder.commission.revision, stage, extra, note }
  folder.commission.request = Request { change: :in_words(words, latest), reason }
  quote = folder.commission.offered_quote() else panic("there's an offer now")
  folder.save(edit db, edit tx, :offered(quote), note)
}

// `seen` is the screen's `offered`. It's checked in place of the version, so a step that leaves
// that quote alone, such as an approval, doesn't get this refused.
export mutation confirm(user: User, edit db: State, edit tx: Tx, id: Text, seen: Seen<Quote?>) {
  var folder = access.open_to(db, user, id, :confirm_offer)
  quote = make_as_seen(edit folder.commission, seen)
  folder.save(edit db, edit tx, :confirmed_offer(quote))
}

fn make_as_seen(edit commission: Commission, seen: Seen<Quote?>) -> Quote {
  // The client gets the loop that they saw, at the price that they saw, or else nothing changes.
  claim succeeds == (seen.value == (old commission).offered_quote())
  claim if fails {
    identical(commission, old commission)
  } else {
    seen.value is some(shown)
      and commission.animation == shown.wanted
      and commission.total() == (old commission).total() + shown.added_price()
  }

  quote = commission.offered_quote() else panic("this is refused unless there's an offer")
  seen.check_unchanged(
    some(quote),
    message: "The offer or the work has changed since that quote. Check the new one, and confirm it.",
  )
  commission.make_change(quote)
  quote
}
