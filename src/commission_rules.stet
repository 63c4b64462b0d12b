// How a commission may go from what it `was` to what it is `now`. `State.rules` holds every change
// to these. The mutations don't call them, so a slip in one can't also be a slip in its rule.
import ../share/loops { Wish }
import ../share/quotes { Quote }
import ./commission { Commission, Request }
import ./roles { Side }

pub fn starts_afresh(now: Commission) -> Bool {
  now.status is :requested
    and now.deliveries.is_empty()
    and now.request is none
    and now.changes.is_empty()
    and now.paid == 0
}

pub fn keeps_its_terms(was: Commission, now: Commission) -> Bool {
  now.brief == was.brief and now.placed == was.placed and now.prices == was.prices
}

pub fn moves_status_fairly(was: Commission, now: Commission, side: Side) -> Bool {
  match (was.status, now.status) {
    (:requested, :taken | :declined) => side is :animator
    (:requested | :taken, :canceled) => was.approved < 4
    else => now.status == was.status
  }
}

// The animator can't bill a stage that the client has neither approved nor had a week to look at.
// All other work that was finished is owed.
pub fn cancels_for_a_fair_bill(was: Commission, now: Commission, side: Side, at: Moment) -> Bool {
  if was.status is :canceled or now.status is not :canceled { return true }
  has_had_a_week = was.deliveries.last() is some(latest) and at - latest.at >= 168h
  owed = if side is :client or has_had_a_week { was.deliveries.size } else { was.approved }
  now.total() == was.animation.price_of_first(owed) + was.redo_charges()
}

pub fn keeps_its_last_bill(was: Commission, now: Commission) -> Bool {
  was.status is not :canceled or now.total() == was.total()
}

pub fn changes_by_agreement(was: Commission, now: Commission, side: Side) -> Bool {
  if is_same_loop(was, now) { return true }
  quote = now.changes.last() else return false

  // Each side has said yes to this very quote, one of them earlier and the other in this step.
  is_agreed = match side {
    :animator => was.request?.change == some(:listed(quote))
    :client => is_for_latest_offer(was, quote)
    :guardian => false
  }

  is_agreed
    and was.status is :taken
    and quote.was == was.animation
    and quote.finished == was.deliveries.size
    and now.animation == quote.wanted
    and now.changes == was.changes + [quote]
    and now.deliveries == was.deliveries[..quote.kept()]
    and now.approved == min(was.approved, quote.kept())
    and now.request is none
}

pub fn confirms_current_quote(was: Commission, now: Commission, side: Side) -> Bool {
  request = now.request else return true

  // A change that was waiting may stay, but not once the commission stops being taken.
  if now.request == was.request { return now.status is :taken or was.status is not :taken }
  if now.status is not :taken { return false }
  match request.change {
    :listed(quote) => side is :client
      and quote.was == now.animation
      and quote.finished == now.deliveries.size
      and quote.wanted != now.animation
      and quote.wanted.is_offered_by(now.prices, agreed: now.animation.wishes)
    :in_words(_, none) if was.request is none => side is :client and now.animation.wishes.size < 10
    :in_words(_, none) => side is :client and is_reworded(was, now)
    :in_words(words, some(offer)) => side is :animator
      and offer.id == was.revision
      and was.request is some(Request { change: :in_words(written, _), reason })
      and words == written
      and request.reason == reason
  }
}

// Whether a change in words is waiting both before and after, and its words or its reason differ.
pub fn is_reworded(was: Commission, now: Commission) -> Bool {
  some(:in_words(old_words, _)) = was.request?.change else return false
  some(:in_words(new_words, _)) = now.request?.change else return false
  new_words != old_words or now.request?.reason != was.request?.reason
}

// A rewording costs the client nothing, and leaves the animator with no offer to be held to.
pub fn rewords_harmlessly(was: Commission, now: Commission) -> Bool {
  if not is_reworded(was, now) { return true }
  is_same_loop(was, now)
    and now.deliveries == was.deliveries
    and now.approved == was.approved
    and now.total() == was.total()
    and now.holds_a_slot() == was.holds_a_slot()
    and now.rejoined == was.rejoined
    and now.request?.change is some(:in_words(_, none))
}

// Whether the quote adds the words that are waiting, on the latest offer's terms, to the work as it
// stands, and changes nothing else.
pub fn is_for_latest_offer(commission: Commission, quote: Quote) -> Bool {
  some(:in_words(words, some(offer))) = commission.request?.change else return false
  wish = Wish { id: offer.id, words, stage: offer.stage, extra: offer.extra }
  quote.was == commission.animation
    and quote.finished == commission.deliveries.size
    and quote.wanted.picks == quote.was.picks
    and quote.wanted.wishes == quote.was.wishes + [wish]
}

pub fn works_in_order(was: Commission, now: Commission, side: Side) -> Bool {
  // `changes_by_agreement` says what an accepted change does to the stages.
  if not is_same_loop(was, now) { return true }
  if now.deliveries == was.deliveries and now.approved == was.approved { return true }
  if was.status is not :taken { return false }
  match side {
    :client => now.deliveries == was.deliveries and now.approved == was.approved + 1
    :animator => now.approved == was.approved and (is_one_more(was, now) or is_one_more(now, was))
    :guardian => false
  }
}

// Whatever the step was, the client never finds that they've approved art that they didn't see.
pub fn keeps_approved_art(was: Commission, now: Commission) -> Bool {
  now.approved <= was.deliveries.size
    and now.deliveries[..now.approved] == was.deliveries[..now.approved]
}

// Whether `longer` has the very same deliveries as `shorter`, and then one more.
fn is_one_more(shorter: Commission, longer: Commission) -> Bool {
  count = shorter.deliveries.size
  longer.deliveries.size == count + 1 and longer.deliveries[..count] == shorter.deliveries
}

fn is_same_loop(was: Commission, now: Commission) -> Bool {
  now.animation == was.animation and now.changes == was.changes
}
