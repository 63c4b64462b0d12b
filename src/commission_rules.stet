// How one step may take a commission from `earlier` to `later`. `State.rules` holds every step to
// these. The mutations don't call them, so a slip in one can't also be a slip in its rule.
import ../share/loops { Wish }
import ../share/quotes { Quote }
import ./commission { Commission, Request }
import ./roles { Side }

pub fn starts_afresh(order: Commission) -> Bool {
  order.status is :requested
    and order.deliveries.is_empty()
    and order.request is none
    and order.changes.is_empty()
    and order.paid == 0
}

// ## Every step

pub fn keeps_its_terms(earlier: Commission, later: Commission, side: Side) -> Bool {
  side is not :guardian
    and later.brief == earlier.brief
    and later.placed == earlier.placed
    and later.prices == earlier.prices
}

pub fn moves_status_fairly(earlier: Commission, later: Commission, side: Side) -> Bool {
  match (earlier.status, later.status) {
    (:requested, :taken | :declined) => side is :animator
    (:requested | :taken, :canceled) => earlier.approved < 4
    else => later.status == earlier.status
  }
}

// `access.open_as_seen` goes by the revision, so an old screen would miss a step that kept it.
pub fn raises_the_revision(earlier: Commission, later: Commission) -> Bool {
  later.revision > earlier.revision
}

// ## Work

pub fn works_in_order(earlier: Commission, later: Commission, side: Side) -> Bool {
  // `changes_by_agreement` says what an accepted change does to the stages.
  if not is_same_loop(earlier, later) { return true }
  if later.deliveries == earlier.deliveries and later.approved == earlier.approved { return true }
  if earlier.status is not :taken { return false }
  match side {
    :client => later.deliveries == earlier.deliveries and later.approved == earlier.approved + 1
    :animator => later.approved == earlier.approved
      and (is_one_more(earlier, later) or is_one_more(later, earlier))
    :guardian => false
  }
}

// Whether `longer` has the very same deliveries as `shorter`, and then one more.
fn is_one_more(shorter: Commission, longer: Commission) -> Bool {
  count = shorter.deliveries.size
  longer.deliveries.size == count + 1 and longer.deliveries[..count] == shorter.deliveries
}

// Whatever the step was, the client never finds that they've approved art that they didn't see.
pub fn keeps_approved_art(earlier: Commission, later: Commission) -> Bool {
  later.approved <= earlier.deliveries.size
    and later.deliveries[..later.approved] == earlier.deliveries[..later.approved]
}

// ## Changes

// What may be left waiting: a current quote or words from the client, or the animator's offer.
pub fn asks_and_offers_fairly(earlier: Commission, later: Commission, side: Side) -> Bool {
  request = later.request else return true

  // A change that was waiting may stay, but not once the commission stops being taken.
  if later.request == earlier.request {
    return later.status is :taken or earlier.status is not :taken
  }

  if later.status is not :taken { return false }
  match request.change {
    :listed(quote) => side is :client
      and quote.was == later.animation
      and quote.finished == later.deliveries.size
      and quote.wanted != later.animation
      and quote.wanted.is_picked_from(later.prices, agreed: later.animation.wishes)
    :in_words(_, none) if earlier.request is none =>
      side is :client and later.animation.wishes.size < 10
    :in_words(_, none) => side is :client and is_reworded(earlier, later)
    :in_words(words, some(offer)) => side is :animator
      and offer.id == earlier.revision
      and earlier.request is some(Request { change: :in_words(written, _), reason })
      and words == written
      and request.reason == reason
  }
}

// A rewording costs the client nothing, and leaves the animator with no offer to be held to.
pub fn rewords_harmlessly(earlier: Commission, later: Commission) -> Bool {
  if not is_reworded(earlier, later) { return true }
  is_same_loop(earlier, later)
    and later.deliveries == earlier.deliveries
    and later.approved == earlier.approved
    and later.total() == earlier.total()
    and later.holds_a_slot() == earlier.holds_a_slot()
    and later.rejoined == earlier.rejoined
    and later.request?.change is some(:in_words(_, none))
}

pub fn changes_by_agreement(earlier: Commission, later: Commission, side: Side) -> Bool {
  if is_same_loop(earlier, later) { return true }
  quote = later.changes.last() else return false

  // Each side has said yes to this very quote, one of them earlier and the other in this step.
  is_agreed = match side {
    :animator => earlier.request?.change == some(:listed(quote))
    :client => is_for_latest_offer(earlier, quote)
    :guardian => false
  }

  is_agreed
    and earlier.status is :taken
    and quote.was == earlier.animation
    and quote.finished == earlier.deliveries.size
    and later.animation == quote.wanted
    and later.changes == earlier.changes + [quote]
    and later.deliveries == earlier.deliveries[..quote.kept()]
    and later.approved == min(earlier.approved, quote.kept())
    and later.request is none
}

// Whether a change in words is waiting both before and after, and its words or its reason differ.
pub fn is_reworded(earlier: Commission, later: Commission) -> Bool {
  some(:in_words(old_words, _)) = earlier.request?.change else return false
  some(:in_words(new_words, _)) = later.request?.change else return false
  new_words != old_words or later.request?.reason != earlier.request?.reason
}

// Whether the quote adds the words that are waiting, on the latest offer's terms, to the work as it
// stands, and changes nothing else.
pub fn is_for_latest_offer(commission: Commission, quote: Quote) -> Bool {
  some(:in_words(words, some(offer))) = commission.request?.change else return false
  wish = Wish { id: offer.id, words, stage: offer.stage, extra: offer.extra }
  quote.was == commission.animation
    and quote.finished == commission.deliveries.size
    and quote.wanted.picks == quote.was.picks
    and quote.wanted.wishes == quote.was.wishes + [wish]
}

fn is_same_loop(earlier: Commission, later: Commission) -> Bool {
  later.animation == earlier.animation and later.changes == earlier.changes
}

// ## Money

// The animator can't bill a stage that the client has neither approved nor had a week to look at.
// All other work that was finished is owed, and that total is final.
pub fn bills_a_cancel_fairly(
  earlier: Commission,
  later: Commission,
  side: Side,
  now: Moment,
) -> Bool {
  if earlier.status is :canceled { return later.total() == earlier.total() }
  if later.status is not :canceled { return true }
  has_had_a_week = earlier.deliveries.last() is some(latest) and now - latest.at >= 168h
  owed = if side is :client or has_had_a_week { earlier.deliveries.size } else { earlier.approved }
  later.total() == earlier.animation.price_of_first(owed) + earlier.redo_charges()
}

pub fn records_payments_fairly(earlier: Commission, later: Commission, side: Side) -> Bool {
  later.paid == earlier.paid or side is :animator
}
