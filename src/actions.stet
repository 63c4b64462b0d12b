// What can be done to a commission, by whom and when. Mutations refuse by these, and the page's
// buttons come from them, so it shows just what the server allows.
import ../share/loops { max_wishes, no_room_for_a_wish }
import ./commission { Commission }
import ./roles { Side }

// The columns say who may do each. A guardian may do none of them.
pub table Action  | is_for_client: Bool | is_for_animator: Bool {
  answer_order    | false               | true
  cancel          | true                | true
  finish          | false               | true
  unfinish        | false               | true
  approve         | true                | false
  ask_for_change  | true                | false
  ask_in_words    | true                | false
  reword          | true                | false
  make_offer      | false               | true
  confirm_offer   | true                | false
  confirm_quote   | true                | false
  withdraw_change | true                | false
  accept_change   | false               | true
  decline_change  | false               | true
  record_payment  | false               | true
  write           | true                | true
}

// Returns why this side may never do this, or none if it may.
pub fn side_refusal(side: Side, action: Action) -> Str? {
  match side {
    :guardian => "A guardian can read a commission, but can't change it."
    :client if not action.is_for_client => "Only the animator can do that."
    :animator if not action.is_for_animator => "Only the client can do that."
    else => none
  }
}

// Returns why this can't be done at the moment, or none if it can.
pub fn timing_refusal(commission: Commission, action: Action) -> Str? {
  match (commission.status, action) {
    (_, :write | :record_payment) => none
    (:declined, _) => "This order was declined."
    (:canceled, _) => "This commission has been canceled."
    (:requested, :answer_order | :cancel) => none
    (:requested, _) => "The animator hasn't taken this order yet."
    (:taken, _) => refusal_once_taken(commission, action)
  }
}

fn refusal_once_taken(commission: Commission, action: Action) -> Str? {
  match action {
    :answer_order => "This order has already been taken."
    :cancel if commission.is_complete() => "This loop is complete, so it can't be canceled."
    :finish if commission.is_complete() => "Every stage is done."
    :finish if commission.awaits_approval() => "The client has to approve the last stage first."
    :unfinish | :approve if not commission.awaits_approval() =>
      "There's no stage waiting for approval."
    :ask_for_change | :ask_in_words if commission.request is not none =>
      "A change is already waiting."
    :ask_in_words if commission.animation.wishes.size >= max_wishes => no_room_for_a_wish
    :reword | :make_offer | :confirm_offer | :confirm_quote | :withdraw_change | :accept_change
        | :decline_change if commission.request is none => "That change is no longer waiting."
    :confirm_quote | :accept_change if commission.is_asked_in_words() =>
      "A change in the client's own words is only made by confirming an offer."
    :reword if not commission.is_asked_in_words() =>
      "That change is on the price list, so it can't be reworded."
    :make_offer if not commission.is_asked_in_words() =>
      "That change is on the price list, so it needs no offer."
    :confirm_offer if commission.offered_quote() is none => "There's no offer to confirm."
    :confirm_quote if not commission.needs_new_quote() =>
      "You've already confirmed the current quote."
    :accept_change if commission.needs_new_quote() => "The client has to confirm a new quote first."
    else => none
  }
}

pub fn allowed(commission: Commission, side: Side) -> List<Action> {
  Action.all.filter(action => {
    side_refusal(side, action) is none and timing_refusal(commission, action) is none
  })
}
