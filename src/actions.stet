// What can be done to a commission, by whom and when. Mutations refuse by these, and the page's
// buttons come from them, so it offers just what the server allows.
import ./commission { Commission }
import ./roles { Side }

pub type Action = answer_order | cancel | finish | unfinish | approve

// Returns why this side may never do this, or none if it may. The first row that matches wins.
pub table side_refusal(side: Side, action: Action) -> Str? {
  :guardian | _                                     => "A guardian can read a commission, but can't change it."
  :client   | :answer_order or :finish or :unfinish => "Only the animator can do that."
  :animator | :approve                              => "Only the client can do that."
  _         | _                                     => none
}

// Returns why this can't be done at the moment, or none if it can.
pub fn timing_refusal(commission: Commission, action: Action) -> Str? {
  match (commission.status, action) {
    (:declined, _) => "This order was declined."
    (:canceled, _) => "This commission has been canceled."
    (:requested, :answer_order | :cancel) => none
    (:requested, _) => "The animator hasn't taken this order yet."
    (:taken, _) => refusal_once_taken(commission, action)
  }
}

fn refusal_once_taken(commission: Commission, action: Action) -> Str? {
  match action {
    :answer_order => "This order has already been taken."
    :cancel if commission.is_complete() => "This loop is complete, so it can't be canceled."
    :finish if commission.is_complete() => "Every stage is done."
    :finish if commission.awaits_approval() => "The client has to approve the last stage first."
    :unfinish | :approve if not commission.awaits_approval() =>
      "There's no stage waiting for approval."
    else => none
  }
}

pub fn allowed(commission: Commission, side: Side) -> List<Action> {
  Action.all.filter(action => {
    side_refusal(side, action) is none and timing_refusal(commission, action) is none
  })
}
