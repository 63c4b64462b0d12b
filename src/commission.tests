import ../share/loops { Suggested, loop_with }
import ../share/storefront { suggested_shop }

// The plainest loop, whose stages cost $6, $12, $10 and $8.
pub fn sample(finished: StageCount, approved: StageCount) -> Commission {
  Commission {
    brief: Brief { title: "Cat", idea: "A cat that hops.", reference: none },
    placed: Moment.epoch(),
    prices: suggested_shop.prices,
    animation: loop_with([]),
    status: :taken,
    deliveries: List.filled(finished, Delivery { link: none, at: Moment.epoch() }),
    approved,
  }
}

pub fn quote_on(commission: Commission, choices: [Suggested]) -> Quote {
  Quote { was: commission.animation, wanted: loop_with(choices), finished: commission.finished() }
}

pub fn asking(was: Commission, choices: [Suggested]) -> Commission {
  Commission { ..was, request: Request { change: :listed(quote_on(was, choices)), reason: "" } }
}

pub fn asking_in_words(was: Commission, words: Words) -> Commission {
  Commission { ..was, request: Request { change: :in_words(words, none), reason: "" } }
}

// The words and the terms are the wish's.
pub fn offering(was: Commission, wish: Wish) -> Commission {
  offer = Offer { id: wish.id, stage: wish.stage, extra: wish.extra, note: "" }
  Commission { ..was, request: Request { change: :in_words(wish.words, offer), reason: "" } }
}

pub fn new_order() -> Commission { Commission { ..sample(0, 0), status: :requested } }

pub fn with_change(was: Commission, quote: Quote) -> Commission {
  var changed = copy was
  changed.make_change(quote)
  changed
}

test "a change is charged for a finished stage even if it isn't approved yet" {
  before = sample(3, 2)
  after = with_change(before, quote_on(before, [:four_seconds]))
  expect after.finished() == 1 and after.approved == 1 and after.stage() == some(:motion)
  expect after.redo_charges() == 22 and after.total() == 73
}

test "a second change doesn't pay again for stages that the first has reopened" {
  done = sample(4, 4)
  longer = with_change(done, quote_on(done, [:four_seconds]))
  expect longer.holds_a_slot() and not done.holds_a_slot()
  expect with_change(longer, quote_on(longer, [:six_seconds])).redo_charges() == 30
}

test "a canceled commission costs its finished stages and its redo charges" {
  before = sample(2, 1)
  canceled = Commission {
    ..with_change(before, quote_on(before, [:four_seconds])),
    status: :canceled,
  }

  expect canceled.total() == 18
  expect Commission { ..sample(0, 0), status: :declined }.total() == 0
}

test "the animator can bill an unapproved stage from exactly 168 hours after it was done" {
  var commission = sample(2, 1)
  (time, total) = each((-1h, Usd(6)), (168h - 1ms, Usd(6)), (168h, Usd(18)))
  commission.cancel(:animator, Moment.epoch() + time)
  expect commission.total() == total and commission.finished() == 2
}

test "a change that was waiting in an earlier release is a listed one, with its quote and reason" {
  quote = quote_on(sample(2, 1), [:four_seconds])
  expect Request.upgrade(RequestV1 { quote, reason: "It's over too soon." })
    == Request { change: :listed(quote), reason: "It's over too soon." }
}
