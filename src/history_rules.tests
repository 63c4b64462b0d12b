import ../share/loops { Wish }
import ../share/quotes { Quote }
import ../share/stages { StageCount }
import ./commission { asking, asking_in_words, new_order, offering, quote_on, sample, with_change }
import ./history { Happening }

data Step { what: Happening, side: Side, earlier: Commission?, later: Commission }

fn step(what: Happening, side: Side, earlier: Commission?, later: Commission) -> Step {
  Step { what, side, earlier, later }
}

// An offer's id is the revision that it was made at, and a sample's is 0.
const hat = Wish { id: 0, words: "Give her a hat", stage: :sketch, extra: 1.50 }

fn quote_for(wish: Wish, finished: StageCount) -> Quote {
  Quote.for_wish(sample(0, 0).animation, wish, finished)
}

// One fair step for each kind of entry.
fn fair_steps() -> List<Step> {
  (going, asked) = (sample(1, 1), asking(sample(1, 1), [:four_seconds]))
  (quote, motion_done) = (quote_on(going, [:four_seconds]), sample(2, 1))
  overtaken = Commission { ..motion_done, request: asked.request }
  reworded = asking_in_words(going, "A cap")
  [
    step(:ordered, :client, none, new_order()),
    step(:took_order, :animator, new_order(), sample(0, 0)),
    step(:declined_order, :animator, new_order(), Commission { ..new_order(), status: :declined }),
    step(:canceled, :client, asked, Commission { ..going, status: :canceled }),
    step(:finished(:motion, none), :animator, going, motion_done),
    step(:unfinished(:motion), :animator, motion_done, going),
    step(:approved(:motion), :client, motion_done, sample(2, 2)),
    step(:asked_for_change(quote), :client, going, asked),
    step(
      :confirmed_new_quote(quote_on(motion_done, [:four_seconds])),
      :client,
      overtaken,
      asking(motion_done, [:four_seconds]),
    ),
    step(
      :asked_in_words("Give her a hat"),
      :client,
      going,
      asking_in_words(going, "Give her a hat"),
    ),
    step(:reworded("A cap", false), :client, asking_in_words(going, hat.words), reworded),
    step(:reworded("A cap", true), :client, offering(going, hat), reworded),
    step(
      :offered(quote_for(hat, 1)),
      :animator,
      asking_in_words(going, hat.words),
      offering(going, hat),
    ),
    step(
      :confirmed_offer(quote_for(hat, 1)),
      :client,
      offering(going, hat),
      with_change(going, quote_for(hat, 1)),
    ),
    step(:withdrew_change, :client, asked, going),
    step(:declined_change, :animator, asked, going),
    step(:accepted_change(quote), :animator, asked, with_change(asked, quote)),
    step(:recorded_payment(5), :animator, going, Commission { ..going, paid: 5 }),
    step(:wrote, :client, going, going),
  ]
}

fn Step.is_told_by(self, what: Happening) -> Bool {
  tells_the_step(
    Event { at: Moment.epoch(), author_id: "", what, note: "" },
    @earlier,
    @later,
    @side,
  )
}

test "each step is told by its own kind of entry, and by no other" {
  kinds = fair_steps().map(fair => copy fair.what)
  for fair in fair_steps() {
    expect kinds.filter(what => fair.is_told_by(what)) == [fair.what]
  }
}

test "an entry can't name another stage, link, quote or amount" {
  lies: List<Happening> = [
    :finished(:lines, none),
    :finished(:motion, "https://art.example/other"),
    :unfinished(:sketch),
    :approved(:sketch),
    :asked_for_change(quote_on(sample(1, 1), [:six_seconds])),
    :confirmed_new_quote(quote_on(sample(2, 1), [:six_seconds])),
    :accepted_change(quote_on(sample(1, 1), [:six_seconds])),
    :asked_in_words("Give her a cap"),
    :reworded("Give her a hat", false),
    :reworded("Give her a hat", true),
    :offered(quote_for(hat, 0)),
    :offered(quote_for(Wish { ..hat, extra: 1 }, 1)),
    :confirmed_offer(quote_for(hat, 0)),
    :confirmed_offer(quote_for(Wish { ..hat, extra: 1 }, 1)),
    :recorded_payment(-5),
  ]

  for fair in fair_steps() { expect not lies.any(what => fair.is_told_by(what)) }
}

test "a payment can't ride along with another step" {
  for fair in fair_steps() {
    if fair.what is :ordered { continue }  // `starts_afresh` covers that one.
    var padded = copy fair
    padded.later.paid += 1
    expect not padded.is_told_by(fair.what)
  }
}
