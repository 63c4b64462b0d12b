import ./loops { Suggested, hat, loop_with, sparkles, wishing }

// The plainest loop's stages cost $6, $12, $10 and $8.
fn from_plain(choices: [Suggested], finished: StageCount) -> Quote {
  Quote { was: loop_with([]), wanted: loop_with(choices), finished }
}

test "a longer loop is charged for the finished stages from motion onward" {
  expect [0, 1, 2, 3, 4].map(finished => from_plain([:four_seconds], finished).redo_charge())
    == [0, 0, 12, 22, 30]

  quote = from_plain([:four_seconds], 3)
  expect quote.reopened() == [:motion, :lines]
  expect quote.kept() == 1 and quote.difference() == 15 and quote.added_price() == 37
}

test "two options that change together don't pay for a stage twice" {
  quote = from_plain([:four_seconds, :full_scene], 4)
  expect quote.affected() == some(:motion) and quote.redo_charge() == 30
  expect quote.swaps().map(swap => Text(swap.wanted.choice.label)) == ["4 seconds", "Full scene"]
}

test "a cheaper choice pays for the work as it was drawn, and takes the difference off" {
  quote = Quote { was: loop_with([:three_characters]), wanted: loop_with([]), finished: 1 }
  expect quote.redo_charge() == 12 and quote.difference() == -24 and quote.added_price() == -12
}

test "changing nothing reopens nothing" {
  quote = from_plain([], 4)
  expect quote.affected() is none and quote.added_price() == 0 and quote.kept() == 4
}

test "a quote goes out of date when a stage is finished, even at the same price" {
  expect from_plain([:cel_shaded], 1).added_price() == from_plain([:cel_shaded], 2).added_price()
  expect from_plain([:cel_shaded], 1) != from_plain([:cel_shaded], 2)
}

test "a wish is charged for the finished stages from its own onward, at what they cost before it" {
  quotes =
    [0, 1, 2, 3, 4].map(done => Quote.for_wish(wishing(loop_with([]), [hat]), sparkles, done))
  expect quotes.map(quote => quote.redo_charge()) == [0, 0, 0, 11.50, 21]
  expect quotes.all(quote => quote.difference() == 4 and quote.affected() == some(:lines))
}

test "a wish with no extra still reopens its stages, whether it's added or dropped" {
  adding = Quote.for_wish(loop_with([]), Wish { ..hat, stage: :motion, extra: 0 }, 3)
  quote = each(copy adding, Quote { was: adding.wanted, wanted: adding.was, finished: 3 })
  expect quote.reopened() == [:motion, :lines] and quote.added_price() == 22
}

test "a wish that's kept reopens nothing, and one that's dropped with a swap isn't charged twice" {
  was = wishing(loop_with([]), [hat])
  keeping = Quote { was, wanted: wishing(loop_with([:four_seconds]), [hat]), finished: 2 }
  expect keeping.redo_charge() == 13.50 and keeping.difference() == 15
  dropping = Quote { was, wanted: loop_with([:four_seconds]), finished: 2 }
  expect dropping.redo_charge() == 21 and dropping.difference() == 9
}

test "dropping one of two wishes that read the same takes off one extra" {
  was = wishing(loop_with([]), [hat, Wish { ..hat, id: 2 }])
  quote = Quote { was, wanted: wishing(was, [hat]), finished: 1 }
  expect quote.redo_charge() == 9 and quote.difference() == -6
}
