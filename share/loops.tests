import ./storefront { suggested_shop }

// The choices that tests make from the suggested prices, with their ids there.
pub table Suggested | option_id: Int | choice_id: Int {
  two_characters    | 1              | 12
  three_characters  | 1              | 13
  four_seconds      | 2              | 22
  six_seconds       | 2              | 23
  full_scene        | 3              | 33
  flat              | 4              | 41
  cel_shaded        | 4              | 42
}

// Every other option gets its first choice, which is the cheapest.
pub fn loop_with(choices: [Suggested]) -> Loop {
  Loop.choose(suggested_shop.prices, Map.of(choices, it => (it.option_id, it.choice_id)))
}

test "an extra is added to its option's stage and each later one" {
  two_in_a_scene = loop_with([:two_characters, :full_scene])
  expect Stage.all.map(stage => two_in_a_scene.stage_price(stage)) == [9, 15, 20, 18]
  expect two_in_a_scene.price() == 62 and two_in_a_scene.price_of_first(2) == 24
  expect loop_with([]).price() == 36
}

fn costing(extra: Price, stage: Stage) -> Pick {
  Pick { option_id: 1, option: "Option", stage, choice: Choice { id: 1, label: "Choice", extra } }
}

test "extras add up to the cent, in any order, and when they share a stage" {
  odd = Loop {
    base: BasePrices { sketch: 0, motion: 1.99, lines: 1_000, color: 0.01 },
    picks: [costing(0.07, :color), costing(2.50, :motion), costing(0.33, :motion)],
  }

  expect Stage.all.map(stage => odd.stage_price(stage)) == [0, 4.82, 1_002.83, 2.91]
  expect odd.price() == 1_010.56
}

test "a loop is only believed with every option, and at the listed prices" {
  var forged = loop_with([:two_characters, :full_scene])
  expect forged.is_picked_from(suggested_shop.prices)
  match each(0..5) {
    0 => forged.base.color = 1
    1 => forged.picks[0].choice.extra = 0
    2 => forged.picks[0].stage = :color
    3 => forged.picks.truncate(3)
    else => forged.picks.swap(0, 1)
  }

  expect not forged.is_picked_from(suggested_shop.prices)
}

pub fn wishing(animation: Loop, wishes: [Wish]) -> Loop { Loop { ..animation, wishes } }

pub const hat = Wish { id: 1, words: "Give her a hat", stage: :sketch, extra: 1.50 }
pub const sparkles = Wish { id: 2, words: "Add sparkles", stage: :lines, extra: 2 }

test "a wish's extra is added to its stage and each later one" {
  animation = wishing(loop_with([:cel_shaded]), [hat, sparkles])
  expect Stage.all.map(stage => animation.stage_price(stage)) == [7.50, 13.50, 13.50, 17.50]
  expect animation.price() == 52
}

test "a loop is only believed with wishes that were agreed, as they were agreed" {
  (plain, prices, agreed) = (loop_with([]), suggested_shop.prices, [hat, sparkles])
  expect not wishing(plain, [hat]).is_picked_from(prices)

  kept: List<List<Wish>> = [[], [hat], [sparkles], [hat, sparkles]]
  expect kept.all(wishes => wishing(plain, wishes).is_picked_from(prices, agreed: agreed))
  forged: List<List<Wish>> = [
    [sparkles, hat],
    [hat, hat],
    [Wish { ..hat, extra: 0 }],
    [Wish { ..hat, stage: :color }],
    [Wish { ..hat, words: "Give her a castle" }],
  ]

  expect not forged.any(wishes => wishing(plain, wishes).is_picked_from(prices, agreed: agreed))
}
