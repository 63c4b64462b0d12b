// A loop as a client has picked it from a price list, and what each of its stages costs.
import ./prices { BasePrices, Choice, Label, Option, Price, PriceList, Usd, full_extra }
import ./stages { Stage, StageCount }
import ./writing { Words }

// The choice that was made for one option.
pub data Pick { option_id: Int, option: Label, stage: Stage, choice: Choice }

// A change in the client's own words, at the stage and the extra that the animator offered. `id`
// is the offer's, so two wishes can have the same words.
pub data Wish { key id: Int, words: Words, stage: Stage, extra: Price }

pub const max_wishes = 10

pub const no_room_for_a_wish =
  "A loop can have {max_wishes} changes in your own words at a time. Ask to drop one first."

pub type Wishes = List<Wish> where it.size <= max_wishes

// `picks` has one item for each option, in the price list's order. The oldest wish is first.
pub data Loop { base: BasePrices, picks: List<Pick>, wishes: Wishes = [] }

pub fn Pick.of(option: Option, choice: Choice) -> Pick {
  Pick { option_id: option.id, option: option.name, stage: option.stage, choice }
}

fn Pick.extra_in(self, stage: Stage) -> Price {
  claim result == if Int(@stage) <= Int(stage) { @choice.extra } else { 0 }

  if stage.builds_on(@stage) { @choice.extra } else { 0 }
}

// The wishes that have to be drawn in this stage.
pub fn Loop.wishes_in(self, stage: Stage) -> List<Wish> {
  claim result == @wishes.filter(wish => Int(wish.stage) <= Int(stage))

  @wishes.filter(wish => stage.builds_on(wish.stage))
}

// The price list's rule, in cents: a stage costs its base price, plus each extra that's settled at
// that stage or an earlier one. This calls none of the code that it judges.
pub spec fn Loop.listed_cents(self, stage: Stage) -> Int {
  base = [@base.sketch, @base.motion, @base.lines, @base.color][Int(stage)]
  base.units
    + @picks.sum(pick => if Int(pick.stage) <= Int(stage) { pick.choice.extra.units } else { 0 })
    + @wishes.sum(wish => if Int(wish.stage) <= Int(stage) { wish.extra.units } else { 0 })
}

pub fn Loop.stage_price(self, stage: Stage) -> Usd {
  claim result.units == @listed_cents(stage)
  claim result >= @base.of_stage(stage)

  Usd(@base.of_stage(stage))
    + @picks.sum(pick => Usd(pick.extra_in(stage)))
    + @wishes.sum(wish => if stage.builds_on(wish.stage) { Usd(wish.extra) } else { 0 })
}

// What the first `count` stages cost together.
pub fn Loop.price_of_first(self, count: StageCount) -> Usd {
  Stage.all.sum(stage => if stage.is_among_first(count) { @stage_price(stage) } else { 0 })
}

pub fn Loop.price(self) -> Usd {
  claim result.units
    == @listed_cents(:sketch)
      + @listed_cents(:motion)
      + @listed_cents(:lines)
      + @listed_cents(:color)

  @price_of_first(4)
}

// A loop costs its base prices, what the shop says that each of its choices adds, and what each
// wish's offer added, and no more.
pub proof fn costs_what_was_advertised(animation: Loop) {
  spec base = animation.base
  claim animation.price().units
    == base.sketch.units
      + base.motion.units
      + base.lines.units
      + base.color.units
      + animation.picks.sum(pick => full_extra(pick.choice.extra, pick.stage).units)
      + animation.wishes.sum(wish => full_extra(wish.extra, wish.stage).units)
}

// `chosen` has a choice's id under its option's id. Any other option gets its first choice.
pub fn Loop.choose(prices: PriceList, chosen: Map<Int, Int>) -> Loop {
  // Whatever a client picks on the page is a loop that the server believes.
  claim result.is_picked_from(prices)

  picks = prices.options.map(option => {
    found = option.choices.first_where(choice => chosen.get(option.id) == choice.id)
    Pick.of(option, found else option.choices[0])
  })

  Loop { base: prices.base, picks }
}

pub fn Loop.chosen(self) -> Map<Int, Int> {
  Map.of(@picks, pick => (pick.option_id, pick.choice.id))
}

spec fn Pick.is_from(self, option: Option) -> Bool {
  (@option_id, @option, @stage) == (option.id, option.name, option.stage)
    and option.choices.has(@choice)
}

// A loop comes from the browser, prices and all, so the server asks this before it believes one.
// It may have any of the wishes that are `agreed`, in their order, and no others.
pub fn Loop.is_picked_from(self, prices: PriceList, agreed: [Wish] = []) -> Bool {
  claim result
    == (@base == prices.base
      and @wishes == agreed.filter(wish => @wishes.has(wish))
      and @picks.size == prices.options.size
      and every i in 0..@picks.size { @picks[i].is_from(prices.options[i]) })

  if @wishes != agreed.filter(wish => @wishes.has(wish)) { return false }
  if @base != prices.base or @picks.size != prices.options.size { return false }
  for i, option in prices.options {
    if not option.choices.any(choice => @picks[i] == Pick.of(option, choice)) { return false }
  }

  true
}
