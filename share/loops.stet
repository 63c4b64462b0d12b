// A loop as a client has picked it from a price list, and what each of its stages costs.
import ./prices { BasePrices, Choice, Label, Option, Price, PriceList, Usd }
import ./stages { Stage, StageCount }

// The choice that was made for one option.
pub data Pick { option_id: Int, option: Label, stage: Stage, choice: Choice }

// `picks` has one item for each option, in the price list's order.
pub data Loop { base: BasePrices, picks: List<Pick> }

pub fn Pick.of(option: Option, choice: Choice) -> Pick {
  Pick { option_id: option.id, option: option.name, stage: option.stage, choice }
}

fn Pick.extra_in(self, stage: Stage) -> Price {
  claim result == if Int(@stage) <= Int(stage) { @choice.extra } else { 0 }

  if stage.builds_on(@stage) { @choice.extra } else { 0 }
}

pub fn Loop.stage_price(self, stage: Stage) -> Usd {
  claim result >= @base.of_stage(stage)

  Usd(@base.of_stage(stage)) + @picks.sum(pick => Usd(pick.extra_in(stage)))
}

// What the first `count` stages cost together.
pub fn Loop.price_of_first(self, count: StageCount) -> Usd {
  Stage.all.sum(stage => if stage.is_among_first(count) { @stage_price(stage) } else { 0 })
}

pub fn Loop.price(self) -> Usd { @price_of_first(4) }

// `chosen` has a choice's id under its option's id. Any other option gets its first choice.
pub fn Loop.choose(prices: PriceList, chosen: Map<Int, Int>) -> Loop {
  picks = prices.options.map(option => {
    found = option.choices.first_where(choice => chosen.get(option.id) == choice.id)
    Pick.of(option, found else option.choices[0])
  })

  Loop { base: prices.base, picks }
}

pub fn Loop.chosen(self) -> Map<Int, Int> {
  Map.of(@picks, pick => (pick.option_id, pick.choice.id))
}

spec fn Pick.is_from(self, option: Option) -> Bool {
  (@option_id, @option, @stage) == (option.id, option.name, option.stage)
    and option.choices.has(@choice)
}

// A loop comes from the browser, prices and all, so the server asks this before it believes one.
pub fn Loop.is_offered_by(self, prices: PriceList) -> Bool {
  claim result
    == (@base == prices.base
      and @picks.size == prices.options.size
      and every i in 0..@picks.size { @picks[i].is_from(prices.options[i]) })

  if @base != prices.base or @picks.size != prices.options.size { return false }
  for i, option in prices.options {
    if not option.choices.any(choice => @picks[i] == Pick.of(option, choice)) { return false }
  }

  true
}
