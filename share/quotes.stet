// What a change of mind undoes, and what it costs.
import ./loops { Loop, Pick, Wish }
import ./prices { PriceList, Usd }
import ./stages { Stage, StageCount }

// What it takes to change a loop from `was` to `wanted`. It records how many stages were finished,
// so it stops being the current quote as soon as another one is, even if the price stays the same.
pub data Quote { was: Loop, wanted: Loop, finished: StageCount }
  where was.base == wanted.base and was.picks.size == wanted.picks.size

// The quote for adding one wish to a loop that has room for it.
pub fn Quote.for_wish(was: Loop, wish: Wish, finished: StageCount) -> Quote {
  claim result.was == was and result.finished == finished
  claim result.wanted.picks == was.picks and result.wanted.wishes == was.wishes + [wish]

  // It reopens just the finished stages from the wish's own onward, and the difference is its extra
  // once for each stage from there.
  claim every stage: Stage {
    result.reopens(stage) == (Int(wish.stage) <= Int(stage) < finished)
  }

  claim result.difference().units == wish.extra.units * (4 - Int(wish.stage))

  Quote { was, wanted: Loop { ..was, wishes: was.wishes + [wish] }, finished }
}

// Whether an option or a wish that differs is settled at this stage or an earlier one.
pub spec fn Quote.affects(self, stage: Stage) -> Bool {
  swaps_a_choice = any i in 0..@was.picks.size {
    @was.picks[i] != @wanted.picks[i]
      and (Int(@was.picks[i].stage) <= Int(stage) or Int(@wanted.picks[i].stage) <= Int(stage))
  }

  swaps_a_choice or @alters_wishes(stage)
}

spec fn Quote.alters_wishes(self, stage: Stage) -> Bool {
  @was.wishes.filter(wish => Int(wish.stage) <= Int(stage))
    != @wanted.wishes.filter(wish => Int(wish.stage) <= Int(stage))
}

// How many stages come before the earliest one that gains or loses a wish.
fn Quote.untouched_by_wishes(self) -> StageCount {
  claim every stage: Stage { (Int(stage) >= result) == @alters_wishes(stage) }

  // Once one stage is altered, so is each after it.
  proof stays_altered(self, :sketch, :motion)
  proof stays_altered(self, :motion, :lines)
  proof stays_altered(self, :lines, :color)
  Stage.all.find_where(stage => @was.wishes_in(stage) != @wanted.wishes_in(stage)) else 4
}

// What's drawn in one stage is drawn in each later one too.
proof fn stays_altered(quote: Quote, early: Stage, late: Stage) {
  require Int(early) <= Int(late)
  claim if quote.alters_wishes(early) { quote.alters_wishes(late) }

  earlier_wishes(quote.was.wishes, early, late)
  earlier_wishes(quote.wanted.wishes, early, late)
}

// An early stage's wishes can be picked out from a later one's.
proof fn earlier_wishes(wishes: [Wish], early: Stage, late: Stage) {
  require Int(early) <= Int(late)
  claim wishes
      .filter(wish => Int(wish.stage) <= Int(late))
      .filter(wish => Int(wish.stage) <= Int(early))
    == wishes.filter(wish => Int(wish.stage) <= Int(early))
}

// A stage that the change doesn't affect costs the same afterward.
proof fn keeps_its_price(quote: Quote, stage: Stage) {
  claim quote.affects(stage) or quote.wanted.listed_cents(stage) == quote.was.listed_cents(stage)

  filter_sum(quote.was.wishes, wish => Int(wish.stage) <= Int(stage), wish => wish.extra.units)
  filter_sum(quote.wanted.wishes, wish => Int(wish.stage) <= Int(stage), wish => wish.extra.units)
}

// How many stages come before the earliest one that the change affects.
fn Quote.untouched(self) -> StageCount {
  claim every stage: Stage { (Int(stage) >= result) == @affects(stage) }

  var count = @untouched_by_wishes()
  for i in 0..@was.picks.size {
    if @was.picks[i] != @wanted.picks[i] {
      count = min(count, min(Int(@was.picks[i].stage), Int(@wanted.picks[i].stage)))
    }
  }

  count
}

// The earliest stage that the change affects, or none if nothing changes.
pub fn Quote.affected(self) -> Stage? { Stage.all.get(@untouched()) }

// How many stages are still finished once the change is made.
pub fn Quote.kept(self) -> StageCount {
  claim every stage: Stage {
    (Int(stage) < result) == (Int(stage) < @finished and not @affects(stage))
  }

  min(@finished, @untouched())
}

pub fn Quote.reopens(self, stage: Stage) -> Bool {
  claim result == (Int(stage) < @finished and @affects(stage))

  stage.is_among_first(@finished) and not stage.is_among_first(@kept())
}

pub fn Quote.reopened(self) -> List<Stage> {
  claim every stage: Stage {
    result.has(stage) == (Int(stage) < @finished and @affects(stage))
  }

  Stage.all.filter(stage => @reopens(stage))
}

// The stages that are kept cost what they did, so work that's been earned isn't repriced.
pub proof fn keeps_earned_prices(quote: Quote) {
  claim quote.wanted.price_of_first(quote.kept()) == quote.was.price_of_first(quote.kept())

  // No stage that's kept is affected.
  keeps_its_price(quote, :sketch)
  keeps_its_price(quote, :motion)
  keeps_its_price(quote, :lines)
  keeps_its_price(quote, :color)
}

// The brief's rule for one stage: it's charged at its price if it's finished and is affected.
spec fn Quote.charge_for(self, stage: Stage) -> Int {
  if Int(stage) < @finished and @affects(stage) { @was.stage_price(stage).units } else { 0 }
}

pub fn Quote.redo_charge(self) -> Usd {
  claim result.units
    == @charge_for(:sketch) + @charge_for(:motion) + @charge_for(:lines) + @charge_for(:color)

  // Nobody pays to redo more work than there is, or anything at all before work has begun.
  claim 0 <= result <= @was.price_of_first(@finished)
  claim if @finished == 0 or @wanted == @was { result == 0 }

  @was.price_of_first(@finished) - @was.price_of_first(@kept())
}

// How much more the loop would have cost if it had been ordered this way. It may be below zero.
pub fn Quote.difference(self) -> Usd { @wanted.price() - @was.price() }

pub fn Quote.added_price(self) -> Usd {
  claim result.units
    == @added_by(:sketch) + @added_by(:motion) + @added_by(:lines) + @added_by(:color)

  // A stage that isn't affected adds nothing to the difference.
  proof keeps_its_price(self, :sketch)
  proof keeps_its_price(self, :motion)
  proof keeps_its_price(self, :lines)
  proof keeps_its_price(self, :color)
  @redo_charge() + @difference()
}

// What the client pays for one stage because of the change. One that's thrown away is paid for
// again in full, and one that isn't drawn yet only moves to its new price.
spec fn Quote.added_by(self, stage: Stage) -> Int {
  if not @affects(stage) { return 0 }
  if Int(stage) < @finished { return @wanted.listed_cents(stage) }
  @wanted.listed_cents(stage) - @was.listed_cents(stage)
}

pub fn Quote.added_wishes(self) -> List<Wish> {
  @wanted.wishes.filter(wish => not @was.wishes.has(wish))
}

pub fn Quote.dropped_wishes(self) -> List<Wish> {
  @was.wishes.filter(wish => not @wanted.wishes.has(wish))
}

// If no choice is swapped, nobody pays to redo a stage unless a wish that they drop is drawn in it.
pub proof fn dropping_reopens_its_stages(quote: Quote, prices: PriceList, stage: Stage) {
  require quote.wanted.is_picked_from(prices, agreed: quote.was.wishes)
  require quote.wanted.picks == quote.was.picks
  claim quote.reopens(stage)
    == (Int(stage) < quote.finished and any wish in quote.was.wishes {
      not quote.wanted.wishes.has(wish) and Int(wish.stage) <= Int(stage)
    })

  keeping(
    quote.was.wishes,
    wish => quote.wanted.wishes.has(wish),
    wish => Int(wish.stage) <= Int(stage),
  )
}

// A stage has the same wishes after a drop just if all of its own were kept.
proof fn keeping(wishes: [Wish], is_kept: fn(Wish) -> Bool, is_drawn: fn(Wish) -> Bool) {
  claim (wishes.filter(is_kept).filter(is_drawn) == wishes.filter(is_drawn))
    == every wish in wishes { is_kept(wish) or not is_drawn(wish) }
}

// One option's choice, before and after a change.
pub data Swap { was: Pick, wanted: Pick }

pub fn Quote.swaps(self) -> List<Swap> {
  var swaps = List<Swap>()
  for i, was in @was.picks {
    if @wanted.picks[i] != was { swaps.push(Swap { was, wanted: @wanted.picks[i] }) }
  }

  swaps
}
