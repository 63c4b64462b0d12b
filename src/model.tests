// A plain model of one commission, written from NOTES.md. It shares no code with the app, so keep it
// that way. Money is in cents, and stages, options and choices are counted from 0.
import random
import ./actions { Action }

// An option: the stage where it's settled, and what each of its choices adds.
pub data Offer { stage: Int, extras: List<Int> }

// A price list.
pub data Menu { base: List<Int>, offers: List<Offer> }

pub const suggested_menu = Menu {
  base: [600, 1200, 1000, 800],
  offers: [
    Offer { stage: 0, extras: [0, 300, 600] },
    Offer { stage: 1, extras: [0, 500, 900] },
    Offer { stage: 2, extras: [0, 200, 700] },
    Offer { stage: 3, extras: [0, 600] },
  ],
}

// It has cents, a free stage, options out of order, two at motion and none at sketch or clean
// lines, a first choice that isn't the cheapest, and two choices at one price.
pub const awkward_menu = Menu {
  base: [199, 0, 1001, 33],
  offers: [
    Offer { stage: 3, extras: [7, 0, 250] },
    Offer { stage: 1, extras: [125, 125] },
    Offer { stage: 1, extras: [99, 1, 100_000] },
  ],
}

// Any price list that the shop allows, from no options up to 8 with 8 choices each.
pub fn Menu.random(edit rng: random.Rng) -> Menu {
  var offers = List<Offer>()
  for _ in 0..rng.below(9) {
    choice_count = 1 + rng.below(8)
    extras = random_prices(edit rng, choice_count)
    offers.push(Offer { stage: rng.below(4), extras })
  }

  Menu { base: random_prices(edit rng, 4), offers }
}

fn random_prices(edit rng: random.Rng, count: Int) -> List<Int> {
  var prices = List<Int>()
  for _ in 0..count {
    prices.push(match rng.below(8) {
      0 => 0
      1 => 100_000
      else => rng.below(2_000)
    })
  }

  prices
}

pub data Model {
  menu: Menu,  // The one that it was ordered from.
  choices: List<Int>,
  is_taken: Bool = false,
  is_canceled: Bool = false,
  done: Int = 0,
  approved: Int = 0,
  wanted: List<Int>? = none,
  done_when_confirmed: Int = 0,
  thrown_away: Int = 0,
}

fn Model.cost(self, stage: Int) -> Int {
  var cost = @menu.base[stage]
  for i, offer in @menu.offers {
    if offer.stage <= stage { cost += offer.extras[@choices[i]] }
  }

  cost
}

pub fn Model.total(self) -> Int {
  var total = @thrown_away
  for stage in 0..if @is_canceled { @done } else { 4 } { total += @cost(stage) }
  total
}

pub fn Model.allows(self, person: Str, action: Action) -> Bool {
  (is_ann, is_kit) = (person == "ann", person == "kit")
  is_going = @is_taken and not @is_canceled
  is_waiting = is_going and @wanted is not none
  match action {
    :answer_order => is_kit and not @is_taken and not @is_canceled
    :cancel => (is_ann or is_kit) and not @is_canceled and @approved < 4
    :finish => is_kit and is_going and @done == @approved and @done < 4
    :unfinish => is_kit and is_going and @done > @approved
    :approve => is_ann and is_going and @done > @approved
    :ask_for_change => is_ann and is_going and not is_waiting
    :confirm_quote => is_ann and is_waiting and @done != @done_when_confirmed
    :withdraw_change => is_ann and is_waiting
    :accept_change => is_kit and is_waiting and @done == @done_when_confirmed
    :decline_change => is_kit and is_waiting
    :record_payment => is_kit
    :write => is_ann or is_kit
  }
}

pub fn Model.apply(edit self, action: Action, wanted: [Int]) {
  match action {
    :answer_order => @is_taken = true
    :cancel => @is_canceled = true
    :finish => @done += 1
    :unfinish => @done -= 1
    :approve => @approved += 1
    :ask_for_change | :confirm_quote => {
      @wanted = wanted
      @done_when_confirmed = @done
    }
    :withdraw_change | :decline_change => @wanted = none
    :accept_change => {
      while @done > 0 and @has_drawn_other_than(wanted) {
        @done -= 1
        @thrown_away += @cost(@done)
      }

      @approved = min(@approved, @done)
      @choices = wanted
      @wanted = none
    }
    :record_payment | :write => {}
  }
}

// Whether a finished stage has settled an option in some other way than `wanted`.
fn Model.has_drawn_other_than(self, wanted: [Int]) -> Bool {
  for i, offer in @menu.offers {
    if offer.stage < @done and @choices[i] != wanted[i] { return true }
  }

  false
}

// Returns the waiting change, or else a new one in one or two options. That's no change at all if
// they have only one choice.
pub fn Model.next_wanted(self, edit rng: random.Rng) -> List<Int> {
  if @wanted is some(waiting) { return waiting }
  var wanted = copy @choices
  if wanted.is_empty() { return wanted }
  for _ in 0..=rng.below(2) {
    option = rng.below(wanted.size)
    wanted[option] = (@choices[option] + 1) % @menu.offers[option].extras.size
  }

  wanted
}
