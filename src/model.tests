// A plain model of one commission, written from NOTES.md. It shares no code with the app, so keep
// it that way. Money is in cents, and stages, options and choices are counted from 0.
import random

// An option: the stage where it's settled, and what each of its choices adds.
pub data MenuOption { stage: Int, extras: List<Int> }

// A price list.
pub data Menu { base: List<Int>, options: List<MenuOption> }

pub const suggested_menu = Menu {
  base: [600, 1200, 1000, 800],
  options: [
    MenuOption { stage: 0, extras: [0, 300, 600] },
    MenuOption { stage: 1, extras: [0, 500, 900] },
    MenuOption { stage: 2, extras: [0, 200, 700] },
    MenuOption { stage: 3, extras: [0, 600] },
  ],
}

// It has cents, a free stage, options out of order, two at motion and none at sketch or clean
// lines, a first choice that isn't the cheapest, and two choices at one price.
pub const awkward_menu = Menu {
  base: [199, 0, 1001, 33],
  options: [
    MenuOption { stage: 3, extras: [7, 0, 250] },
    MenuOption { stage: 1, extras: [125, 125] },
    MenuOption { stage: 1, extras: [99, 1, 100_000] },
  ],
}

// Any price list that the shop allows, from no options up to 8 with 8 choices each.
pub fn Menu.random(edit rng: random.Rng) -> Menu {
  var options = List<MenuOption>()
  for _ in 0..rng.below(9) {
    choice_count = 1 + rng.below(8)
    extras = random_prices(edit rng, choice_count)
    options.push(MenuOption { stage: rng.below(4), extras })
  }

  Menu { base: random_prices(edit rng, 4), options }
}

fn random_prices(edit rng: random.Rng, count: Int) -> List<Int> {
  var prices = List<Int>()
  for _ in 0..count {
    prices.push(match rng.below(8) {
      0 => 0
      1 => 100_000
      else => rng.below(2_000)
    })
  }

  prices
}

// A change in the client's own words, on the terms that were offered after `step` steps.
pub data Custom { step: Int, words: Text, stage: Int, extra: Int }

// Kit is the animator, Ann is the client, Mum is a guardian, and Bo is a stranger.
pub type Person = bo | mum | kit | ann

pub table Move   | is_anns: Bool | is_kits: Bool {
  take_order     | false         | true
  decline_order  | false         | true
  cancel         | true          | true
  finish         | false         | true
  unfinish       | false         | true
  approve        | true          | false
  ask            | true          | false
  confirm        | true          | false
  describe       | true          | false
  reword         | true          | false
  make_offer     | false         | true
  take_offer     | true          | false
  withdraw       | true          | false
  accept         | false         | true
  decline_change | false         | true
  pay            | false         | true
  refund         | false         | true
  write          | true          | true
}

// A move that's made from a screen which showed `seen`. Each move uses only the fields that it
// needs. `custom` has the words to ask in, and the stage and the extra to offer.
pub data Attempt {
  move: Move,
  seen: Model,
  wanted: Design,
  custom: Custom,
  reason: Text,
  cents: Int,
  link: Text,
}

// All that a change can alter.
pub data Design { choices: List<Int>, customs: List<Custom> = [] }

// A message or an ask. A rewording is a message. Commissions are told apart by any number.
pub data Sending { sender: Person, commission: Int, is_ask: Bool, hour: Int }

// What the limits say to `next`, after all that was sent `earlier`. Only the sender's own count.
pub fn answer_by_limits(earlier: [Sending], next: Sending) -> Answer {
  own = earlier.filter(it => it.sender == next.sender and it.is_ask == next.is_ask)
  (in_all, in_a_day) = if next.is_ask { (100, 10) } else { (250, 50) }
  if own.count(it => it.commission == next.commission) >= in_all { return :never_again }
  if next.sender is :kit or own.count(it => it.hour + 24 > next.hour) < in_a_day { return :done }
  :not_today
}

pub type Standing = waiting | going | declined | canceled

pub data Model {
  menu: Menu,  // The one that it was ordered from.
  design: Design,
  standing: Standing = :waiting,
  links: List<Text> = [],                // One for each stage that's done.
  hours_done: List<Int> = [0, 0, 0, 0],  // When each stage was last marked done.
  approved: Int = 0,
  unbilled: Int = 0,  // How many of the stages that are done.
  wanted: Design? = none,
  done_when_confirmed: Int = 0,
  described: Text? = none,
  reason: Text = "",  // The one that goes with `described`.
  offered: Custom? = none,
  thrown_away: Int = 0,
  paid: Int = 0,
  steps: Int = 0,  // A message isn't one.
  hour: Int = 0,
  sent: List<Sending> = [],
}

pub fn Model.done(self) -> Int { @links.size }

fn Model.cost(self, stage: Int) -> Int {
  var cost = @menu.base[stage]
  for i, option in @menu.options {
    if option.stage <= stage { cost += option.extras[@design.choices[i]] }
  }

  for custom in @design.customs {
    if custom.stage <= stage { cost += custom.extra }
  }

  cost
}

fn Model.bill_for(self, stage_count: Int) -> Int {
  var total = @thrown_away
  for stage in 0..stage_count { total += @cost(stage) }
  total
}

pub fn Model.earned(self) -> Int { @bill_for(@done() - @unbilled) }

pub fn Model.total(self) -> Int {
  if @is_alive() { @bill_for(4) } else { @earned() }
}

pub fn Model.holds_a_slot(self) -> Bool { @is_alive() and (@approved < 4 or @has_a_change()) }

fn Model.has_a_change(self) -> Bool { @wanted is not none or @described is not none }

fn Model.is_alive(self) -> Bool { @standing is :waiting | :going }

fn Move.belongs_to(self, person: Person) -> Bool {
  (person is :ann and @is_anns) or (person is :kit and @is_kits)
}

fn Model.is_time_for(self, move: Move) -> Bool {
  is_going = @standing is :going
  is_waiting = is_going and @wanted is not none
  match move {
    :take_order | :decline_order => @standing is :waiting
    :cancel => @is_alive() and @approved < 4
    :finish => is_going and @done() == @approved and @done() < 4
    :unfinish | :approve => is_going and @done() > @approved
    :ask => is_going and not @has_a_change()
    :describe => is_going and not @has_a_change() and @design.customs.size < 10
    :reword | :make_offer => @described is not none
    :take_offer => @offered is not none
    :confirm => is_waiting and @done() != @done_when_confirmed
    :accept => is_waiting and @done() == @done_when_confirmed
    :withdraw | :decline_change => @has_a_change()
    :pay | :refund | :write => true
  }
}

// Whether this person's screen should have a button for the move.
pub fn Model.has_button_for(self, person: Person, move: Move) -> Bool {
  move.belongs_to(person) and @is_time_for(move)
}

pub type Answer = done | not_found | forbidden | invalid | out_of_date | not_today | never_again

fn Model.sending(self, person: Person, move: Move) -> Sending? {
  if move is not :write | :reword | :ask | :describe { return none }
  Sending { sender: person, commission: 0, is_ask: move is :ask | :describe, hour: @hour }
}

fn Model.answer_to(self, person: Person, attempt: Attempt) -> Answer {
  Attempt { move, seen, wanted, cents, .. } = attempt
  if person is :bo { return :not_found }
  if not move.belongs_to(person) { return :forbidden }
  if not @is_time_for(move) { return :invalid }
  if move is :reword and seen.steps != @steps { return :out_of_date }
  if @sending(person, move) is some(next) {
    answer = answer_by_limits(@sent, next)
    if answer != :done { return answer }
  }

  match move {
    :write | :describe => :done
    :reword if @described == attempt.custom.words and @reason == attempt.reason => :invalid

    // A quote only goes by the loop and the stages that are done.
    :confirm if @wanted != wanted => :invalid
    :ask | :confirm if seen.design != @design => :invalid
    :ask | :confirm if seen.done() != @done() => :out_of_date
    :ask | :confirm => if wanted == @design { :invalid } else { :done }

    :take_offer if seen.offered != @offered or seen.done() != @done() => :out_of_date
    :take_offer => :done

    _ if seen.steps != @steps => :out_of_date
    :refund if cents > @paid => :invalid
    else => :done
  }
}

// Makes the move if it's allowed, and returns what the server should answer.
pub fn Model.attempt(edit self, person: Person, attempt: Attempt) -> Answer {
  answer = @answer_to(person, attempt)
  if answer != :done { return answer }
  if @sending(person, attempt.move) is some(next) { @sent.push(next) }
  match attempt.move {
    :take_order => @standing = :going
    :decline_order => @standing = :declined
    :cancel => self = @canceled_by(person)
    :finish => {
      @hours_done[@done()] = @hour
      @links.push(attempt.link)
    }
    :unfinish => @links.truncate(@done() - 1)
    :approve => @approved += 1
    :ask | :confirm => {
      @wanted = attempt.wanted
      @done_when_confirmed = @done()
    }
    :describe | :reword => {
      @described = attempt.custom.words
      @reason = attempt.reason
      @offered = none
    }
    :make_offer => @offered = Custom {
      ..attempt.custom,
      step: @steps,
      words: @described else never,
    }
    :take_offer => {
      @change_to(Design { ..@design, customs: @design.customs + [@offered else never] })
      @end_change()
    }
    :withdraw | :decline_change => @end_change()
    :accept => @change_to(@wanted.take() else never)
    :pay => @paid += attempt.cents
    :refund => @paid -= attempt.cents
    :write => return answer
  }

  @steps += 1
  answer
}

fn Model.end_change(edit self) {
  self = Model { ..self, wanted: none, described: none, offered: none }
}

pub fn Model.canceled_by(self, person: Person) -> Model {
  var model = Model { ..self, standing: :canceled }
  model.end_change()
  for stage in @approved..@done() {
    if person is :kit and @hour < @hours_done[stage] + 168 { model.unbilled += 1 }
  }

  model
}

fn Model.change_to(edit self, wanted: Design) {
  while @has_drawn_other_than(wanted) {
    @links.truncate(@done() - 1)
    @thrown_away += @cost(@done())
  }

  @approved = min(@approved, @done())
  @design = wanted
}

// Whether a finished stage has settled anything in some other way than `wanted`.
fn Model.has_drawn_other_than(self, wanted: Design) -> Bool {
  for i, option in @menu.options {
    if option.stage < @done() and @design.choices[i] != wanted.choices[i] { return true }
  }

  for custom in @design.customs + wanted.customs {
    is_in_both = @design.customs.has(custom) and wanted.customs.has(custom)
    if custom.stage < @done() and not is_in_both { return true }
  }

  false
}

// Returns the waiting change, or else a new one in one or two options, which may drop customs
// too, or only do that. It's no change at all if the options have only one choice.
pub fn Model.next_wanted(self, edit rng: random.Rng) -> Design {
  if @wanted is some(waiting) { return waiting }
  var wanted = Design { choices: @design.choices }
  for custom in @design.customs {
    if rng.below(3) > 0 { wanted.customs.push(custom) }
  }

  if wanted.choices.is_empty() or (wanted != @design and rng.below(2) == 0) { return wanted }
  for _ in 0..=rng.below(2) {
    option = rng.below(wanted.choices.size)
    wanted.choices[option] = (@design.choices[option] + 1) % @menu.options[option].extras.size
  }

  wanted
}

// There are few words and extras to pick from, so that offers often look or cost the same.
pub fn Custom.random(edit rng: random.Rng) -> Custom {
  words = ["A hat", "A scarf"][rng.below(2)]
  stage = rng.below(4)
  Custom { step: 0, words, stage, extra: [0, 150, 300, 100_000][rng.below(4)] }
}
