// Four people try every action at random, straight at the server, and sometimes from an old screen.
// The plain model in model.tests says what each reply should be, and what the bill should come to.
import calls { ExportCall, Seen }
import random
import server/scenarios { Reply, TestClient, wait }
import ../share/loops { Loop, Wish }
import ../share/prices { BasePrices, Choice, Option, Price, PriceList, Usd }
import ../share/quotes { Quote }
import ../share/stages { Stage }
import ./account { joined }
import ./changes
import ./commission { Brief }
import ./commissions { Details }
import ./conversation
import ./helpers { Lag, confirmed_quote, details, race }
import ./ledger
import ./main { play }
import ./model {
  Answer, Attempt, Custom, Design, Menu, Model, Move, Person, awkward_menu, suggested_menu,
}
import ./orders { LastBill }
import ./payments
import ./people { invited }
import ./queue
import ./shop { edit_shop, open_shop }
import ./wishes
import ./work

with scenarios

// ## From the model's terms to the app's

fn price(cents: Int) -> Price { Price(Usd.units(cents)) }

// Ids run backward, and every option's choices have the same ones, so an id can't pass for a
// position or for another option's.
fn id_at(position: Int) -> Int { 7 - position }

fn price_list(menu: Menu) -> PriceList {
  options = List.filled_by(menu.options.size, i => {
    extras = menu.options[i].extras
    choices = List.filled_by(extras.size, j => {
      Choice { id: id_at(j), label: "Choice {j}", extra: price(extras[j]) }
    })

    Option { id: id_at(i), name: "Option {i}", stage: Stage.all[menu.options[i].stage], choices }
  })

  base = menu.base.map(cents => price(cents))
  PriceList {
    base: BasePrices { sketch: base[0], motion: base[1], lines: base[2], color: base[3] },
    options,
  }
}

fn wish_from(custom: Custom) -> Wish {
  Wish {
    id: custom.step,
    words: custom.words,
    stage: Stage.all[custom.stage],
    extra: price(custom.extra),
  }
}

fn loop_from(menu: Menu, design: Design) -> Loop {
  var chosen = Map<Int, Int>()
  for i, choice in design.choices { chosen[id_at(i)] = id_at(choice) }
  Loop { ..Loop.choose(price_list(menu), chosen), wishes: design.customs.map(wish_from) }
}

fn action_for(move: Move) -> Action {
  match move {
    :take_order | :decline_order => :answer_order
    :cancel => :cancel
    :finish => :finish
    :unfinish => :unfinish
    :approve => :approve
    :ask => :ask_for_change
    :confirm => :confirm_quote
    :describe => :ask_in_words
    :reword => :reword
    :make_offer => :make_offer
    :take_offer => :confirm_offer
    :withdraw => :withdraw_change
    :accept => :accept_change
    :decline_change => :decline_change
    :pay | :refund => :record_payment
    :write => :write
  }
}

fn bill_of(model: Model) -> LastBill {
  left_off = if model.unbilled > 0 { some(Stage.all[model.done() - 1]) } else { none }
  LastBill { total: Usd.units(model.total()), left_off }
}

fn call_for(person: Person, attempt: Attempt, shown: Details) -> ExportCall<()> {
  (id, seen) = (shown.version.id, Seen.of(shown.version))
  wanted = loop_from(attempt.seen.menu, attempt.wanted)
  quote = Seen.of(Quote { was: shown.animation, wanted, finished: shown.summary.finished })
  amount = payments.Amount(Usd.units(attempt.cents))
  wish = wish_from(attempt.custom)
  match attempt.move {
    :take_order => Server.orders.take_on(seen)
    :decline_order => Server.orders.decline(seen, "")
    :cancel => Server.orders.cancel(seen, bill_of(attempt.seen.canceled_by(person)))
    :finish => Server.work.finish(seen, attempt.link, "")
    :unfinish => Server.work.unfinish(seen)
    :approve => Server.work.approve(seen)
    :ask => Server.changes.ask(id, quote, "")
    :confirm => Server.changes.confirm(id, quote)
    :describe => Server.wishes.ask(id, wish.words, attempt.reason)
    :reword => Server.wishes.reword(seen, wish.words, attempt.reason)
    :make_offer => Server.wishes.offer(seen, wish.stage, wish.extra, "")
    :take_offer => Server.wishes.confirm(id, Seen.of(shown.offered))
    :withdraw => Server.changes.withdraw(seen)
    :accept => Server.changes.accept(seen)
    :decline_change => Server.changes.decline(seen, "")
    :pay => Server.payments.record(seen, amount, false)
    :refund => Server.payments.record(seen, amount, true)
    :write => Server.conversation.write(id, "Hello")
  }
}

pub fn answer_in(reply: Reply) -> Answer {
  match reply.status() {
    200 => :done
    400 if reply.contains("Waiting will help") => :not_today
    400 if reply.contains("Waiting won't help") => :never_again
    400 => if reply.contains("changed_elsewhere") { :out_of_date } else { :invalid }
    403 => :forbidden
    404 => :not_found
    else => panic("the server replied with {reply.status()}")
  }
}

// ## One commission, on the server and in the model

data Screen { shown: Details, model: Model }

type Trial {
  people: List<TestClient>,  // In the order of `Person`.
  id: Text,
  model: Model,
  rng: random.Rng,
  screens: List<Screen> = [],  // One for each step so far, so the last is up to date.
}

fn Trial.new(menu: Menu, take rng: random.Rng) -> Trial {
  (bo, (mum, _), kit, ann) = (joined("bo"), invited("mum", :guardian), open_shop(), joined("ann"))
  edit_shop(kit, shop => { shop.prices = price_list(menu) })

  var design = Design { choices: [] }
  for option in menu.options { design.choices.push(rng.below(option.extras.size)) }
  brief = Brief { title: "Cat", idea: "A cat that hops.", reference: none }
  id = ann.send(Server.orders.place(Seen.of(price_list(menu)), loop_from(menu, design), brief))
  var trial = Trial { people: [bo, mum, kit, ann], id, model: Model { menu, design }, rng }
  trial.compare()
  trial
}

fn Trial.client(self, person: Person) -> read TestClient { @people[Int(person)] }

// Checks the server against the model, and keeps the screen for later.
fn Trial.compare(edit self) {
  shown = details(@client(:ann), @id)
  summary = shown.summary
  expect LastBill { total: summary.total, left_off: shown.left_off } == bill_of(@model)
  expect @client(:kit).send(Server.ledger.rows())[0].earned.units == @model.earned()
  expect summary.paid.units == @model.paid and summary.approved == @model.approved
  expect shown.deliveries.map(delivery => Text(delivery.link else "")) == @model.links
  expect (summary.phase is :declined) == (@model.standing is :declined)
  expect shown.prices == price_list(@model.menu)
  expect shown.animation == loop_from(@model.menu, @model.design)
  expect confirmed_quote(shown)?.wanted
    == @model.wanted.map(wanted => loop_from(@model.menu, wanted))
  expect shown.offered?.added_wishes()[0] == @model.offered.map(wish_from)
  expect (summary.change is some(:needs_offer | :has_offer)) == (@model.described is not none)
  if shown.request is some(request) and request.change is :in_words(words, _) {
    expect @model.described == words and @model.reason == request.reason
  }

  expect @client(:kit).send(Server.queue.board()).size == Int(@model.holds_a_slot())

  if @screens.size == @model.steps { @screens.push(Screen { shown, model: @model }) }
}

// Makes up the move's arguments, from a screen that's up to `age` steps old.
fn Trial.prepare(edit self, move: Move, age: Int = 0) -> (Attempt, Details) {
  screen = copy @screens[max(0, @screens.size - 1 - age)]

  // A refund is often for all that was paid, or for a cent more.
  is_at_limit = move is :refund and @rng.below(2) == 0
  cents = if is_at_limit { max(1, @model.paid + @rng.below(2)) } else { 1 + @rng.below(5_000) }
  attempt = Attempt {
    move,
    seen: Model { ..screen.model, hour: @model.hour },
    wanted: screen.model.next_wanted(edit @rng),
    custom: Custom.random(edit @rng),
    reason: ["", "It's cold"][@rng.below(2)],
    cents,
    link: "https://art.example/{@model.steps}",
  }

  (attempt, screen.shown)
}

// If both sides may make the move, it's luck who is first.
fn Trial.let_everyone_try(edit self, move: Move, age: Int = 0) {
  (attempt, shown) = @prepare(move, age)
  var everyone: List<Person> = Person.all
  @rng.shuffle(edit everyone)
  for person in everyone {
    if person is not :bo {
      expect details(@client(person), @id).may.has(action_for(move))
        == @model.has_button_for(person, move)
    }

    if move is :cancel and @model.has_button_for(person, move) {
      expect @client(person).send(Server.orders.bill_if_canceled(@id))
        == bill_of(@model.canceled_by(person))
    }

    call = call_for(person, attempt, shown)
    expect answer_in(@client(person).post_call(call)) == @model.attempt(person, attempt)
  }

  @compare()
}

// The calls in a run take far less than an hour in all, so the model can count whole hours.
fn Trial.wait_one_of(edit self, choices: [Int]) {
  hours = choices[@rng.below(choices.size)]
  wait(1h * hours, jumps: 1)
  @model.hour += hours
}

// Steps forward are tried more often, so that most runs redo some work. Now and then the shop's
// prices change, and time passes. Ending the commission is only tried from an old screen.
fn Trial.wander(edit self, step_count: Int) {
  forward: List<Move> = [
    :finish, :approve, :ask, :confirm, :accept, :describe, :make_offer, :take_offer,
  ]
  usual = Move.all.filter(move => move is not :cancel | :decline_order) + forward + forward
  for step in 0..step_count {
    if step % 20 == 0 {
      prices = price_list(Menu.random(edit @rng))
      edit_shop(@client(:kit), shop => { shop.prices = prices })
      @wait_one_of([1, 23, 24])
    }

    if @model.steps > 0 and @rng.below(3) == 0 {
      (move, age) = (Move.all[@rng.below(Move.all.size)], 1 + @rng.below(4))
      @let_everyone_try(move, age)
    }

    @let_everyone_try(usual[@rng.below(usual.size)])
  }
}

test "the server and the page's buttons allow just what the model does, at the model's price" {
  set_time_limit(3m)
  play(() => {
    var trial = Trial(each(suggested_menu, awkward_menu), random.new(each(1, 2, 3, 4)))
    trial.wander(100)
    for _ in 0..10 {
      if trial.model.thrown_away == 0 { trial.wander(20) }
    }

    expect trial.model.thrown_away > 0
    trial.let_everyone_try(:cancel)
    trial.wander(20)
  })
}

test "the server agrees with the model on any price list" (seed: u32) {
  set_time_limit(3m)
  play(() => {
    var rng = random.new(seed)
    var trial = Trial(Menu.random(edit rng), rng)
    trial.let_everyone_try(:take_order)
    trial.wander(50)
    if trial.rng.below(4) > 0 { trial.let_everyone_try(:finish) }
    trial.wait_one_of([0, 167, 168])
    trial.let_everyone_try(:cancel)
    trial.wait_one_of([168])
    trial.wander(5)
  })
}

test "the server agrees with the model as wishes pile up, are redone and are dropped" (seed: u32) {
  set_time_limit(3m)
  play(() => {
    var trial = Trial(awkward_menu, random.new(seed))
    trial.let_everyone_try(:take_order)
    runs: List<List<Move>> = [
      [:finish, :approve, :finish],
      [:describe, :make_offer, :take_offer],
      [:describe, :make_offer, :approve, :finish, :make_offer, :unfinish, :take_offer],
      [:describe, :reword, :make_offer, :reword, :take_offer, :make_offer, :take_offer],
      [:ask, :accept],
    ]

    for _ in 0..10 {
      for move in runs[trial.rng.below(runs.size)] {
        if move is :take_offer { trial.let_everyone_try(move, age: trial.rng.below(4)) }
        trial.let_everyone_try(move)
      }
    }

    trial.let_everyone_try(:cancel)
  })
}

test "an order that's paid for and then ends unanswered takes only payments and messages" {
  play(() => {
    var trial = Trial(awkward_menu, random.new(1))
    ending = each(Move.decline_order, :cancel)
    trial.let_everyone_try(:pay)
    for move in [Move.take_order, :decline_order, :cancel] { trial.let_everyone_try(move, age: 1) }
    trial.let_everyone_try(ending)
    expect trial.model.total() == 0 and trial.model.paid > 0
    for move in Move.all { trial.let_everyone_try(move) }
  })
}

// ## Races

data Entrant { person: Person, attempt: Attempt, call: ExportCall<()> }

// A move that this person has a button for. A message never conflicts, so it's the last resort.
fn Trial.enter(edit self, person: Person) -> Entrant {
  moves = Move.all.filter(move => move is not :write and @model.has_button_for(person, move))
  move = if moves.is_empty() { Move.write } else { moves[@rng.below(moves.size)] }
  (attempt, shown) = @prepare(move)
  Entrant { person, attempt, call: call_for(person, attempt, shown) }
}

// The model after the three have gone one at a time, in some order that gives these answers.
fn explain(start: Model, entrants: [Entrant], answers: [Answer]) -> Model? {
  for order in [[0, 1, 2], [0, 2, 1], [1, 0, 2], [1, 2, 0], [2, 0, 1], [2, 1, 0]] {
    var model = copy start, fits = true
    for i in order {
      if model.attempt(entrants[i].person, entrants[i].attempt) != answers[i] { fits = false }
    }

    if fits { return model }
  }

  none
}

test "three moves at once end as if they had been made one at a time" (seed: u32, lags: List<Lag>) {
  set_time_limit(3m)
  play(() => {
    var trial = Trial(awkward_menu, random.new(seed))
    if trial.rng.below(8) > 0 { trial.let_everyone_try(:take_order) }
    trial.wander(trial.rng.below(25))

    // One of the two has a second device.
    third: Person = if trial.rng.below(2) == 0 { :ann } else { :kit }
    entrants = [trial.enter(:ann), trial.enter(:kit), trial.enter(third)]
    replies = race(entrants.map(it => (copy trial.client(it.person), copy it.call)), lags)
    answers = replies.map(reply => answer_in(reply))
    trial.model = explain(trial.model, entrants, answers) else panic("no order gives these answers")
    trial.compare()
  })
}
