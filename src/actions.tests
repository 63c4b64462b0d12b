// Four people try every action at random, straight at the server. The plain model in model.tests
// says what should be allowed and what the bill should come to.
import calls { ExportCall, Seen }
import random
import server/scenarios { TestClient }
import ../share/loops { Loop }
import ../share/prices { BasePrices, Choice, Option, Price, PriceList, Usd }
import ../share/quotes { Quote }
import ../share/stages { Stage }
import ./account { joined }
import ./changes
import ./commission { Brief }
import ./commissions { Details }
import ./conversation
import ./helpers { details }
import ./main { play }
import ./model { Menu, Model, awkward_menu, suggested_menu }
import ./orders
import ./payments
import ./people { invited }
import ./shop { edit_shop, open_shop }
import ./work

with scenarios

// ## From the model's terms to the app's

fn price(cents: Int) -> Price { Price(Usd.units(cents)) }

// Ids run backward, and every option's choices have the same ones, so an id can't pass for a
// position or for another option's.
fn id_at(position: Int) -> Int { 7 - position }

fn price_list(menu: Menu) -> PriceList {
  options = List.filled_by(menu.offers.size, i => {
    extras = menu.offers[i].extras
    choices = List.filled_by(extras.size, j => {
      Choice { id: id_at(j), label: "Choice {j}", extra: price(extras[j]) }
    })

    Option { id: id_at(i), name: "Option {i}", stage: Stage.all[menu.offers[i].stage], choices }
  })

  base = menu.base.map(cents => price(cents))
  PriceList {
    base: BasePrices { sketch: base[0], motion: base[1], lines: base[2], color: base[3] },
    options,
  }
}

fn loop_from(menu: Menu, choices: [Int]) -> Loop {
  var chosen = Map<Int, Int>()
  for i, choice in choices { chosen[id_at(i)] = id_at(choice) }
  Loop.choose(price_list(menu), chosen)
}

fn call_for(action: Action, shown: Details, wanted: Loop) -> ExportCall<()> {
  (id, seen) = (shown.version.id, Seen.of(shown.version))
  quote = Quote { was: shown.animation, wanted, finished: shown.summary.finished }
  match action {
    :answer_order => Server.orders.take_on(seen)
    :cancel => Server.orders.cancel(seen)
    :finish => Server.work.finish(seen, none, "")
    :unfinish => Server.work.unfinish(seen)
    :approve => Server.work.approve(seen)
    :ask_for_change => Server.changes.ask(id, Seen.of(quote), "")
    :confirm_quote => Server.changes.confirm(id, Seen.of(quote))
    :withdraw_change => Server.changes.withdraw(seen)
    :accept_change => Server.changes.accept(seen)
    :decline_change => Server.changes.decline(seen, "")
    :record_payment => Server.payments.record(seen, 1, false)
    :write => Server.conversation.write(id, "Hello")
  }
}

// ## One commission, on the server and in the model

// Kit is the animator, Ann is the client, Mum is a guardian, and Bo is a stranger.
type Trial { people: Map<Text, TestClient>, id: Text, model: Model }

fn Trial.new(menu: Menu, edit rng: random.Rng) -> Trial {
  var people = Map<Text, TestClient>()
  people["bo"] = joined("bo")
  people["mum"] = invited("mum", :guardian).0
  people["kit"] = open_shop()
  people["ann"] = joined("ann")
  edit_shop(people["kit"], shop => { shop.prices = price_list(menu) })

  var choices = List<Int>()
  for offer in menu.offers { choices.push(rng.below(offer.extras.size)) }
  brief = Brief { title: "Cat", idea: "A cat that hops.", reference: none }
  id = people["ann"].send(Server.orders.place(Seen.of(loop_from(menu, choices)), brief))
  Trial { people, id, model: Model { menu, choices } }
}

fn Trial.let_everyone_try(edit self, action: Action, wanted: [Int]) {
  for name, person in copy @people {
    may = @model.allows(name, action)
    if name != "bo" { expect details(person, @id).may.has(action) == may }
    is_allowed = may and (action != :ask_for_change or wanted != @model.choices)
    call = call_for(action, details(@people["ann"], @id), loop_from(@model.menu, wanted))
    status = person.post_call(call).status()
    expect if is_allowed {
      status == 200
    } else if name == "bo" {
      status == 404
    } else {
      status is 400 | 403
    }

    if is_allowed { @model.apply(action, wanted) }
  }

  @check()
}

fn Trial.check(self) {
  shown = details(@people["ann"], @id)
  expect shown.summary.total.units == @model.total()
  expect shown.summary.finished == @model.done and shown.summary.approved == @model.approved
  expect shown.prices == price_list(@model.menu)
  expect shown.animation == loop_from(@model.menu, @model.choices)
}

// Steps forward are tried more often, so that most runs redo some work. The shop's prices change
// now and then. Nobody cancels.
fn Trial.wander(edit self, edit rng: random.Rng, step_count: Int) {
  forward: List<Action> = [:finish, :approve, :ask_for_change, :confirm_quote, :accept_change]
  usual = Action.all.filter(action => action != :cancel) + forward + forward
  for step in 0..step_count {
    if step % 20 == 0 {
      prices = price_list(Menu.random(edit rng))
      edit_shop(@people["kit"], shop => { shop.prices = prices })
    }

    action = usual[rng.below(usual.size)]
    @let_everyone_try(action, @model.next_wanted(edit rng))
  }
}

test "the server and the page's buttons allow just what the model does, at the model's price" {
  set_time_limit(3m)
  play(() => {
    var rng = random.new(each(1, 2, 3, 4))
    var trial = Trial(each(suggested_menu, awkward_menu), edit rng)
    trial.wander(edit rng, 100)
    for _ in 0..10 {
      if trial.model.thrown_away == 0 { trial.wander(edit rng, 20) }
    }

    expect trial.model.thrown_away > 0
    trial.let_everyone_try(:cancel, copy trial.model.choices)
    trial.wander(edit rng, 20)
  })
}

test "the server agrees with the model on any price list" (seed: u32) {
  set_time_limit(3m)
  play(() => {
    var rng = random.new(seed)
    var trial = Trial(Menu.random(edit rng), edit rng)
    trial.let_everyone_try(:answer_order, copy trial.model.choices)
    trial.wander(edit rng, 60)
    trial.let_everyone_try(:cancel, copy trial.model.choices)
  })
}
