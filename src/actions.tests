// Four people try every action at random, straight at the server. A plain model, which shares no
// code with the app, says what should be allowed and what the bill should come to.
import calls { ExportCall, Seen }
import random
import server/scenarios { TestClient }
import ../share/loops { loop_with }
import ../share/quotes { Quote }
import ./account { joined }
import ./changes
import ./commissions { Details }
import ./conversation
import ./helpers { details, ordering }
import ./main { play }
import ./orders
import ./payments
import ./people { invited }
import ./shop { open_shop }
import ./work

with scenarios

// In the suggested prices, the first option is settled at the first stage, and so on.
const base_dollars: [Int] = [6, 12, 10, 8]
const extra_dollars: List<List<Int>> = [[0, 3, 6], [0, 5, 9], [0, 2, 7], [0, 6]]

data Model {
  is_taken: Bool = false,
  is_canceled: Bool = false,
  choices: List<Int> = [0, 0, 0, 0],
  done: Int = 0,
  approved: Int = 0,
  wanted: List<Int>? = none,
  done_when_confirmed: Int = 0,
  thrown_away: Int = 0,
}

fn Model.cost(self, stage: Int) -> Int {
  var cost = base_dollars[stage]
  for option in 0..=stage { cost += extra_dollars[option][@choices[option]] }
  cost
}

fn Model.total(self) -> Int {
  var total = @thrown_away
  for stage in 0..if @is_canceled { @done } else { 4 } { total += @cost(stage) }
  total
}

fn Model.allows(self, person: Str, action: Action) -> Bool {
  (is_ann, is_kit) = (person == "ann", person == "kit")
  is_going = @is_taken and not @is_canceled
  is_waiting = is_going and @wanted is not none
  match action {
    :answer_order => is_kit and not @is_taken and not @is_canceled
    :cancel => (is_ann or is_kit) and not @is_canceled and @approved < 4
    :finish => is_kit and is_going and @done == @approved and @done < 4
    :unfinish => is_kit and is_going and @done > @approved
    :approve => is_ann and is_going and @done > @approved
    :ask_for_change => is_ann and is_going and not is_waiting
    :confirm_quote => is_ann and is_waiting and @done != @done_when_confirmed
    :withdraw_change => is_ann and is_waiting
    :accept_change => is_kit and is_waiting and @done == @done_when_confirmed
    :decline_change => is_kit and is_waiting
    :record_payment => is_kit
    :write => is_ann or is_kit
  }
}

fn Model.apply(edit self, action: Action, wanted: [Int]) {
  match action {
    :answer_order => @is_taken = true
    :cancel => @is_canceled = true
    :finish => @done += 1
    :unfinish => @done -= 1
    :approve => @approved += 1
    :ask_for_change | :confirm_quote => {
      @wanted = wanted
      @done_when_confirmed = @done
    }
    :withdraw_change | :decline_change => @wanted = none
    :accept_change => {
      while @done > 0 and @choices[..@done] != wanted[..@done] {
        @done -= 1
        @thrown_away += @cost(@done)
      }

      @approved = min(@approved, @done)
      @choices = wanted
      @wanted = none
    }
    :record_payment | :write => {}
  }
}

fn call_for(action: Action, shown: Details, wanted: [Int]) -> ExportCall<()> {
  (id, seen) = (shown.version.id, Seen.of(shown.version))
  choice_ids = List.filled_by(4, option => (option + 1) * 10 + wanted[option] + 1)
  quote = Quote {
    was: shown.animation,
    wanted: loop_with(choice_ids),
    finished: shown.summary.finished,
  }

  match action {
    :answer_order => Server.orders.take_on(seen)
    :cancel => Server.orders.cancel(seen)
    :finish => Server.work.finish(seen, none, "")
    :unfinish => Server.work.unfinish(seen)
    :approve => Server.work.approve(seen)
    :ask_for_change => Server.changes.ask(id, Seen.of(quote), "")
    :confirm_quote => Server.changes.confirm(id, Seen.of(quote))
    :withdraw_change => Server.changes.withdraw(seen)
    :accept_change => Server.changes.accept(seen)
    :decline_change => Server.changes.decline(seen, "")
    :record_payment => Server.payments.record(seen, 1, false)
    :write => Server.conversation.write(id, "Hello")
  }
}

// Returns the waiting change, or else a new one in one or two options.
fn Model.next_wanted(self, edit rng: random.Rng) -> List<Int> {
  if @wanted is some(waiting) { return waiting }
  var wanted = copy @choices
  for _ in 0..=rng.below(2) {
    option = rng.below(4)
    wanted[option] = (@choices[option] + 1) % extra_dollars[option].size
  }

  wanted
}

test "the server and the page's buttons allow just what the model does, at the model's price" {
  set_time_limit(3m)
  play(() => {
    (kit, ann) = (open_shop(), joined("ann"))
    people: List<(Text, TestClient)> = [
      ("bo", joined("bo")),
      ("mum", invited("mum", :guardian).0),
      ("kit", kit),
      ("ann", ann),
    ]
    id = ann.send(ordering("Cat"))

    // Steps forward are tried more often, so that every run redoes some work. Canceling is left
    // until near the end.
    forward: List<Action> = [:finish, :approve, :ask_for_change, :confirm_quote, :accept_change]
    usual = Action.all.filter(action => action != :cancel) + forward + forward
    var model = Model {}, rng = random.new(each(1, 2, 3, 4))
    for step in 0..120 {
      action = if step == 100 { Action.cancel } else { usual[rng.below(usual.size)] }
      wanted = model.next_wanted(edit rng)
      for (name, person) in people {
        is_allowed = model.allows(name, action)
        if name != "bo" { expect details(person, id).may.has(action) == is_allowed }
        status = person.post_call(call_for(action, details(ann, id), wanted)).status()
        expect if is_allowed {
          status == 200
        } else if name == "bo" {
          status == 404
        } else {
          status is 400 | 403
        }

        if is_allowed { model.apply(action, wanted) }
      }

      summary = details(ann, id).summary
      expect summary.total.units == model.total() * 100
      expect summary.finished == model.done and summary.approved == model.approved
    }

    expect model.thrown_away > 0
  })
}
