// Nobody agrees, at one press, to something that was swapped while their screen was open. The
// plainest loop's stages cost $6, $12, $10 and $8.
import test_tabs { BrowserTab, css }
import server/scenarios { wait }
import ./account { sign_in_by_form, signed_in }
import ./changes
import ./commissions
import ./helpers {
  Cast, bill_lines, confirmed_quote, details, latest, ordering, shows, taken_order, why_stopped,
  words_field,
}
import ./main { play }
import ./payments
import ./shop { edit_shop }
import ./work

with scenarios, test_tabs

// Changing a password signs out every other device, including the cast's.
fn Cast.end_session(edit self, name: Str, tab: BrowserTab) {
  signed_in(name).send(Server.account.change_password("a-password", "a-password"))
  if name == "ann" { @ann = signed_in(name) } else { @kit = signed_in(name) }
  expect shows(tab, "Your session has ended.")
}

fn sign_in_again(tab: BrowserTab, name: Str) {
  sign_in_by_form(tab, name, "a-password")
  wait(2s)
}

fn record_payment(desk: BrowserTab) {
  desk.click("Record a payment")
  desk.type("Amount in dollars", "5")
  desk.click("Record")
}

fn with_cheap_hat(approved: Int) -> Cast {
  cast = taken_order()
  cast.get_through(approved)
  cast.ask_in_words("Give her a hat")
  cast.offer(:color, 1)
  cast
}

test "approving a stage much later goes through, and doesn't excuse a swapped offer" {
  set_time_limit(3m)
  play(() => {
    cast = with_cheap_hat(1)
    tab = cast.ann.open_tab("/commissions/{cast.id}")
    cast.finish()
    wait(each(0s, 2s))  // The screen draws the two steps together, or one at a time.
    cast.offer(:sketch, 100)
    wait(each(11m, 48h))
    tab.click("Approve motion")
    expect cast.phase() == :drawing(:lines)
    tab.click("Confirm offer")
    expect cast.total() == 36 and tab.has_text(css("body"), why_stopped)
    tab.click("Confirm offer")
    expect cast.total() == 454
  })
}

test "after an outage or signing in again, an offer is stopped just if it was replaced" {
  play(() => {
    var cast = with_cheap_hat(2)
    tab = cast.ann.open_tab("/commissions/{cast.id}")
    (is_outage, is_replaced) = (each(true, false), each(true, false))
    if is_outage { tab.set_network(:offline) } else { cast.end_session("ann", tab) }
    if is_replaced { cast.offer(:sketch, 100) }
    if is_outage {
      tab.type("Message", "Deal")
      tab.click("Send")
      wait(3s)
      tab.set_network(:ok)
      wait(20s)
    } else {
      sign_in_again(tab, "ann")
    }

    tab.click("Confirm offer")
    if is_replaced {
      expect cast.total() == 36 and tab.has_text(css("body"), why_stopped)
      tab.click("Confirm offer")
    }

    expect cast.total() == if is_replaced { 454 } else { 37 }
  })
}

test "an offer is stopped if the words were reworded while the animator was signed out" {
  play(() => {
    var cast = taken_order()
    cast.ask_in_words("Give her a hat")
    desk = cast.kit.open_tab("/commissions/{cast.id}")
    desk.click("Make an offer")
    desk.type("Earliest stage that it affects", "Color")
    desk.type("Extra per stage, in dollars", "1")
    cast.end_session("admin", desk)
    cast.reword("Give her a castle")
    sign_in_again(desk, "admin")
    desk.click("Send offer")
    expect details(cast.ann, cast.id).offered is none and desk.has_text(css("dialog"), why_stopped)
  })
}

test "recording a payment much later doesn't excuse a swapped change" {
  play(() => {
    cast = taken_order()
    cast.finish()
    cast.ask([:cel_shaded])
    desk = cast.kit.open_tab("/commissions/{cast.id}")
    cast.ann.send(Server.changes.withdraw(latest(cast.ann, cast.id)))
    cast.ask([:three_characters])
    wait(11m)
    record_payment(desk)
    expect details(cast.ann, cast.id).summary.paid == 5
    desk.click("Accept change")
    expect cast.total() == 36 and desk.has_text(css("body"), why_stopped)
    desk.click("Accept change")
    expect cast.total() == 66
  })
}

test "a new quote that goes away and comes back higher is stopped" {
  play(() => {
    cast = taken_order()
    cast.finish()
    cast.ask([:two_characters])
    tab = cast.ann.open_tab("/commissions/{cast.id}")
    cast.kit.send(Server.work.unfinish(latest(cast.kit, cast.id)))
    expect shows(tab, "Confirm new quote")
      and tab.texts(css(".quote .total")) == ["Added price $12"]
    cast.finish()
    wait(2s)
    cast.approve()
    cast.finish()
    wait(2s)
    for confirmed in [18, 30] {
      tab.click("Confirm new quote")
      expect confirmed_quote(details(cast.ann, cast.id))?.added_price().units == confirmed * 100
    }
  })
}

test "a payment stops each of the client's buttons once, though it swaps nothing" {
  play(() => {
    cast = taken_order()
    cast.finish()
    cast.ask([:cel_shaded])
    tab = cast.ann.open_tab("/commissions/{cast.id}")
    cast.kit.send(Server.payments.record(latest(cast.kit, cast.id), 5, false))
    expect shows(tab, "recorded a payment of $5")
    for is_stopped in [true, false] {
      tab.click("Withdraw change")
      expect (details(cast.ann, cast.id).request is not none) == is_stopped
      expect tab.has_text(css("body"), why_stopped) == is_stopped
    }

    for is_stopped in [true, false] {
      tab.click("Cancel commission")
      tab.click("Yes, cancel it")
      expect cast.phase() == if is_stopped { :reviewing(:sketch) } else { :canceled }
      expect tab.has_text(css("body"), why_stopped) == is_stopped
    }

    expect bill_lines(tab) == ["Sketch $6", "Total $6", "Paid $5", "Left to pay $1"]
  })
}

test "a quote that goes away and comes back the same is stopped, though it isn't called new" {
  play(() => {
    cast = taken_order()
    cast.finish()
    tab = cast.ann.open_tab("/commissions/{cast.id}/change")
    tab.click("Characters: Two")
    expect tab.texts(css(".quote .total")) == ["Added price $18"]
    cast.kit.send(Server.work.unfinish(latest(cast.kit, cast.id)))
    expect shows(tab, "No finished work to redo")
    cast.finish()
    expect shows(tab, "Redo sketch") and not tab.has_text(css("body"), "this is a new quote")

    tab.click("Confirm quote")
    expect details(cast.ann, cast.id).request is none and tab.has_text(css("body"), why_stopped)
    tab.click("Confirm quote")
    expect confirmed_quote(details(cast.ann, cast.id))?.added_price() == 18
  })
}

// ## Every decision, whatever comes between the swap and the press

// Each button that commits someone to what their screen shows. `other` is another step that they
// could take on that screen, which leaves the button there.
table Decision  | label: Str          | by: Str | other: OtherStep? {
  confirm_offer | "Confirm offer"     | "ann"   | :approve
  confirm_again | "Confirm new quote" | "ann"   | :approve
  approve       | "Approve sketch"    | "ann"   | :withdraw
  withdraw      | "Withdraw change"   | "ann"   | :approve
  accept        | "Accept change"     | "admin" | :record_payment
  take_on       | "Take it on"        | "admin" | :record_payment
  make_offer    | "Send offer"        | "admin" | none
  reword        | "Save"              | "ann"   | none
  record        | "Record"            | "admin" | none
  confirm_quote | "Confirm quote"     | "ann"   | none
  order         | "Place order"       | "ann"   | none
}

type OtherStep = approve | withdraw | record_payment

fn press_other(tab: BrowserTab, step: OtherStep) {
  match step {
    :approve => tab.click(css(".next-step button"))
    :withdraw => tab.click("Withdraw change")
    :record_payment => record_payment(tab)
  }
}

// Returns a tab that's ready for the press.
fn Cast.lead_up_to(edit self, decision: Decision) -> BrowserTab {
  if decision is :confirm_again { @ask([:two_characters]) }
  @finish()
  match decision {
    :approve | :withdraw | :accept => @ask([:cel_shaded])
    :confirm_offer | :make_offer | :reword => @ask_in_words("Give her a hat")
    :take_on => @id = @ann.send(ordering("Fox"))
    else => {}
  }

  if decision is :confirm_offer { @offer(:color, 1) }
  address: Text = match decision {
    :order => "/order"
    :confirm_quote => "/commissions/{@id}/change"
    else => "/commissions/{@id}"
  }

  tab = if decision.by == "ann" { @ann.open_tab(address) } else { @kit.open_tab(address) }
  match decision {
    :make_offer => {
      tab.click("Make an offer")
      tab.type("Earliest stage that it affects", "Color")
    }
    :reword => {
      tab.click("Reword")
      tab.type(words_field, "Give her a scarf")
    }
    :record => {
      tab.click("Record a payment")
      tab.type("Amount in dollars", "5")
    }
    :confirm_quote => tab.click("Characters: Two")
    :order => {
      tab.type("Name your loop", "Fox")
      tab.type("What should happen in it?", "A fox that naps.")
    }
    else => {}
  }

  tab
}

// Changes what the button would do, from somewhere else. The screen can draw each step.
fn Cast.swap(self, decision: Decision) {
  match decision {
    :confirm_offer | :reword => @offer(:sketch, 100)
    :confirm_again => {
      @approve()
      wait(1s)
      @finish()
    }
    :approve => {
      @kit.send(Server.work.unfinish(latest(@kit, @id)))
      wait(1s)
      @finish()
    }
    :withdraw | :accept => {
      @ann.send(Server.changes.withdraw(latest(@ann, @id)))
      wait(1s)
      @ask([:three_characters])
    }
    :make_offer => @reword("Give her a castle")
    :take_on | :record => @kit.send(Server.payments.record(latest(@kit, @id), 5, false))
    :confirm_quote => @kit.send(Server.work.unfinish(latest(@kit, @id)))
    :order => edit_shop(@kit, shop => { shop.prices.base.color = 18 })
  }

  wait(1s)
}

// This goes up by one for each press that goes through.
fn Cast.steps_taken(self) -> Int {
  details(@ann, @id).version.revision + @ann.send(Server.commissions.mine()).size
}

type Meanwhile = nothing | hidden | outage | signed_out | other_press | other_step

fn Cast.look_away(
  edit self,
  tab: BrowserTab,
  decision: Decision,
  meanwhile: Meanwhile,
  is_swapped: Bool,
) {
  match meanwhile {
    :hidden => tab.hide()
    :outage => tab.set_network(:offline)
    :signed_out => @end_session(decision.by, tab)
    else => {}
  }

  if is_swapped { @swap(decision) }
  match meanwhile {
    :nothing => {}
    :hidden => tab.show()
    :outage => {
      if decision.other is not none {
        tab.type("Message", "Deal")
        tab.click("Send")
      }

      wait(3s)
      tab.set_network(:ok)
      wait(20s)
    }
    :signed_out => sign_in_again(tab, decision.by)
    :other_press | :other_step => {
      wait(11m)
      other = decision.other else return
      before = @steps_taken()
      press_other(tab, other)

      // That press may have been stopped too.
      if meanwhile is :other_step and @steps_taken() == before { press_other(tab, other) }
    }
  }
}

test "whatever came between, a first press is stopped just if something was swapped" {
  set_time_limit(5m)
  play(() => {
    var cast = taken_order()
    decision = Decision.all[each(0..Decision.all.size)]
    tab = cast.lead_up_to(decision)
    is_swapped = each(true, false)
    cast.look_away(tab, decision, Meanwhile.all[each(0..Meanwhile.all.size)], is_swapped)

    before = cast.steps_taken()
    if is_swapped {
      tab.click(decision.label)
      expect cast.steps_taken() == before and tab.has_text(css("body"), why_stopped)
    }

    tab.click(decision.label)
    expect cast.steps_taken() == before + 1
  })
}

test "a button that appears on an open screen is stopped just if it's swapped after that" {
  play(() => {
    var cast = taken_order()
    decision = each(Decision.confirm_offer, :confirm_again, :approve, :withdraw, :accept)
    person = if decision.by == "ann" { copy cast.ann } else { copy cast.kit }
    tab = person.open_tab("/commissions/{cast.id}")
    cast.lead_up_to(decision).close()
    wait(1s)
    is_swapped = each(true, false)
    if is_swapped { cast.swap(decision) }
    before = cast.steps_taken()
    tab.click(decision.label)
    expect cast.steps_taken() == if is_swapped { before } else { before + 1 }
  })
}

test "a double click or a double Enter is one press, so it's stopped too" {
  set_time_limit(3m)
  play(() => {
    var cast = taken_order()
    decision = Decision.all[each(0..Decision.all.size)]
    tab = cast.lead_up_to(decision)
    cast.swap(decision)
    before = cast.steps_taken()
    if each(true, false) {
      tab.double_click(decision.label)
    } else {
      tab.press_in(decision.label, "enter")
      tab.press("enter")
    }

    expect cast.steps_taken() == before
  })
}

test "a press that the server stops is the first press, and excuses no other button" {
  set_time_limit(3m)
  play(() => {
    var cast = taken_order()
    decision = Decision.all[each(0..Decision.all.size)]
    tab = cast.lead_up_to(decision)
    tab.set_network(:offline)
    cast.swap(decision)
    before = cast.steps_taken()
    tab.click(decision.label)
    tab.set_network(:ok)
    wait(20s)
    if decision is :confirm_offer { tab.click("Approve sketch") }
    expect cast.steps_taken() == before
    tab.click(decision.label)
    expect cast.steps_taken() == before + 1
  })
}
