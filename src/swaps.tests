// Nobody agrees, at one press, to something that was swapped while their screen was open. The
// plainest loop's stages cost $6, $12, $10 and $8.
import test_tabs { BrowserTab, css }
import server/scenarios { wait }
import ./account { sign_in_by_form, signed_in }
import ./changes
import ./helpers { Cast, confirmed_quote, details, latest, shows, taken_order }
import ./main { play }
import ./work

with scenarios, test_tabs

const why = "this has changed since you opened it"

// Changing a password signs out every other device, including the cast's.
fn Cast.end_session(edit self, name: Str, tab: BrowserTab) {
  signed_in(name).send(Server.account.change_password("a-password", "a-password"))
  if name == "ann" { @ann = signed_in(name) } else { @kit = signed_in(name) }
  expect shows(tab, "Your session has ended.")
}

fn sign_in_again(tab: BrowserTab, name: Str) {
  sign_in_by_form(tab, name, "a-password")
  wait(2s)
}

fn record_payment(desk: BrowserTab) {
  desk.click("Record a payment")
  desk.type("Amount in dollars", "5")
  desk.click("Record")
}

fn with_cheap_hat(approved: Int) -> Cast {
  cast = taken_order()
  cast.get_through(approved)
  cast.ask_in_words("Give her a hat")
  cast.offer(:color, 1)
  cast
}

test "approving a stage much later goes through, and doesn't excuse a swapped offer" {
  play(() => {
    cast = with_cheap_hat(1)
    tab = cast.ann.open_tab("/commissions/{cast.id}")
    cast.finish()
    wait(each(0s, 2s))  // The screen draws the two steps together, or one at a time.
    cast.offer(:sketch, 100)
    wait(each(11m, 48h))
    tab.click("Approve motion")
    expect cast.phase() == :drawing(:lines)
    tab.click("Confirm offer")
    expect cast.total() == 36 and tab.has_text(css("body"), why)
    tab.click("Confirm offer")
    expect cast.total() == 454
  })
}

test "after an outage or signing in again, an offer is stopped just if it was replaced" {
  play(() => {
    var cast = with_cheap_hat(2)
    tab = cast.ann.open_tab("/commissions/{cast.id}")
    (is_outage, is_replaced) = (each(true, false), each(true, false))
    if is_outage { tab.set_network(:offline) } else { cast.end_session("ann", tab) }
    if is_replaced { cast.offer(:sketch, 100) }
    if is_outage {
      tab.type("Message", "Deal")
      tab.click("Send")
      wait(3s)
      tab.set_network(:ok)
      wait(20s)
    } else {
      sign_in_again(tab, "ann")
    }

    tab.click("Confirm offer")
    if is_replaced {
      expect cast.total() == 36 and tab.has_text(css("body"), why)
      tab.click("Confirm offer")
    }

    expect cast.total() == if is_replaced { 454 } else { 37 }
  })
}

test "an offer is stopped if the words were reworded while the animator was signed out" {
  play(() => {
    var cast = taken_order()
    cast.ask_in_words("Give her a hat")
    desk = cast.kit.open_tab("/commissions/{cast.id}")
    desk.click("Make an offer")
    desk.type("Earliest stage that it affects", "Color")
    desk.type("Extra per stage, in dollars", "1")
    cast.end_session("admin", desk)
    cast.reword("Give her a castle")
    sign_in_again(desk, "admin")
    desk.click("Send offer")
    expect details(cast.ann, cast.id).offered is none and desk.has_text(css("dialog"), why)
  })
}

test "recording a payment much later doesn't excuse a swapped change" {
  play(() => {
    cast = taken_order()
    cast.finish()
    cast.ask([42])
    desk = cast.kit.open_tab("/commissions/{cast.id}")
    cast.ann.send(Server.changes.withdraw(latest(cast.ann, cast.id)))
    cast.ask([13])
    wait(11m)
    record_payment(desk)
    expect details(cast.ann, cast.id).summary.paid == 5
    desk.click("Accept change")
    expect cast.total() == 36 and desk.has_text(css("body"), why)
    desk.click("Accept change")
    expect cast.total() == 66
  })
}

test "a new quote that goes away and comes back higher is stopped" {
  play(() => {
    cast = taken_order()
    cast.finish()
    cast.ask([12])
    tab = cast.ann.open_tab("/commissions/{cast.id}")
    cast.kit.send(Server.work.unfinish(latest(cast.kit, cast.id)))
    expect shows(tab, "Confirm new quote")
      and tab.texts(css(".quote .total")) == ["Added price $12"]
    cast.finish()
    wait(2s)
    cast.approve()
    cast.finish()
    wait(2s)
    for confirmed in [18, 30] {
      tab.click("Confirm new quote")
      expect confirmed_quote(details(cast.ann, cast.id))?.added_price().units == confirmed * 100
    }
  })
}
