// A screen that stays open while any two steps are taken elsewhere. swaps.tests tries each button
// against the one swap that matters most to it.
import calls { Seen }
import test_tabs { BrowserTab, css }
import server/scenarios { wait }
import ../share/quotes { Quote }
import ./changes
import ./helpers { Cast, confirmed_quote, details, latest, taken_order, why_stopped }
import ./main { play }
import ./work

with scenarios, test_tabs

// Takes one step, and is tried with each that either side could take without ending the commission.
fn take_any_step(cast: Cast) {
  Cast { kit, ann, id } = cast
  shown = details(ann, id)
  steps = (shown.may + details(kit, id).may).filter(
    action => action is not :cancel | :record_payment | :write
  )
  match steps[each(0..steps.size)] {
    :finish => cast.finish()
    :unfinish => kit.send(Server.work.unfinish(latest(kit, id)))
    :approve => cast.approve()
    :ask_for_change => cast.ask([:three_characters])
    :ask_in_words => cast.ask_in_words("Give her a hat")
    :reword => cast.reword("Give her {shown.version.revision} hats")
    :make_offer => cast.offer(:sketch, 1)
    :confirm_offer => cast.confirm_offer()
    :confirm_quote => {
      quote = confirmed_quote(shown) else panic("a listed change is waiting")
      ann.send(Server.changes.confirm(id, Seen.of(Quote {
        ..quote,
        finished: shown.summary.finished,
      })))
    }
    :withdraw_change => ann.send(Server.changes.withdraw(latest(ann, id)))
    :accept_change => cast.accept()
    :decline_change => kit.send(Server.changes.decline(latest(kit, id), ""))
    else => panic("the order has been taken")
  }
}

// This leaves out a message, and what's decided on figures of its own: a new quote, or a payment.
fn decisions_on(tab: BrowserTab) -> List<Text> {
  tab.texts(css(".commission button"))
    .filter(label => label is not "Send" | "Confirm new quote" | "Record a payment")
}

fn decide(tab: BrowserTab, label: Str) {
  tab.click(label)
  if label == "Decline" { tab.click("Decline change") }
  if label == "Cancel commission" { tab.click("Yes, cancel it") }
}

test "after any two steps elsewhere, a button that the person saw before them stops its first press" {
  set_time_limit(3m)
  play(() => {
    cast = taken_order()
    if each(true, false) { cast.finish() }
    if each(true, false) { cast.ask([:two_characters]) }
    person = if each(true, false) { copy cast.ann } else { copy cast.kit }
    tab = person.open_tab("/commissions/{cast.id}")
    at_first = decisions_on(tab)
    for _ in 0..2 {
      take_any_step(cast)
      wait(2s)  // The screen draws each step, so a button may go and come back.
    }

    familiar = decisions_on(tab).filter(label => at_first.has(label))
    version = details(cast.ann, cast.id).version
    decide(tab, familiar[each(0..familiar.size)])
    expect details(cast.ann, cast.id).version == version
    expect tab.has_text(css("body"), why_stopped)
  })
}

test "a tab that has slept through any two steps shows just what a new one does" {
  set_time_limit(3m)
  play(() => {
    cast = taken_order()
    cast.finish()
    (person, screen) = each((copy cast.kit, ""), (copy cast.ann, ""), (copy cast.ann, "/change"))
    address = "/commissions/{cast.id}{screen}"
    tab = person.open_tab(address)
    tab.hide()
    for _ in 0..2 { take_any_step(cast) }
    tab.show()

    // Only the tab that was there before can say what has happened since.
    news = "Another stage has just been finished, so this is a new quote."
    fresh = person.open_tab(address, browser: "phone")
    expect tab.texts(css("main")).map(text => text.replace("{news} ", ""))
      == fresh.texts(css("main"))
  })
}
