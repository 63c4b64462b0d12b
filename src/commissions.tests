import calls { Seen }
import test_tabs { BrowserTab, css }
import server/scenarios { wait }
import ../share/loops { Loop, loop_with }
import ../share/prices { BasePrices, Price }
import ../share/storefront { suggested_shop }
import ../share/writing { Link }
import ./account { joined }
import ./changes
import ./helpers { Cast, confirmed_quote, details, latest, taken_order, why_stopped }
import ./main { play }
import ./orders
import ./shop { edit_shop, open_shop }
import ./work

with scenarios, test_tabs

// Takes one step, and is tried with each that either side could take without ending the commission.
fn take_any_step(cast: Cast) {
  Cast { kit, ann, id } = cast
  shown = details(ann, id)
  steps = (shown.may + details(kit, id).may).filter(
    action => action is not :cancel | :record_payment | :write
  )
  match steps[each(0..steps.size)] {
    :finish => cast.finish()
    :unfinish => kit.send(Server.work.unfinish(latest(kit, id)))
    :approve => cast.approve()
    :ask_for_change => cast.ask([:three_characters])
    :ask_in_words => cast.ask_in_words("Give her a hat")
    :reword => cast.reword("Give her {shown.version.revision} hats")
    :make_offer => cast.offer(:sketch, 1)
    :confirm_offer => cast.confirm_offer()
    :confirm_quote => {
      quote = confirmed_quote(shown) else panic("a listed change is waiting")
      ann.send(Server.changes.confirm(id, Seen.of(Quote {
        ..quote,
        finished: shown.summary.finished,
      })))
    }
    :withdraw_change => ann.send(Server.changes.withdraw(latest(ann, id)))
    :accept_change => cast.accept()
    :decline_change => kit.send(Server.changes.decline(latest(kit, id), ""))
    else => panic("the order has been taken")
  }
}

// This leaves out a message, and what's decided on figures of its own: a new quote, or a payment.
fn decisions_on(tab: BrowserTab) -> List<Text> {
  tab.texts(css(".commission button"))
    .filter(label => label is not "Send" | "Confirm new quote" | "Record a payment")
}

fn decide(tab: BrowserTab, label: Str) {
  tab.click(label)
  if label == "Decline" { tab.click("Decline change") }
  if label == "Cancel commission" { tab.click("Yes, cancel it") }
}

test "after any two steps elsewhere, a button that the person saw before them stops its first press" {
  set_time_limit(3m)
  play(() => {
    cast = taken_order()
    if each(true, false) { cast.finish() }
    if each(true, false) { cast.ask([:two_characters]) }
    person = if each(true, false) { copy cast.ann } else { copy cast.kit }
    tab = person.open_tab("/commissions/{cast.id}")
    at_first = decisions_on(tab)
    for _ in 0..2 {
      take_any_step(cast)
      wait(2s)  // The screen draws each step, so a button may go and come back.
    }

    familiar = decisions_on(tab).filter(label => at_first.has(label))
    version = details(cast.ann, cast.id).version
    decide(tab, familiar[each(0..familiar.size)])
    expect details(cast.ann, cast.id).version == version
    expect tab.has_text(css("body"), why_stopped)
  })
}

test "any link that's saved reaches the other side, as a link or else as text" {
  set_time_limit(3m)
  play(() => {
    marks = `!"#$%&'()*+,-./:;<=>?@[\]^_{|}~é猫`.chars.list()
    mark = marks[each(0..marks.size)]
    link = Link(each("https://{mark}a{mark}rt.example/cat", "https://art.example/c{mark}at"))
    (kit, ann) = (open_shop(), joined("ann"))
    brief = Brief { title: "Cat", idea: "A cat that hops.", reference: link }
    id = ann.send(Server.orders.place(Seen.of(suggested_shop.prices), loop_with([]), brief))
    kit.send(Server.orders.take_on(latest(kit, id)))
    kit.send(Server.work.finish(latest(kit, id), link, ""))

    tab = ann.open_tab("/commissions/{id}")
    for place in [".commission > aside", ".next-step", ".timeline"] {
      anchor = css("{place} a.outside")
      expect tab.has_text(css(place), link)
        or (tab.count(anchor) == 1 and tab.attribute(anchor, "href") == link)
    }
  })
}

test "a tab that has slept through any two steps shows just what a new one does" {
  set_time_limit(3m)
  play(() => {
    cast = taken_order()
    cast.finish()
    (person, screen) = each((copy cast.kit, ""), (copy cast.ann, ""), (copy cast.ann, "/change"))
    address = "/commissions/{cast.id}{screen}"
    tab = person.open_tab(address)
    tab.hide()
    for _ in 0..2 { take_any_step(cast) }
    tab.show()

    // Only the tab that was there before can say what has happened since.
    news = "Another stage has just been finished, so this is a new quote."
    fresh = person.open_tab(address, browser: "phone")
    expect tab.texts(css("main")).map(text => text.replace("{news} ", ""))
      == fresh.texts(css("main"))
  })
}

test "canceling at any point tells the truth about the stages, even if they're free" {
  play(() => {
    (kit, ann) = (open_shop(), joined("ann"))
    price: Price = each(0, 5)
    base = BasePrices { sketch: price, motion: price, lines: price, color: price }
    edit_shop(kit, shop => { shop.prices.base = base })
    prices = PriceList { ..suggested_shop.prices, base }
    brief = Brief { title: "Cat", idea: "A cat that hops.", reference: none }
    id = ann.send(Server.orders.place(Seen.of(prices), Loop.choose(prices, Map()), brief))
    kit.send(Server.orders.take_on(latest(kit, id)))
    (cast, approved, unapproved) = (Cast { kit, ann, id }, each(0..4), each(0, 1))
    cast.get_through(approved)
    if unapproved == 1 { cast.finish() }

    tab = ann.open_tab("/commissions/{id}")
    tab.click("Cancel commission")
    expect tab.has_text(css("dialog"), "No stage is finished") == (approved + unapproved == 0)
    tab.click("Yes, cancel it")
    expect tab.texts(css(".frame .state"))
      == List.filled(approved, Text("Approved"))
        + List.filled(unapproved, Text("Done"))
        + List.filled(4 - approved - unapproved, Text("Not started"))
  })
}
