// What a cancel bills, and what the page says about it. The stages cost $6, $12, $10 and $8.
import calls { Seen }
import test_tabs { BrowserTab, css }
import server/scenarios { TestClient, kill, start, wait }
import ../share/loops { Loop }
import ../share/prices { BasePrices, Price, PriceList }
import ../share/storefront { suggested_shop }
import ./account { joined, signed_in }
import ./commission { Brief }
import ./helpers { Cast, bill_lines, cancel_by, details, latest, shows, taken_order }
import ./main { play }
import ./orders
import ./payments
import ./people { id_of }
import ./shop { edit_shop, open_shop }
import ./work

with scenarios, test_tabs

// The sketch is approved, and motion has just been marked done.
fn motion_just_done() -> Cast {
  cast = taken_order()
  cast.get_through(1)
  cast.kit.send(Server.work.finish(latest(cast.kit, cast.id), "https://art.example/motion", ""))
  cast
}

fn at_the_question(person: TestClient, id: Str) -> BrowserTab {
  tab = person.open_tab("/commissions/{id}")
  tab.click("Cancel commission")
  tab
}

fn asks_about(tab: BrowserTab, amount: Str) -> Bool {
  tab.has_text(css("dialog"), "The bill will be {amount},")
}

const why_motion_is_off = "Motion was left off the bill, since it wasn't approved, and the animator canceled less than 7 days after marking it done."

test "the animator's cancel leaves off a stage that the client has had for under a week" {
  play(() => {
    cast = motion_just_done()
    wait(167h + 59m)
    desk = at_the_question(cast.kit, cast.id)
    expect asks_about(desk, "$6")
    desk.click("Yes, cancel it")
    desk.close()

    wait(31 * 24h)
    kill()
    start([])
    tab = signed_in("ann").open_tab("/commissions/{cast.id}")
    expect bill_lines(tab)
      == ["Sketch $6", "Motion left off", "Total $6", "Paid $0", "Left to pay $6"]
    expect tab.is_visible(why_motion_is_off)
    expect tab.texts(css(".frame .state")) == ["Approved", "Done", "Not started", "Not started"]
    expect tab.attribute("See motion", "href") == "https://art.example/motion"

    books = signed_in("admin").open_tab("/ledger")
    expect books.texts(css("tbody td"))[3..] == ["Canceled", "$0", "$6", "$0", "$6"]
    expect books.texts(css(".stats dd")) == ["$6", "$0", "$0", "$6"]
  })
}

test "a stage is billed if the animator has waited a week, or if it's the client who cancels" {
  play(() => {
    cast = motion_just_done()
    (person, time) = each((copy cast.kit, 168h), (copy cast.ann, 1m))
    wait(time)
    tab = at_the_question(person, cast.id)
    expect asks_about(tab, "$18")
    tab.click("Yes, cancel it")
    expect bill_lines(tab) == ["Sketch $6", "Motion $12", "Total $18", "Paid $0", "Left to pay $18"]
    expect not tab.has_text(css("main"), "left off")
  })
}

test "the week starts over when a stage is marked done again, and a redo is always billed" {
  play(() => {
    cast = taken_order()
    Cast { kit, id, .. } = cast
    cast.get_through(2)
    kit.send(Server.payments.record(latest(kit, id), 30, false))
    cast.ask([:two_characters])
    cast.accept()
    cast.finish()
    wait(8 * 24h)
    kit.send(Server.work.unfinish(latest(kit, id)))
    cast.finish()

    desk = at_the_question(kit, id)
    expect asks_about(desk, "$18")
    desk.click("Yes, cancel it")
    expect bill_lines(desk) == [
      "Sketch left off",
      "Redo of sketch, motion $18",
      "Total $18",
      "Paid $30",
      "Overpaid by $12",
    ]
  })
}

test "the week runs while the client is disabled" {
  play(() => {
    cast = taken_order()
    cast.get_through(1)
    cast.kit.send(Server.people.set_disabled(id_of(cast.kit, "ann"), true))
    cast.finish()
    (time, total) = each((167h, 6), (168h, 18))
    wait(time)
    cancel_by(cast.kit, cast.id)
    expect details(cast.kit, cast.id).summary.total.units == total * 100
  })
}

test "the question is right on a screen that has been open since before the week was up" {
  play(() => {
    cast = motion_just_done()
    wait(167h + 59m)
    desk = cast.kit.open_tab("/commissions/{cast.id}")
    wait(1m)
    desk.click("Cancel commission")
    expect asks_about(desk, "$18")
  })
}

test "a cancel is stopped if the week runs out while its question is open" {
  play(() => {
    cast = motion_just_done()
    wait(167h + 59m)
    desk = at_the_question(cast.kit, cast.id)
    expect desk.is_visible(
      "The bill will be $6, with motion left off, since it isn't approved and was marked done less than 7 days ago."
    )

    wait(1m)
    desk.click("Yes, cancel it")
    expect shows(desk, "The bill has changed") and cast.phase() == :reviewing(:motion)
    desk.click("Cancel commission")
    expect asks_about(desk, "$18")
    desk.click("Yes, cancel it")
    expect cast.phase() == :canceled and cast.total() == 18
  })
}

test "canceling at any point tells the truth about the stages, even if they're free" {
  play(() => {
    (kit, ann) = (open_shop(), joined("ann"))
    price: Price = each(0, 5)
    base = BasePrices { sketch: price, motion: price, lines: price, color: price }
    edit_shop(kit, shop => { shop.prices.base = base })
    prices = PriceList { ..suggested_shop.prices, base }
    brief = Brief { title: "Cat", idea: "A cat that hops.", reference: none }
    id = ann.send(Server.orders.place(Seen.of(prices), Loop.choose(prices, Map()), brief))
    kit.send(Server.orders.take_on(latest(kit, id)))
    (cast, approved, unapproved) = (Cast { kit, ann, id }, each(0..4), each(0, 1))
    cast.get_through(approved)
    if unapproved == 1 { cast.finish() }

    tab = ann.open_tab("/commissions/{id}")
    tab.click("Cancel commission")
    expect tab.has_text(css("dialog"), "No stage is finished") == (approved + unapproved == 0)
    tab.click("Yes, cancel it")
    expect tab.texts(css(".frame .state"))
      == List.filled(approved, Text("Approved"))
        + List.filled(unapproved, Text("Done"))
        + List.filled(4 - approved - unapproved, Text("Not started"))
  })
}
