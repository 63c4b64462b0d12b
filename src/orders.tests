import test_tabs { BrowserTab, css, open_tab }
import server/scenarios { TestClient, anonymous, becomes_true, kill, start }
import ../share/loops { hat, loop_with }
import ../share/prices { Choice, PriceList }
import ../share/storefront { suggested_shop }
import ./account { join_by_form, joined }
import ./commissions
import ./helpers { Cast, Lag, cancel_by, details, latest, ordering, race, shows, taken_order }
import ./main { play }
import ./shop { edit_shop, open_shop }

with scenarios

test "an order is refused while the shop is closed, and from the animator" {
  play(() => {
    ann = joined("ann")
    expect ann.send(ordering("Cat")) fails e and e.message == "The shop is closed for now."
    expect open_shop().send(ordering("Cat")) fails e and e.kind is :forbidden
  })
}

test "a client has one order waiting at a time" {
  play(() => {
    (kit, ann) = (open_shop(), joined("ann"))
    id = ann.send(ordering("Cat"))
    expect ann.send(ordering("Dog")) fails e and e.message.contains("waiting for an answer")
    kit.send(Server.orders.decline(latest(kit, id), "I can't draw cats."))
    _ = ann.send(ordering("Dog"))
    expect ann.send(Server.commissions.mine()).map(it => it.phase) == [:requested, :declined]
  })
}

test "a client can place five orders in a day" {
  play(() => {
    (_, ann) = (open_shop(), joined("ann"))
    for _ in 0..5 { cancel_by(ann, ann.send(ordering("Cat"))) }

    scenarios.wait(23h)
    expect ann.send(ordering("Cat")) fails e and e.message.contains("Try again tomorrow.")
    scenarios.wait(1h)
    _ = ann.send(ordering("Cat"))
  })
}

test "new prices stop an order that was made at the old ones, and leave earlier ones alone" {
  play(() => {
    Cast { kit, ann, id } = taken_order([:two_characters])
    edit_shop(kit, shop => { shop.prices.base.motion = 50 })
    expect ann.send(ordering("Dog")) fails e and e.message.contains("prices have changed")
    expect details(ann, id).summary.total == 48
  })
}

test "a loop at made-up prices is refused" {
  play(() => {
    (_, ann) = (open_shop(), joined("ann"))
    var forged = loop_with([:two_characters])
    if each(true, false) { forged.picks[0].choice.extra = 0 } else { forged.wishes = [hat] }
    brief = Brief { title: "Cat", idea: "A cat that hops.", reference: none }
    expect ann.send(Server.orders.place(Seen.of(suggested_shop.prices), forged, brief)) fails e
      and e.message == "That isn't on the price list."
  })
}

test "four clients race for two slots, and a canceled order frees one" (lags: List<Lag>) {
  play(() => {
    edit_shop(open_shop(), shop => { shop.slots = 2 })
    clients = ["ann", "bo", "cy", "di"].map(name => joined(name))
    replies = race(clients.map(client => (copy client, ordering("Cat"))), lags)
    expect replies.count(reply => reply.status() == 200) == 2
    expect replies.count(reply => reply.contains("Every slot is taken")) == 2
    for i, client in clients {
      expect client.send(Server.commissions.mine()).size == Int(replies[i].status() == 200)
    }

    winner = clients[replies.find_where(reply => reply.status() == 200) else never]
    id = copy winner.send(Server.commissions.mine())[0].id
    cancel_by(winner, id)
    expect anonymous().send(Server.shop.front()).free_slots == 1
  })
}

test "an order is placed once, even if it's sent again after a restart" {
  play(() => {
    (_, ann) = (open_shop(), joined("ann"))
    same_call = ann.with_header("idempotency-key", "k1")
    id = same_call.send(ordering("Cat"))
    kill()
    start([])
    expect same_call.send(ordering("Cat")) == id
    expect ann.send(Server.commissions.mine()).size == 1
  })
}

test "the animator can't take an order that has just been canceled" {
  play(() => {
    (kit, ann) = (open_shop(), joined("ann"))
    id = ann.send(ordering("Cat"))
    seen = latest(kit, id)
    cancel_by(ann, id)
    expect kit.send(Server.orders.take_on(seen)) fails e
      and e.message == "This commission has been canceled."
  })
}

// ## Through the page

fn fill_in_order(tab: BrowserTab, title: Str) {
  tab.type("Name your loop", title)
  tab.type("What should happen in it?", "Two cats take turns to hop.")
}

test "a client sees the price follow their choices, and the animator takes the order"
    with test_tabs {
  play(() => {
    (kit, tab) = (open_shop(), joined("ann").open_tab("/"))
    tab.click("Order a loop")
    tab.click("Characters: Two")
    tab.click("Background: Full scene")
    expect tab.texts(css(".receipt > div"))
      == ["Sketch $9", "Motion $15", "Clean lines $20", "Color $18", "Total $62"]
    fill_in_order(tab, "Hopping cats")
    tab.type("Link to references (optional)", "javascript:alert(1)")
    tab.click("Place order")
    expect tab.is_visible(
      "Enter a link that starts with https://, followed by up to 500 characters and no spaces."
    )
    tab.type("Link to references (optional)", "https://refs.example/cats")
    tab.click("Place order")
    expect tab.is_visible("Waiting for an answer")

    desk = kit.open_tab(tab.address())
    expect desk.texts(css(".picks dd")) == ["Two", "2 seconds", "Full scene", "Flat"]
    expect desk.is_visible("ann would pay $62 for it.")
    expect desk.attribute("References on refs.example", "href") == "https://refs.example/cats"
    desk.click("Take it on")
    expect shows(tab, "Sketch in progress")
  })
}

test "a visitor joins and orders, and signing out clears every tab" with test_tabs {
  play(() => {
    (_, tab) = (open_shop(), open_tab("/"))
    join_by_form(tab, "ann")
    tab.click("Order a loop")
    fill_in_order(tab, "Hopping cats")
    tab.click("Place order")
    expect tab.is_visible("Hopping cats")
    open_tab("/").click("Sign out")
    expect tab.is_visible("Sign in") and not tab.is_visible("Hopping cats")
  })
}

test "with fewer slots than commissions, those that are there go on, and nobody else can order"
    with test_tabs {
  play(() => {
    (Cast { kit, ann, id }, bo, cy) = (taken_order(), joined("bo"), joined("cy"))
    fox = bo.send(ordering("Fox"))
    edit_shop(kit, shop => { shop.slots = 1 })
    expect open_tab("/").is_visible("Every slot is taken")
    expect cy.send(ordering("Owl")) fails e and e.message == "Every slot is taken for now."

    kit.send(Server.orders.take_on(latest(kit, fox)))
    cancel_by(ann, id)
    expect open_tab("/").is_visible("Every slot is taken")
    cancel_by(bo, fox)
    expect open_tab("/").is_visible("Open · 1 of 1 slots free")
  })
}

test "a price that rises while a client is typing stops their first press" with test_tabs {
  play(() => {
    (kit, ann) = (open_shop(), joined("ann"))
    tab = ann.open_tab("/order")
    fill_in_order(tab, "Cat")
    edit_shop(kit, shop => { shop.prices.base.color = 18 })
    expect shows(tab, "$46")
    tab.click("Place order")
    expect ann.send(Server.commissions.mine()).is_empty()
    tab.click("Place order")
    expect ann.send(Server.commissions.mine())[0].total == 46
  })
}

test "an order that's declined or canceled says so, and can't be canceled again" with test_tabs {
  play(() => {
    (kit, ann) = (open_shop(), joined("ann"))
    address = "/commissions/{ann.send(ordering("Cat"))}"
    tab = ann.open_tab(address)
    if each(true, false) {
      desk = kit.open_tab(address)
      desk.click("Decline")
      desk.click("Decline order")
      expect shows(tab, "This order was declined")
    } else {
      tab.click("Cancel commission")
      expect tab.is_visible("No stage is finished, so it costs nothing.")
      tab.click("Yes, cancel it")
      expect tab.is_visible("This commission was canceled")
    }

    expect not tab.is_visible("Cancel commission")
  })
}

test "an order is stopped if a choice that the client didn't pick has gone up in price"
    with test_tabs {
  play(() => {
    (kit, ann) = (open_shop(), joined("ann"))
    tab = ann.open_tab("/order")
    fill_in_order(tab, "Cat")
    tab.set_network(:late_request(2s))
    tab.click("Place order")
    edit_shop(kit, shop => { shop.prices.options[0].choices[1].extra = 300 })
    scenarios.wait(5s)
    expect ann.send(Server.commissions.mine()).is_empty()
    expect shows(tab, "The prices have changed since you saw them.")
  })
}

// Is tried with a change to each part of a price list, whether or not the plainest loop uses it.
fn change_any_part(edit prices: PriceList) {
  choice = each(0, 1)
  match each(0..7) {
    0 => prices.base.lines += 1
    1 => prices.options[1].choices[choice].extra += 1
    2 => prices.options[1].choices[choice].label = "An hour"
    3 => _ = prices.options[1].choices.remove(choice)
    4 => prices.options[1].choices.push(Choice { id: 24, label: "An hour", extra: 99 })
    5 => prices.options[1].stage = :sketch
    else => _ = prices.options.remove(1)
  }
}

test "a commission has just the price list that was on screen, whichever part changes and when"
    with test_tabs {
  play(() => {
    (kit, ann) = (open_shop(), joined("ann"))
    tab = ann.open_tab("/order")
    fill_in_order(tab, "Cat")

    // Either the new list reaches the page first, or the press does and is overtaken on its way.
    is_overtaken = each(false, true)
    if is_overtaken {
      tab.set_network(:late_request(2s))
      tab.click("Place order")
    }

    edit_shop(kit, shop => change_any_part(edit shop.prices))
    scenarios.wait(5s)
    tab.set_network(:ok)
    if not is_overtaken { tab.click("Place order") }
    expect ann.send(Server.commissions.mine()).is_empty()

    tab.click("Place order")
    id = copy ann.send(Server.commissions.mine())[0].id
    expect details(ann, id).prices == ann.send(Server.shop.front()).shop.prices
  })
}

test "canceling after a free sketch doesn't say that no stage is finished" with test_tabs {
  play(() => {
    (kit, ann) = (open_shop(), joined("ann"))
    edit_shop(kit, shop => { shop.prices.base.sketch = 0 })
    tab = ann.open_tab("/order")
    fill_in_order(tab, "Cat")
    tab.click("Place order")
    id = copy ann.send(Server.commissions.mine())[0].id
    kit.send(Server.orders.take_on(latest(kit, id)))
    Cast { kit, ann, id }.finish()
    expect shows(tab, "Approve sketch")
    tab.click("Cancel commission")
    expect tab.is_visible("The bill will be $0, for the work that's been finished.")
  })
}

test "a canceled commission doesn't say that a stage is still to approve" with test_tabs {
  play(() => {
    cast = taken_order()
    cast.finish()
    cancel_by(cast.ann, cast.id)
    expect cast.ann.open_tab("/commissions/{cast.id}").texts(css(".frame .state"))[0] == "Done"
  })
}

test "a link to references may start with capitals, and be in any alphabet" with test_tabs {
  play(() => {
    (kit, tab) = (open_shop(), joined("ann").open_tab("/order"))
    rest: Text = "a.example/{"猫".repeat(490)}"
    fill_in_order(tab, "Cat")
    tab.paste("Link to references (optional)", "Https://{rest}")
    tab.click("Place order")
    expect kit.open_tab(tab.address()).attribute(css("aside a.outside"), "href") == "https://{rest}"
  })
}
