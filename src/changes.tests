import test_tabs { css }
import server/scenarios { kill, start }
import ../share/loops { Loop, Suggested, hat, loop_with }
import ../share/prices { BasePrices, Choice, Option, PriceList }
import ./account { joined }
import ./commission { Brief }
import ./helpers {
  Cast, Lag, confirmed_quote, details, latest, quote_lines, race, shows, taken_order,
}
import ./main { play }
import ./orders
import ./shop { edit_shop, open_shop }
import ./work

with scenarios

// The plainest loop's stages cost $6, $12, $10 and $8. Making it four seconds long is settled at
// motion, and costs $15 more.

test "an accepted change reopens the finished stages from its own onward, and adds their price" {
  play(() => {
    cast = taken_order()
    cast.get_through(2)
    cast.finish()
    cast.ask([:four_seconds])
    expect cast.total() == 36
    cast.accept()
    kill()
    start([])
    expect cast.total() == 73 and cast.phase() == :drawing(:motion)

    cast.get_through(3)
    expect cast.total() == 73 and cast.phase() == :complete
  })
}

test "a change before its stage is done costs what ordering it would have" {
  play(() => {
    cast = taken_order()
    cast.get_through(1)
    cast.ask([:four_seconds])
    cast.accept()
    expect cast.total() == 51 and cast.phase() == :drawing(:motion)
  })
}

test "a quote can't be confirmed once another stage is finished, even at the same price" {
  play(() => {
    cast = taken_order()
    cast.get_through(1)
    shown = cast.quote([each(Suggested.four_seconds, :cel_shaded)])
    cast.finish()
    expect cast.ann.send(Server.changes.ask(cast.id, shown, "")) fails e
      and e.message.contains("The work has moved on since that quote.")
    expect details(cast.ann, cast.id).request is none
  })
}

test "a stage that's finished before the animator answers needs a new quote too" {
  play(() => {
    cast = taken_order()
    cast.get_through(1)
    first = cast.quote([:four_seconds])
    cast.ask([:four_seconds])
    cast.finish()
    expect cast.accept() fails e and e.message == "The client has to confirm a new quote first."
    expect cast.ann.send(Server.changes.confirm(cast.id, first)) fails e
      and e.message.contains("moved on")
    expect cast.ann.send(Server.changes.confirm(cast.id, cast.quote([:six_seconds]))) fails e
      and e.message.contains("a different change")

    cast.ann.send(Server.changes.confirm(cast.id, cast.quote([:four_seconds])))
    cast.accept()
    expect cast.total() == 63
  })
}

test "a client isn't charged for a stage that the animator has taken back" {
  play(() => {
    cast = taken_order()
    cast.get_through(1)
    cast.finish()
    cast.ask([:four_seconds])
    cast.kit.send(Server.work.unfinish(latest(cast.kit, cast.id)))
    expect cast.accept() fails e and e.message.contains("new quote")
    cast.ann.send(Server.changes.confirm(cast.id, cast.quote([:four_seconds])))
    cast.accept()
    expect cast.total() == 51
  })
}

test "a made-up quote is refused" {
  play(() => {
    cast = taken_order()
    cast.get_through(2)
    var forged = copy cast.quote([:four_seconds]).value
    trick = each(0..5)
    match trick {
      0 => forged.finished = 0
      1 => forged.wanted.picks[1].choice.extra = 0
      2 => forged.was = loop_with([:six_seconds])
      3 => forged.wanted.wishes = [hat]
      else => forged.wanted = loop_with([])
    }

    expect cast.ann.send(Server.changes.ask(cast.id, Seen.of(forged), "")) fails e
      and e.message.contains(
        ["moved on", "price list", "has changed", "price list", "something different"][trick]
      )
  })
}

test "the animator can't accept a change that has been swapped for another" {
  play(() => {
    cast = taken_order()
    cast.ask([:four_seconds])
    expect cast.ask([:three_characters]) fails e and e.message == "A change is already waiting."
    shown = latest(cast.kit, cast.id)
    cast.ann.send(Server.changes.withdraw(latest(cast.ann, cast.id)))
    cast.ask([:three_characters])
    expect cast.kit.send(Server.changes.accept(shown)) fails e and e.code == "changed_elsewhere"
  })
}

test "if a client confirms just as the animator finishes, only one of them gets through" (
  lags: List<Lag>,
  is_second_quote: Bool,
) {
  play(() => {
    cast = taken_order()
    Cast { kit, ann, id } = cast
    if is_second_quote { cast.ask([:four_seconds]) }
    cast.get_through(1)
    quote = cast.quote([:four_seconds])
    confirming = if is_second_quote {
      Server.changes.confirm(id, quote)
    } else {
      Server.changes.ask(id, quote, "")
    }

    finishing = Server.work.finish(latest(kit, id), none, "")
    replies = race([(copy ann, confirming), (copy kit, finishing)], lags)
    expect replies.count(reply => reply.status() == 200) == 1
    expect replies.count(reply => reply.contains("changed_elsewhere")) == 1

    // Ann pays what she saw, or else nothing until she has seen the price with motion in it.
    if replies[0].status() == 200 {
      cast.accept()
      expect cast.total() == 51 and cast.phase() == :drawing(:motion)
    } else {
      expect cast.accept() fails e and e.kind is :invalid
      expect cast.total() == 36 and cast.phase() == :reviewing(:motion)
    }
  })
}

test "a change is charged once, even if the server crashes or its disk fails" {
  play(() => {
    cast = taken_order()
    cast.get_through(2)
    cast.ask([:four_seconds])
    seen = latest(cast.kit, cast.id)
    same_call = cast.kit.with_header("idempotency-key", "accepting")
    _ = simulate(() => same_call.post_call(Server.changes.accept(seen)))
    same_call.send(Server.changes.accept(seen))
    expect cast.total() == 63
  })
}

// It has 8 options of 8 choices, at the top price, and each label is 40 of the widest characters.
fn largest_prices() -> PriceList {
  label = "🎬".repeat(40)
  choices = List.filled_by(8, id => Choice { id, label, extra: 1_000 })
  PriceList {
    base: BasePrices { sketch: 1_000, motion: 1_000, lines: 1_000, color: 1_000 },
    options: List.filled_by(8, id => Option { id, name: label, stage: :sketch, choices }),
  }
}

test "the largest price list can be saved, ordered from and changed, with the longest notes" {
  play(() => {
    (kit, ann, prices, note) = (open_shop(), joined("ann"), largest_prices(), "🎬".repeat(2_000))
    edit_shop(kit, shop => { shop.prices = prices })
    edit_shop(kit, shop => { shop.about = "🎬".repeat(500) })
    was = Loop.choose(prices, Map())
    brief = Brief { title: "🎬".repeat(60), idea: note, reference: none }
    cast = Cast { kit, ann, id: ann.send(Server.orders.place(Seen.of(prices), was, brief)) }
    kit.send(Server.orders.take_on(latest(kit, cast.id)))
    cast.get_through(4)

    wanted = Loop.choose(prices, Map.of(prices.options, option => (option.id, 7)))
    ann.send(Server.changes.ask(cast.id, Seen.of(Quote { was, wanted, finished: 4 }), note))
    cast.accept()
    expect cast.total() == 72_000 and cast.phase() == :drawing(:sketch)

    // These characters take the most room in a request.
    (words, reason) = ("\u{1}".repeat(200), "\u{1}".repeat(2_000))
    scenarios.wait(24h)
    for _ in 0..10 { cast.add_wish(words, :sketch, 1_000) }
    scenarios.wait(24h)
    full = details(ann, cast.id).animation
    back = Quote { was: full, wanted: Loop { ..full, picks: was.picks }, finished: 0 }
    ann.send(Server.changes.ask(cast.id, Seen.of(back), reason))
    cast.accept()
    expect cast.total() == 112_000
  })
}

// ## Through the page

test "a client tries out changes, and the animator accepts the quote that they confirm"
    with test_tabs {
  play(() => {
    // With two characters, the stages cost $9, $15, $13 and $11.
    cast = taken_order([:two_characters])
    cast.get_through(2)
    cast.finish()
    tab = cast.ann.open_tab("/commissions/{cast.id}")
    tab.click("Ask for a change")
    expect tab.is_disabled("Confirm quote")
    expect tab.texts(css(".tile small"))[..3] == ["−$12", "what you have now", "+$12"]
    expect tab.texts(css(".hint")) == [
      "Plus $37 to redo sketch, motion, clean lines",
      "Plus $28 to redo motion, clean lines",
      "Plus $13 to redo clean lines",
      "Nothing to redo",
    ]

    tab.click("Shading: Cel shaded")
    expect quote_lines(tab) == [
      "No finished work to redo $0",
      "Price difference of the new choice +$6",
      "Added price $6",
      "New total $54",
    ]

    tab.click("Length: 4 seconds")
    lines: List<Text> = [
      "Redo motion +$15",
      "Redo clean lines +$13",
      "Price difference of the new choice +$21",
      "Added price $49",
      "New total $97",
    ]

    expect quote_lines(tab) == lines
    expect tab.texts(css(".fates li"))
      == ["Sketch Kept", "Motion Reopens", "Clean lines Reopens", "Color Not done yet"]
    tab.click("Confirm quote")
    expect tab.is_visible("You've asked for a change") and not tab.is_visible("Ask for a change")

    desk = cast.kit.open_tab(tab.address())
    expect quote_lines(desk) == lines
    expect desk.texts(css(".swaps li"))
      == ["Length: 2 seconds → 4 seconds", "Shading: Flat → Cel shaded"]
    desk.click("Accept change")
    expect desk.texts(css(".frame .state"))
      == ["Approved", "In progress", "Not started", "Not started"]
    expect desk.texts(css(".picks dd")) == ["Two", "4 seconds", "Transparent", "Cel shaded"]
    expect cast.total() == 97
  })
}

test "a cheaper choice shows the price dropping" with test_tabs {
  play(() => {
    cast = taken_order([:three_characters])
    cast.finish()
    tab = cast.ann.open_tab("/commissions/{cast.id}/change")
    tab.click("Characters: One")
    expect quote_lines(tab) == [
      "Redo sketch +$12",
      "Price difference of the new choice −$24",
      "Price drops by $12",
      "New total $48",
    ]
  })
}

test "a stage that's finished while a quote is on screen stops the first press" with test_tabs {
  play(() => {
    cast = taken_order()
    cast.get_through(1)
    tab = cast.ann.open_tab("/commissions/{cast.id}/change")
    tab.click("Length: 4 seconds")
    expect quote_lines(tab).has("Added price $15")

    // Either the new quote reaches the page first, or the press does and is overtaken on its way.
    if each(true, false) {
      cast.finish()
      expect shows(tab, "this is a new quote")
      tab.click("Confirm quote")
    } else {
      tab.set_network(:late_request(2s))
      tab.click("Confirm quote")
      cast.finish()
      expect shows(tab, "The work has moved on since that quote.")
      tab.set_network(:ok)
    }

    expect shows(tab, "this is a new quote") and quote_lines(tab).has("Added price $27")
    expect details(cast.ann, cast.id).request is none
    scenarios.wait(5s)
    tab.click("Confirm quote")
    expect confirmed_quote(details(cast.ann, cast.id))?.added_price() == 27
  })
}

test "a waiting change gets a new quote, which has to be confirmed before it's accepted"
    with test_tabs {
  play(() => {
    cast = taken_order()
    cast.get_through(1)
    cast.ask([:four_seconds])
    address = "/commissions/{cast.id}"
    (desk, tab) = (cast.kit.open_tab(address), cast.ann.open_tab(address))
    desk.click("Mark motion done")
    expect desk.is_visible("ann has to confirm a new quote")
      and not desk.is_visible("Accept change")
    expect shows(tab, "The work has moved on since you confirmed +$15.")
    expect quote_lines(tab)[0] == "Redo motion +$12" and quote_lines(tab).has("New total $63")
    tab.click("Confirm new quote")
    expect shows(desk, "Accept change")

    // The button was last on this screen for the old quote, so its first press is stopped.
    desk.click("Accept change")
    expect cast.total() == 36
    desk.click("Accept change")
    expect cast.total() == 63
  })
}

test "a change that's declined or withdrawn leaves the loop as it was" with test_tabs {
  play(() => {
    cast = taken_order()
    cast.get_through(2)
    cast.ask([:four_seconds])
    if each(true, false) {
      desk = cast.kit.open_tab("/commissions/{cast.id}")
      desk.click("Decline")
      desk.click("Decline change")
    } else {
      cast.ann.open_tab("/commissions/{cast.id}").click("Withdraw change")
    }

    expect cast.total() == 36 and cast.phase() == :drawing(:lines)
    expect details(cast.ann, cast.id).may.has(:ask_for_change)
  })
}

test "an animator who is about to accept is stopped if the change is swapped meanwhile"
    with test_tabs {
  play(() => {
    cast = taken_order()
    cast.get_through(3)
    cast.ask([:cel_shaded])
    desk = cast.kit.open_tab("/commissions/{cast.id}")
    cast.ann.send(Server.changes.withdraw(latest(cast.ann, cast.id)))
    expect shows(desk, "withdrew the change")
    cast.ask([:three_characters])
    expect shows(desk, "One → Three")
    desk.click("Accept change")
    expect cast.phase() == :drawing(:color)
    desk.click("Accept change")
    expect cast.phase() == :drawing(:sketch)
  })
}

test "a change screen that has slept through another change doesn't ask to undo it" with test_tabs {
  play(() => {
    cast = taken_order()
    tab = cast.ann.open_tab("/commissions/{cast.id}/change")
    tab.hide()
    cast.ask([:two_characters])
    cast.accept()
    tab.show()
    tab.click("Shading: Cel shaded")
    expect tab.texts(css(".swaps li")) == ["Shading: Flat → Cel shaded"]
  })
}
