// Changes in the client's own words. The plainest loop's stages cost $6, $12, $10 and $8.
import test_tabs { css }
import server/scenarios { kill, start, wait }
import ../share/prices { Usd }
import ../share/storefront { suggested_shop }
import ./account { joined }
import ./changes
import ./helpers {
  Cast, Lag, bill_lines, cancel_by, details, latest, ordering, quote_lines, race, reason_field,
  shows, taken_order, words_field,
}
import ./ledger
import ./main { play }
import ./orders
import ./people { invited }
import ./queue
import ./shop
import ./work

with scenarios

test "an ask in words has no price, can't be confirmed or accepted, and doesn't stop the work" {
  play(() => {
    cast = taken_order()
    cast.get_through(3)
    cast.ask_in_words("Make her wave instead")
    expect cast.total() == 36
    expect cast.accept() fails e and e.message.contains("only made by confirming an offer")
    expect cast.ann.send(Server.changes.confirm(cast.id, cast.quote([:four_seconds]))) fails e
      and e.message.contains("only made by confirming an offer")
    expect cast.ask([:four_seconds]) fails e and e.message == "A change is already waiting."
    expect cast.ask_in_words("And a hat") fails e and e.message == "A change is already waiting."

    cast.get_through(1)
    summary = details(cast.ann, cast.id).summary
    expect summary.phase == :complete and summary.change == some(:needs_offer)
  })
}

test "an ask in words ends if it's withdrawn or declined, or with a cancel" {
  play(() => {
    cast = taken_order()
    Cast { kit, ann, id } = cast
    cast.ask_in_words("Give her a hat")
    if each(true, false) { cast.offer(:sketch, 1.50) }
    match each(0..3) {
      0 => ann.send(Server.changes.withdraw(latest(ann, id)))
      1 => kit.send(Server.changes.decline(latest(kit, id), ""))
      else => cancel_by(kit, id)
    }

    expect details(ann, id).request is none and details(ann, id).animation.wishes.is_empty()
    expect cast.offer(:sketch, 1) fails e and e.kind is :invalid
  })
}

test "an offer stands while the work moves, and its quote follows" {
  play(() => {
    cast = taken_order()
    cast.get_through(1)
    cast.ask_in_words("Give her a hat")
    cast.offer(:sketch, 1.50)
    expect cast.offered().redo_charge() == 6 and cast.offered().difference() == 6
    cast.finish()
    expect cast.offered().redo_charge() == 18 and cast.offered().difference() == 6
    cast.kit.send(Server.work.unfinish(latest(cast.kit, cast.id)))
    expect cast.offered().redo_charge() == 6 and cast.total() == 36
    expect cast.accept() fails e and e.message.contains("only made by confirming an offer")
  })
}

test "an offer is only for the words that the animator saw, and never for a listed change" {
  play(() => {
    cast = taken_order()
    Cast { kit, ann, id } = cast
    cast.ask_in_words("Give her a hat")
    shown = latest(kit, id)
    ann.send(Server.changes.withdraw(latest(ann, id)))
    cast.ask_in_words("Give her a castle")
    expect kit.send(Server.wishes.offer(shown, :color, 0, "")) fails e
      and e.code == "changed_elsewhere"
    ann.send(Server.changes.withdraw(latest(ann, id)))
    cast.ask([:four_seconds])
    expect cast.offer(:sketch, 9) fails e and e.message.contains("needs no offer")
  })
}

test "confirming an offer makes the change at once" {
  play(() => {
    cast = taken_order()
    cast.get_through(3)
    cast.ask_in_words("Make her wave instead")
    expect cast.ann.send(Server.wishes.confirm(cast.id, Seen.of(none))) fails e
      and e.message == "There's no offer to confirm."
    cast.offer(:motion, 0)
    quote = cast.offered()
    expect quote.kept() == 1 and quote.reopened() == [:motion, :lines] and quote.added_price() == 22
    expect cast.ann.send(Server.wishes.confirm(cast.id, Seen.of(none))) fails e
      and e.code == "changed_elsewhere"
    cast.confirm_offer()
    expect cast.total() == 58 and cast.phase() == :drawing(:motion)
    expect words_in(cast) == ["Make her wave instead"]
    expect cast.ann.send(cast.confirming(quote)) fails e and e.message.contains("no longer waiting")
  })
}

fn words_in(cast: Cast) -> List<Text> {
  details(cast.ann, cast.id).animation.wishes.map(wish => Text(wish.words))
}

test "an offer that has been replaced can't be confirmed, even at the same price" {
  play(() => {
    cast = taken_order()
    cast.ask_in_words("Add sparkles")
    cast.offer(:color, 4)
    first = cast.offered()
    cast.offer(:lines, 2)
    second = cast.offered()
    expect first.added_price() == 4 and second.added_price() == 4
    expect cast.ann.send(cast.confirming(first)) fails e and e.code == "changed_elsewhere"

    kill()
    start([])
    cast.ann.send(cast.confirming(second))
    expect cast.total() == 40
    cast.finish()
    cancel_by(cast.ann, cast.id)
    expect cast.total() == 6
  })
}

test "a quote is out of date after a new note or a finished stage, but not after an approval" {
  play(() => {
    cast = taken_order()
    cast.ask_in_words("Add sparkles")
    cast.offer(:color, 4, note: "Lots of them.")
    first = cast.offered()
    if each(true, false) { cast.offer(:color, 4, note: "Just one.") } else { cast.finish() }
    second = cast.offered()
    expect first.added_price() == second.added_price()
    expect cast.ann.send(cast.confirming(first)) fails e and e.code == "changed_elsewhere"
    if second.finished == 1 { cast.approve() }
    cast.ann.send(cast.confirming(second))
  })
}

test "words bring a complete loop back to the queue, and a quote for other words is refused" {
  play(() => {
    cast = taken_order()
    Cast { kit, ann, id } = cast
    cast.get_through(4)
    kit.send(Server.orders.take_on(latest(kit, joined("bo").send(ordering("Fox")))))
    cast.ask_in_words("Make the scarf red")
    expect ann.send(Server.queue.my_places()).map(place => place.number) == [2]
    expect cast.ask([:cel_shaded]) fails e and e.message == "A change is already waiting."
    cast.offer(:color, 0)
    red = cast.offered()
    expect red.added_price() == 8

    ann.send(Server.changes.withdraw(latest(ann, id)))
    expect cast.phase() == :complete and cast.total() == 36
    expect ann.send(Server.queue.my_places()).is_empty()
    cast.ask_in_words("Make the scarf blue")
    cast.offer(:color, 0)
    expect ann.send(cast.confirming(red)) fails e and e.code == "changed_elsewhere"
  })
}

test "the animator's cancel ends an offer, and bills its redo only if it was confirmed" {
  play(() => {
    cast = taken_order()
    cast.get_through(1)
    cast.finish()
    cast.ask_in_words("Give her a hat")
    cast.offer(:sketch, 2)
    wait(1m)
    (quote, is_confirmed) = (cast.offered(), each(false, true))
    if is_confirmed { cast.confirm_offer() }
    cancel_by(cast.kit, cast.id)
    expect cast.ann.send(cast.confirming(quote)) fails e and e.message.contains("canceled")
    expect cast.total() == if is_confirmed { 18 } else { 6 }
  })
}

test "an extra has to be whole cents, from $0 to $1,000" {
  play(() => {
    cast = taken_order()
    cast.ask_in_words("Give her a hat")
    body = cast.kit.new_call(Server.wishes.offer(latest(cast.kit, cast.id), :sketch, 7.77, "")).body
    replies = ["-1", "0.005", "1000.01", "1000"].map(extra => {
      cast.kit.post("/_calls/wishes/offer", body.replace("7.77", extra))
    })

    expect replies.map(reply => reply.status()) == [400, 400, 400, 200]
    expect cast.offered().difference() == 4_000
  })
}

test "only the animator offers, only the client confirms, and a stranger can't read the words" {
  play(() => {
    (cast, (mum, _), bo) = (taken_order(), invited("mum", :guardian), joined("bo"))
    Cast { kit, ann, id } = cast
    cast.ask_in_words("Give her a hat")
    cast.offer(:sketch, 1)
    (offering, confirming) =
      (Server.wishes.offer(latest(kit, id), :color, 0, ""), cast.confirming(cast.offered()))
    expect [ann, mum, bo].map(it => it.post_call(offering).status()) == [403, 403, 404]
    expect [kit, mum, bo].map(it => it.post_call(confirming).status()) == [403, 403, 404]
    expect details(bo, id) fails e and e.kind is :not_found
    expect details(mum, id).offered == cast.offered()
  })
}

test "if a client confirms just as the offer or the work changes, only one of them gets through" (
  lags: List<Lag>,
  is_new_offer: Bool,
) {
  set_time_limit(2m)
  play(() => {
    cast = taken_order()
    Cast { kit, ann, id } = cast
    cast.get_through(1)
    cast.ask_in_words("Give her a hat")
    cast.offer(:sketch, 1.50)
    changing = if is_new_offer {
      Server.wishes.offer(latest(kit, id), :sketch, 100, "")
    } else {
      Server.work.finish(latest(kit, id), none, "")
    }

    replies = race([(copy ann, cast.confirming(cast.offered())), (copy kit, changing)], lags)
    expect replies.map(reply => reply.status()).sorted() == [200, 400]
    expect cast.total() == if replies[0].status() == 200 { 48 } else { 36 }
  })
}

test "an offer is confirmed once, even if the server crashes or its disk fails" {
  play(() => {
    cast = taken_order()
    cast.get_through(1)
    cast.ask_in_words("Give her a hat")
    cast.offer(:sketch, 1.50)
    confirming = cast.confirming(cast.offered())
    same_call = cast.ann.with_header("idempotency-key", "confirming")
    _ = simulate(() => same_call.post_call(confirming))
    same_call.send(confirming)
    expect cast.total() == 48 and words_in(cast) == ["Give her a hat"]
  })
}

// ## Afterward

// The stages then cost $7.50, $13.50, $11.50 and $9.50, and the total is $60.
fn with_hat_and_two_stages() -> Cast {
  cast = taken_order()
  cast.get_through(1)
  cast.finish()
  cast.add_wish("Give her a hat", :sketch, 1.50)
  cast.get_through(2)
  cast
}

fn Cast.ask_for(self, quote: Quote) { @ann.send(Server.changes.ask(@id, Seen.of(quote), "")) }

fn Cast.quote_to_drop(self, position: Int) -> Quote {
  var quote = copy @quote([]).value
  _ = quote.wanted.wishes.remove(position)
  quote
}

test "a listed change can't alter a wish, or bring back one that was dropped" {
  play(() => {
    cast = with_hat_and_two_stages()
    var forged = copy cast.quote([:four_seconds]).value
    match each(0..5) {
      0 => forged.wanted.wishes[0].extra = 0
      1 => forged.wanted.wishes[0].stage = :color
      2 => forged.wanted.wishes[0].words = "Give her a castle"
      3 => forged.wanted.wishes += forged.was.wishes
      else => {
        cast.ask_for(cast.quote_to_drop(0))
        cast.accept()
        forged = Quote { ..cast.quote([]).value, wanted: forged.was }
      }
    }

    expect cast.ask_for(forged) fails e and e.message.contains("price list")
  })
}

test "a drop needs a new quote if a stage is finished before it's accepted" {
  play(() => {
    cast = with_hat_and_two_stages()
    cast.ask_for(cast.quote_to_drop(0))
    cast.finish()
    expect cast.accept() fails e and e.message.contains("new quote")
    cast.ann.send(Server.changes.confirm(cast.id, Seen.of(cast.quote_to_drop(0))))
    cast.accept()
    expect cast.total() == 86.50 and words_in(cast) == []
  })
}

test "a loop has ten wishes at a time, and they touch no other price" with test_tabs {
  play(() => {
    cast = taken_order()
    for _ in 0..10 { cast.add_wish("Add a bird", :color, 1) }
    expect cast.ask_in_words("Add a bird") fails e and e.message == no_room
    wait(24h)
    tab = cast.ann.open_tab("/commissions/{cast.id}/change")
    tab.click("In your own words")
    expect tab.is_visible(no_room) and not tab.is_visible("Ask for an offer")

    cast.ask_for(cast.quote_to_drop(4))
    cast.accept()
    expect cast.total() == 45 and words_in(cast).size == 9
    cast.add_wish("Add a worm", :color, 2)
    expect cast.total() == 47

    other = details(cast.ann, cast.ann.send(ordering("Dog")))
    expect other.summary.total == 36 and other.animation.wishes.is_empty()
    expect details(cast.ann, cast.id).prices == suggested_shop.prices
    expect cast.ann.send(Server.shop.front()).shop.prices == suggested_shop.prices
  })
}

const no_room = "A loop can have 10 changes in your own words at a time. Ask to drop one first."

// ## Through the page

test "a client asks in their own words, and both lists say that it needs an offer" with test_tabs {
  play(() => {
    cast = taken_order()
    tab = cast.ann.open_tab("/commissions/{cast.id}/change")
    tab.click("Length: 4 seconds")
    tab.click("In your own words")
    expect not tab.is_visible("Length: 4 seconds")
    for words in [" \u{3000}", "🎩".repeat(201)] {
      tab.type(words_field, words)
      tab.click("Ask for an offer")
      expect tab.is_visible("Describe it in up to 200 characters.")
    }

    tab.type(words_field, "Give her a hat")
    tab.type(reason_field, "It's cold out.")
    tab.click("Ask for an offer")
    expect tab.texts(css(".waiting-change .written"))
      == ["“Give her a hat”", "The reason: It's cold out."]
    expect tab.texts(css(".waiting-change button")) == ["Reword", "Withdraw change"]
    expect tab.count(css(".quote")) == 0
    tab.visit("/")
    expect tab.texts(css(".loop .badge")) == ["Sketch in progress", "Waiting for an offer"]

    desk = cast.kit.open_tab("/")
    expect desk.texts(css(".ticket .badge")) == ["To draw", "Waiting for an offer"]
    expect desk.texts(css(".stats dd")) == ["1", "1", "0", "$36"]
  })
}

test "the animator sees an offer's quote before sending it, and can replace it" with test_tabs {
  play(() => {
    cast = taken_order()
    cast.get_through(2)
    desk = cast.kit.open_tab("/commissions/{cast.id}")
    cast.ask_in_words("Give her a hat")
    expect shows(desk, "needs an offer")
    expect desk.texts(css(".waiting-change button")) == ["Make an offer", "Decline"]
    desk.click("Make an offer")
    desk.type("Earliest stage that it affects", "Motion")
    expect quote_lines(desk, place: "dialog")
      == ["Redo motion +$12", "Added price $12", "New total $48"]
    for extra in ["-1", "0.005", "1000.01", ""] {
      desk.type("Extra per stage, in dollars", extra)
      desk.click("Send offer")
      expect quote_lines(desk, place: "dialog") == [] and details(cast.ann, cast.id).offered is none
    }

    desk.type("Extra per stage, in dollars", "1.50")
    desk.type("Note with the offer (optional)", "x".repeat(2_001))
    desk.click("Send offer")
    expect desk.is_visible("Keep this to 2,000 characters.")
    desk.type("Note with the offer (optional)", "It has to bounce.")
    lines: List<Text> = [
      "Redo motion +$12",
      "Price difference +$4.50",
      "Added price $16.50",
      "New total $52.50",
    ]
    expect quote_lines(desk, place: "dialog") == lines
    desk.click("Send offer")
    expect desk.is_visible("ann has an offer to confirm")
      and quote_lines(desk, place: "main") == lines

    tab = cast.ann.open_tab(desk.address())
    expect quote_lines(tab, place: "main") == lines
      and tab.is_visible("The animator's note: It has to bounce.")
    desk.click("Replace offer")
    desk.type("Earliest stage that it affects", "Color")
    desk.click("Send offer")
    expect shows(tab, "From color on, with an extra of $1.50 a stage")
    expect quote_lines(tab, place: "main").has("New total $37.50")

    for screen in [copy desk, copy tab] { screen.visit("/") }
    expect desk.texts(css(".ticket .badge")) == ["To draw", "Waiting for the client"]
    expect desk.texts(css(".stats dd")) == ["0", "1", "0", "$36"]
    expect tab.texts(css(".loop .badge")) == ["Clean lines in progress", "Waiting for you"]
  })
}

test "an offer's first press is stopped if the words are swapped while it's being written"
    with test_tabs {
  play(() => {
    cast = taken_order()
    cast.ask_in_words("Give her a hat")
    desk = cast.kit.open_tab("/commissions/{cast.id}")
    desk.click("Make an offer")
    desk.type("Earliest stage that it affects", "Color")
    desk.hide()
    cast.ann.send(Server.changes.withdraw(latest(cast.ann, cast.id)))
    cast.ask_in_words("Give her a castle")
    desk.show()
    desk.click("Send offer")
    expect details(cast.ann, cast.id).offered is none and desk.has_text(css("dialog"), "a castle")
    desk.click("Send offer")
    expect cast.offered().added_wishes()[0].words == "Give her a castle"
  })
}

test "a client is shown the new quote if a stage is finished first, and is billed by that one"
    with test_tabs {
  play(() => {
    cast = taken_order()
    cast.get_through(1)
    cast.ask_in_words("Give her a hat")
    tab = cast.ann.open_tab("/commissions/{cast.id}")
    cast.offer(:sketch, 1.50)
    expect shows(tab, "You have an offer")
    expect quote_lines(tab, place: "main")
      == ["Redo sketch +$6", "Price difference +$6", "Added price $12", "New total $48"]

    // Either the new quote reaches the page first, or the press does and is overtaken on its way.
    if each(true, false) {
      cast.finish()
      expect shows(tab, "Redo motion")
      tab.click("Confirm offer")
    } else {
      tab.set_network(:late_request(2s))
      tab.click("Confirm offer")
      cast.finish()
      expect shows(tab, "The offer or the work has changed since that quote.")
      tab.set_network(:ok)
    }

    expect shows(tab, "Redo motion") and cast.total() == 36
    expect quote_lines(tab, place: "main") == [
      "Redo sketch +$6",
      "Redo motion +$12",
      "Price difference +$6",
      "Added price $24",
      "New total $60",
    ]
    wait(5s)
    tab.click("Confirm offer")
    expect bill_lines(tab)[..6] == [
      "Sketch $7.50",
      "Motion $13.50",
      "Clean lines $11.50",
      "Color $9.50",
      "Redo of sketch, motion $18",
      "Total $60",
    ]

    expect tab.texts(css("aside .wish"))
      == ["“Give her a hat” From sketch on, with an extra of $1.50 a stage"]
    expect tab.texts(css(".what"))[..4].reversed() == [
      "ann asked for a change in their own words: “Give her a hat”",
      "Animator offered “Give her a hat” from sketch on, with an extra of $1.50 a stage (+$12)",
      "Animator marked motion done",
      "ann confirmed the offer (+$24), reopening sketch, motion",
    ]

    cast.get_through(1)
    expect cast.kit.open_tab("/ledger").texts(css("tbody td"))[4..] == ["$18", "$60", "$0", "$60"]
    expect cast.kit.send(Server.ledger.rows())[0].earned == 25.50
  })
}

test "a first offer is confirmed by one press, but one that has taken another's place stops it"
    with test_tabs {
  play(() => {
    cast = taken_order()
    cast.ask_in_words("Make the scarf red")
    tab = cast.ann.open_tab("/commissions/{cast.id}")
    cast.offer(:color, 4)
    expect shows(tab, "From color on")
    twist = each(0..3)
    if twist == 2 {
      cast.ann.send(Server.changes.withdraw(latest(cast.ann, cast.id)))
      expect shows(tab, "withdrew the change")
      cast.ask_in_words("Make the scarf blue")
    }

    if twist > 0 {
      cast.offer(:lines, 2)
      expect shows(tab, "From clean lines on")
      tab.click("Confirm offer")
      expect cast.total() == 36
    }

    tab.click("Confirm offer")
    expect cast.total() == 40
  })
}

data Sequel { is_longer: Bool, drops_hat: Bool, lines: List<Text>, told: Text, total: Usd }

const sequels: List<Sequel> = [
  Sequel {
    is_longer: true,
    drops_hat: false,
    lines: ["Redo motion +$13.50", "Price difference of the new choice +$15"],
    told: "ann asked to change Length to 4 seconds (+$28.50)",
    total: 88.50,
  },
  Sequel {
    is_longer: false,
    drops_hat: true,
    lines: ["Redo sketch +$7.50", "Redo motion +$13.50", "Price difference −$6"],
    told: "ann asked to drop “Give her a hat” (+$15)",
    total: 75,
  },
  Sequel {
    is_longer: true,
    drops_hat: true,
    lines: ["Redo sketch +$7.50", "Redo motion +$13.50", "Price difference +$9"],
    told: "ann asked to change Length to 4 seconds and drop “Give her a hat” (+$30)",
    total: 90,
  },
]

test "a later change keeps a wish or drops it, and waits for the animator" with test_tabs {
  play(() => {
    (cast, sequel) = (with_hat_and_two_stages(), sequels[each(0..3)])
    tab = cast.ann.open_tab("/commissions/{cast.id}/change")
    expect tab.is_disabled("Confirm quote")
    expect tab.texts(css(".hint"))[1..3] == ["Plus $13.50 to redo motion", "Nothing to redo"]
    tab.click("Drop “Give her a hat”")
    if not sequel.drops_hat { tab.click("Drop “Give her a hat”") }
    if sequel.is_longer { tab.click("Length: 4 seconds") }
    expect quote_lines(tab, place: "main")[..sequel.lines.size] == sequel.lines
    tab.click("Confirm quote")
    expect tab.texts(css(".what"))[0] == sequel.told and cast.total() == 60

    desk = cast.kit.open_tab(tab.address())
    expect desk.texts(css(".swaps li")).has("Drop: “Give her a hat”") == sequel.drops_hat
    desk.click("Accept change")
    expect cast.total() == sequel.total
    expect desk.count(css("aside .wish")) == Int(not sequel.drops_hat)
  })
}
