// Changes in the client's own words. The plainest loop's stages cost $6, $12, $10 and $8.
import test_tabs { BrowserTab, css }
import server/scenarios
import ./changes
import ./helpers { Cast, cancel_by, details, latest, shows, taken_order }
import ./main { play }
import ./work

with scenarios

test "an ask in words has no price, can't be confirmed or accepted, and doesn't stop the work" {
  play(() => {
    cast = taken_order()
    cast.get_through(3)
    cast.ask_in_words("Make her wave instead")
    expect cast.total() == 36
    expect cast.accept() fails e and e.message.contains("only made by confirming an offer")
    expect cast.ann.send(Server.changes.confirm(cast.id, cast.quote([22]))) fails e
      and e.message.contains("only made by confirming an offer")
    expect cast.ask([22]) fails e and e.message == "A change is already waiting."
    expect cast.ask_in_words("And a hat") fails e and e.message == "A change is already waiting."

    cast.get_through(1)
    summary = details(cast.ann, cast.id).summary
    expect summary.phase == :complete and summary.change == some(:needs_offer)
  })
}

test "an ask in words ends if it's withdrawn or declined, or with a cancel" {
  play(() => {
    cast = taken_order()
    Cast { kit, ann, id } = cast
    cast.ask_in_words("Give her a hat")
    if each(true, false) { cast.offer(:sketch, 1.50) }
    match each(0..3) {
      0 => ann.send(Server.changes.withdraw(latest(ann, id)))
      1 => kit.send(Server.changes.decline(latest(kit, id), ""))
      else => cancel_by(kit, id)
    }

    expect details(ann, id).request is none and details(ann, id).animation.wishes.is_empty()
    expect cast.offer(:sketch, 1) fails e and e.kind is :invalid
  })
}

test "an offer stands while the work moves, and its quote follows" {
  play(() => {
    cast = taken_order()
    cast.get_through(1)
    cast.ask_in_words("Give her a hat")
    cast.offer(:sketch, 1.50)
    expect cast.offered().redo_charge() == 6 and cast.offered().difference() == 6
    cast.finish()
    expect cast.offered().redo_charge() == 18 and cast.offered().difference() == 6
    cast.kit.send(Server.work.unfinish(latest(cast.kit, cast.id)))
    expect cast.offered().redo_charge() == 6 and cast.total() == 36
    expect cast.accept() fails e and e.message.contains("only made by confirming an offer")
  })
}

test "an offer is only for the words that the animator saw, and never for a listed change" {
  play(() => {
    cast = taken_order()
    Cast { kit, ann, id } = cast
    cast.ask_in_words("Give her a hat")
    shown = latest(kit, id)
    ann.send(Server.changes.withdraw(latest(ann, id)))
    cast.ask_in_words("Give her a castle")
    expect kit.send(Server.wishes.offer(shown, :color, 0, "")) fails e
      and e.code == "changed_elsewhere"
    ann.send(Server.changes.withdraw(latest(ann, id)))
    cast.ask([22])
    expect cast.offer(:sketch, 9) fails e and e.message.contains("needs no offer")
  })
}

// ## Through the page

test "a client asks in their own words, and both lists say that it needs an offer" with test_tabs {
  play(() => {
    cast = taken_order()
    tab = cast.ann.open_tab("/commissions/{cast.id}/change")
    tab.click("Length: 4 seconds")
    tab.click("In your own words")
    expect not tab.is_visible("Length: 4 seconds")
    for words in [" \u{3000}", "🎩".repeat(201)] {
      tab.type("What would you like changed?", words)
      tab.click("Ask for an offer")
      expect tab.is_visible("Describe it in up to 200 characters.")
    }

    tab.type("What would you like changed?", "Give her a hat")
    tab.type("Tell the animator more (optional)", "It's cold out.")
    tab.click("Ask for an offer")
    expect tab.texts(css(".waiting-change .written")) == ["“Give her a hat”", "“It's cold out.”"]
    expect tab.texts(css(".waiting-change button")) == ["Withdraw change"]
    expect tab.count(css(".quote")) == 0
    tab.visit("/")
    expect tab.texts(css(".loop .badge")) == ["Sketch in progress", "Waiting for an offer"]

    desk = cast.kit.open_tab("/")
    expect desk.texts(css(".ticket .badge")) == ["To draw", "Waiting for an offer"]
    expect desk.texts(css(".stats dd")) == ["1", "1", "0", "$36"]
  })
}

fn lines_in(tab: BrowserTab, place: Str) -> List<Text> {
  tab.texts(css("{place} .quote .receipt > div"))
}

test "the animator sees an offer's quote before sending it, and can replace it" with test_tabs {
  play(() => {
    cast = taken_order()
    cast.get_through(2)
    desk = cast.kit.open_tab("/commissions/{cast.id}")
    cast.ask_in_words("Give her a hat")
    expect shows(desk, "needs an offer")
    expect desk.texts(css(".waiting-change button")) == ["Make an offer", "Decline"]
    desk.click("Make an offer")
    desk.type("Earliest stage that it affects", "Motion")
    expect lines_in(desk, "dialog") == ["Redo motion +$12", "Added price $12", "New total $48"]
    for extra in ["-1", "0.005", "1000.01", ""] {
      desk.type("Extra per stage, in dollars", extra)
      desk.click("Send offer")
      expect lines_in(desk, "dialog") == [] and details(cast.ann, cast.id).offered is none
    }

    desk.type("Extra per stage, in dollars", "1.50")
    desk.type("Note with the offer (optional)", "x".repeat(2_001))
    desk.click("Send offer")
    expect desk.is_visible("Keep this to 2,000 characters.")
    desk.type("Note with the offer (optional)", "It has to bounce.")
    lines: List<Text> = [
      "Redo motion +$12",
      "Price difference +$4.50",
      "Added price $16.50",
      "New total $52.50",
    ]
    expect lines_in(desk, "dialog") == lines
    desk.click("Send offer")
    expect desk.is_visible("ann has an offer to confirm") and lines_in(desk, "main") == lines

    tab = cast.ann.open_tab(desk.address())
    expect lines_in(tab, "main") == lines
      and tab.is_visible("The animator's note: It has to bounce.")
    desk.click("Replace offer")
    desk.type("Earliest stage that it affects", "Color")
    desk.click("Send offer")
    expect shows(tab, "From color on, with an extra of $1.50 a stage")
    expect lines_in(tab, "main").has("New total $37.50")

    for screen in [copy desk, copy tab] { screen.visit("/") }
    expect desk.texts(css(".ticket .badge")) == ["To draw", "Waiting for the client"]
    expect desk.texts(css(".stats dd")) == ["0", "1", "0", "$36"]
    expect tab.texts(css(".loop .badge")) == ["Clean lines in progress", "Waiting for you"]
  })
}

test "an offer's first press is stopped if the words are swapped while it's being written"
    with test_tabs {
  play(() => {
    cast = taken_order()
    cast.ask_in_words("Give her a hat")
    desk = cast.kit.open_tab("/commissions/{cast.id}")
    desk.click("Make an offer")
    desk.type("Earliest stage that it affects", "Color")
    desk.hide()
    cast.ann.send(Server.changes.withdraw(latest(cast.ann, cast.id)))
    cast.ask_in_words("Give her a castle")
    desk.show()
    desk.click("Send offer")
    expect details(cast.ann, cast.id).offered is none and desk.has_text(css("dialog"), "a castle")
    desk.click("Send offer")
    expect cast.offered().added_wishes()[0].words == "Give her a castle"
  })
}
