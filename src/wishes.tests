// Changes in the client's own words. The plainest loop's stages cost $6, $12, $10 and $8.
import test_tabs { css }
import server/scenarios
import ./changes
import ./helpers { Cast, cancel_by, details, latest, taken_order }
import ./main { play }

with scenarios

test "an ask in words has no price, can't be confirmed or accepted, and doesn't stop the work" {
  play(() => {
    cast = taken_order()
    cast.get_through(3)
    cast.ask_in_words("Make her wave instead")
    expect cast.total() == 36
    expect cast.accept() fails e and e.message.contains("only made by confirming an offer")
    expect cast.ann.send(Server.changes.confirm(cast.id, cast.quote([22]))) fails e
      and e.message.contains("only made by confirming an offer")
    expect cast.ask([22]) fails e and e.message == "A change is already waiting."
    expect cast.ask_in_words("And a hat") fails e and e.message == "A change is already waiting."

    cast.get_through(1)
    summary = details(cast.ann, cast.id).summary
    expect summary.phase == :complete and summary.change == some(:needs_offer)
  })
}

test "an ask in words ends if it's withdrawn or declined, or with a cancel" {
  play(() => {
    cast = taken_order()
    Cast { kit, ann, id } = cast
    cast.ask_in_words("Give her a hat")
    match each(0..3) {
      0 => ann.send(Server.changes.withdraw(latest(ann, id)))
      1 => kit.send(Server.changes.decline(latest(kit, id), ""))
      else => cancel_by(kit, id)
    }

    expect details(ann, id).request is none
  })
}

// ## Through the page

test "a client asks in their own words, and both lists say that it needs an offer" with test_tabs {
  play(() => {
    cast = taken_order()
    tab = cast.ann.open_tab("/commissions/{cast.id}/change")
    tab.click("Length: 4 seconds")
    tab.click("In your own words")
    expect not tab.is_visible("Length: 4 seconds")
    for words in [" \u{3000}", "🎩".repeat(201)] {
      tab.type("What would you like changed?", words)
      tab.click("Ask for an offer")
      expect tab.is_visible("Describe it in up to 200 characters.")
    }

    tab.type("What would you like changed?", "Give her a hat")
    tab.type("Tell the animator more (optional)", "It's cold out.")
    tab.click("Ask for an offer")
    expect tab.texts(css(".waiting-change .written")) == ["“Give her a hat”", "“It's cold out.”"]
    expect tab.texts(css(".waiting-change button")) == ["Withdraw change"]
    expect tab.count(css(".quote")) == 0
    tab.visit("/")
    expect tab.texts(css(".loop .badge")) == ["Sketch in progress", "Waiting for an offer"]

    desk = cast.kit.open_tab("/")
    expect desk.texts(css(".ticket .badge")) == ["To draw", "Waiting for an offer"]
    expect desk.texts(css(".stats dd")) == ["1", "1", "0", "$36"]
  })
}
