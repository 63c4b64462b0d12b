// The example in README.md, press by press. If this has to change, so does that.
import test_tabs { css, open_tab }
import server/scenarios
import ./account { join_by_form, sign_in_by_form }
import ./helpers { bill_lines, quote_lines, shows }
import ./main { play }

with scenarios, test_tabs

test "a newcomer gets from a closed shop to an accepted change, at the amounts in README.md" {
  play(() => {
    (desk, tab) = (open_tab("/"), open_tab("/", browser: "private"))
    sign_in_by_form(desk, "admin", "a-password")
    for label in ["Shop", "Open for orders", "Save shop"] { desk.click(label) }

    join_by_form(tab, "ann")
    tab.click("Order a loop")
    expect tab.texts(css(".receipt dd")) == ["$6", "$12", "$10", "$8", "$36"]
    tab.type("Name your loop", "Hopping cat")
    tab.type("What should happen in it?", "A cat hops.")
    tab.click("Place order")

    for label in ["Queue", "Hopping cat", "Take it on", "Mark sketch done"] { desk.click(label) }

    expect shows(tab, "Approve sketch")
    for label in ["Approve sketch", "Ask for a change", "Characters: Two"] { tab.click(label) }
    expect quote_lines(tab) == [
      "Redo sketch +$6",
      "Price difference of the new choice +$12",
      "Added price $18",
      "New total $54",
    ]
    tab.click("Confirm quote")

    expect shows(desk, "Accept change")
    desk.click("Accept change")
    expect desk.is_visible("Sketch in progress")
    expect bill_lines(desk)[..6] == [
      "Sketch $9", "Motion $15", "Clean lines $13", "Color $11", "Redo of sketch $6", "Total $54",
    ]
  })
}
