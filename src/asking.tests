// The two tabs under "Ask for a change". The plainest loop's stages cost $6, $12, $10 and $8.
import test_tabs { BrowserTab, css }
import server/scenarios { wait }
import ./helpers { confirmed_quote, details, taken_order }
import ./main { play }

with scenarios, test_tabs

const words_field = "What would you like changed?"
const reason_field = "Tell the animator more (optional)"

test "each tab keeps its entries, and a quote that changes behind the other is stopped" {
  play(() => {
    cast = taken_order()
    cast.get_through(1)
    tab = cast.ann.open_tab("/commissions/{cast.id}/change")
    tab.click("Characters: Two")
    tab.type(reason_field, "A friend")
    tab.click("In your own words")
    tab.type(words_field, "Give her a hat")
    tab.type(reason_field, "It's winter")
    for _ in 0..2 {
      tab.click("From the list")
      expect tab.is_checked("Characters: Two") and tab.value(reason_field) == "A friend"
      expect tab.texts(css(".quote .total")) == ["Added price $18"]
      tab.click("In your own words")
      expect tab.value(words_field) == "Give her a hat" and tab.value(reason_field) == "It's winter"
    }

    cast.finish()
    wait(2s)
    tab.click("From the list")
    tab.click("Confirm quote")
    expect details(cast.ann, cast.id).request is none
    expect tab.has_text(css("main"), "this has changed since you opened it")
    tab.click("Confirm quote")
    asked = details(cast.ann, cast.id)
    expect confirmed_quote(asked)?.added_price() == 30 and asked.request?.reason == "A friend"
  })
}
