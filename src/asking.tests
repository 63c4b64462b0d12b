// The two tabs under "Ask for a change". The plainest loop's stages cost $6, $12, $10 and $8.
import test_tabs { BrowserTab, css }
import server/scenarios { wait }
import ../share/loops { loop_with }
import ./changes
import ./helpers {
  confirmed_quote, details, latest, reason_field, shows, taken_order, why_stopped, words_field,
}
import ./main { play }

with scenarios, test_tabs

test "each tab keeps its entries, and a quote that changes behind the other is stopped" {
  play(() => {
    cast = taken_order()
    cast.get_through(1)
    tab = cast.ann.open_tab("/commissions/{cast.id}/change")
    tab.click("Characters: Two")
    tab.type(reason_field, "A friend")
    tab.click("In your own words")
    tab.type(words_field, "Give her a hat")
    tab.type(reason_field, "It's winter")
    for _ in 0..2 {
      tab.click("From the list")
      expect tab.is_checked("Characters: Two") and tab.value(reason_field) == "A friend"
      expect tab.texts(css(".quote .total")) == ["Added price $18"]
      tab.click("In your own words")
      expect tab.value(words_field) == "Give her a hat" and tab.value(reason_field) == "It's winter"
    }

    cast.finish()
    wait(2s)
    tab.click("From the list")
    tab.click("Confirm quote")
    expect details(cast.ann, cast.id).request is none
    expect tab.has_text(css("main"), why_stopped)
    tab.click("Confirm quote")
    asked = details(cast.ann, cast.id)
    expect confirmed_quote(asked)?.added_price() == 30 and asked.request?.reason == "A friend"
  })
}

test "the entries outlast a change that's declined, and start over after one that's made" {
  play(() => {
    cast = taken_order()
    tab = cast.ann.open_tab("/commissions/{cast.id}/change")
    tab.click("Characters: Two")
    tab.type(reason_field, "A friend")
    tab.click("In your own words")
    tab.type(words_field, "Give her a hat")

    for is_accepted in [false, true] {
      cast.ask([:cel_shaded])
      expect shows(tab, "You can't ask for a change right now")
      if is_accepted {
        cast.accept()
      } else {
        cast.kit.send(Server.changes.decline(latest(cast.kit, cast.id), ""))
      }

      expect shows(tab, "Ask for an offer")
      expect tab.value(words_field) == if is_accepted { "" } else { "Give her a hat" }
    }

    tab.click("From the list")
    expect tab.is_checked("Characters: One") and tab.is_checked("Shading: Cel shaded")
    expect tab.value(reason_field) == ""
  })
}

type Entry = switch | type_reason | fill_in

test "after any entries and switches, each tab is as it was left, and only its own are sent" {
  set_time_limit(3m)
  play(() => {
    cast = taken_order()
    cast.add_wish("Give her a hat", :color, 1)
    tab = cast.ann.open_tab("/commissions/{cast.id}/change")
    var is_in_words = false, is_picked = false, is_dropped = false
    var words = "", listed_reason = "", worded_reason = ""

    // The last entry gives it something to send.
    for i in 0..5 {
      match if i < 4 { each(Entry.switch, :type_reason, :fill_in) } else { Entry.fill_in } {
        :switch => {
          is_in_words = not is_in_words
          tab.click(if is_in_words { "In your own words" } else { "From the list" })
        }
        :type_reason => {
          tab.type(reason_field, "Reason {i}")
          if is_in_words { worded_reason = "Reason {i}" } else { listed_reason = "Reason {i}" }
        }
        :fill_in if is_in_words => {
          words = "Give her {i} scarves"
          tab.type(words_field, words)
        }
        :fill_in => {
          is_picked = true
          is_dropped = not is_dropped
          tab.click("Characters: Two")
          tab.click("Drop “Give her a hat”")
        }
      }

      expect tab.is_visible("Confirm quote") != is_in_words
      expect tab.is_visible("Ask for an offer") == is_in_words
      if is_in_words {
        expect tab.value(words_field) == words and tab.value(reason_field) == worded_reason
      } else {
        expect tab.is_checked("Characters: Two") == is_picked
        expect tab.is_checked("Drop “Give her a hat”") == is_dropped
        expect tab.value(reason_field) == listed_reason
      }
    }

    tab.click(if is_in_words { "Ask for an offer" } else { "Confirm quote" })
    request = details(cast.ann, cast.id).request else panic("nothing was sent")
    expect request.reason == if is_in_words { worded_reason } else { listed_reason }
    match request.change {
      :in_words(sent, _) => expect is_in_words and sent == words
      :listed(quote) => {
        expect not is_in_words and quote.wanted.picks == loop_with([:two_characters]).picks
        expect quote.wanted.wishes.is_empty() == is_dropped
      }
    }

    expect tab.address() == "/commissions/{cast.id}" and tab.texts(css("#notices")) == []
  })
}
