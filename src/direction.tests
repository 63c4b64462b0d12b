// What people type can't turn the app's own words and amounts around.
import calls { Edit }
import test_tabs { BrowserTab, css }
import server/scenarios
import ../share/prices { Choice, Option, PriceList }
import ../share/storefront { Shop, suggested_shop }
import ./account
import ./helpers { taken_order }
import ./main { play }
import ./tour { Typing, tour }

with scenarios, test_tabs

// By Unicode's rules, what's in an isolate has no effect on the order of what's around it, and an
// isolate that isn't closed takes in the rest. This returns what isn't in one.
fn outside_isolates(text: Str) -> Text {
  var outside = "", depth = 0
  for c in text.chars {
    match c {
      '\u{2066}'..='\u{2068}' => depth += 1
      '\u{2069}' => depth = max(0, depth - 1)
      else => if depth == 0 { outside.push_char(c) }
    }
  }

  outside
}

test "a client's words and name don't turn the history's or the board's amounts around" {
  play(() => {
    cast = taken_order()
    cast.get_through(2)
    ending = each("\u{202e}", "\u{202b}", "\u{2067}")
    cast.ask_in_words("Give her a hat{ending}")
    cast.offer(:motion, 19)
    desk = cast.kit.open_tab("/commissions/{cast.id}")
    expect outside_isolates(desk.texts(css(".what"))[0])
      == "Animator offered “Give her a hat” from motion on, with an extra of $19 a stage (+$69)"

    (name, rest) = each((Text("Ann{ending}"), "#1 · Ann · $36"), (Text("שרה"), "#1 ·  · $36"))
    _ = cast.ann.send(Server.account.rename(Edit.of("ann", name)))
    desk.visit("/")
    ticket = copy desk.texts(css(".ticket small"))[0]
    expect outside_isolates(ticket) == rest and ticket.contains(name.replace(ending, ""))
  })
}

// ## Every screen

const typed = "שרה\u{202e}"

// Each of these is laid out by itself, so one that has only what was typed affects nothing else.
const blocks = "h1, h3, p, dt, dd, td, .ticket > strong, .me > .wide-only"

// Whatever of `typed` is outside an isolate has to be in a block of its own.
fn check_is_kept_apart(tab: BrowserTab) {
  outside = outside_isolates(tab.texts(css("body"))[0])
  in_blocks = tab.texts(css(blocks)).count(text => text == typed)
  for part in ["שרה", "\u{202e}"] { expect outside.split_text(part).size - 1 == in_blocks }
}

test "on every screen, all that people can type is kept apart from the app's own text" {
  set_time_limit(3m)
  play(() => {
    choices = List.filled_by(2, id => Choice { id, label: typed, extra: 1 })
    options = List.filled_by(2, id => Option { id, name: typed, stage: :sketch, choices })
    prices = PriceList { ..suggested_shop.prices, options }
    typing = Typing {
      shop: Shop { ..suggested_shop, is_open: true, name: typed, about: typed, prices },
      name: typed,
      email: "שרה@example.com",
      title: typed,
      note: typed,
      messages: [typed],
      link: "https://שרה.example/",
      bad_link: "https://,{typed}",
      words: typed,
      new_words: "{typed}!",
      search: typed,
    }

    tour(typing, (tab, _) => check_is_kept_apart(tab))
  })
}
