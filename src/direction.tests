// What people type can't turn the app's own words and amounts around.
import calls { Edit, Seen }
import test_tabs { BrowserTab, css, open_tab }
import server/scenarios { TestClient }
import ../share/loops { Loop }
import ../share/prices { Choice, Option, PriceList }
import ../share/quotes { Quote }
import ../share/storefront { Shop, suggested_shop }
import ./account { joined }
import ./changes
import ./commission { Brief }
import ./conversation
import ./helpers { Cast, details, latest, taken_order }
import ./main { play }
import ./orders
import ./people
import ./shop { edit_shop, open_shop }
import ./wishes
import ./work

with scenarios, test_tabs

// By Unicode's rules, what's in an isolate has no effect on the order of what's around it, and an
// isolate that isn't closed takes in the rest. This returns what isn't in one.
fn outside_isolates(text: Str) -> Text {
  var outside = "", depth = 0
  for c in text.chars {
    match c {
      '\u{2066}'..='\u{2068}' => depth += 1
      '\u{2069}' => depth = max(0, depth - 1)
      else => if depth == 0 { outside.push_char(c) }
    }
  }

  outside
}

test "a client's words and name don't turn the history's or the board's amounts around" {
  play(() => {
    cast = taken_order()
    cast.get_through(2)
    ending = each("\u{202e}", "\u{202b}", "\u{2067}")
    cast.ask_in_words("Give her a hat{ending}")
    cast.offer(:motion, 19)
    desk = cast.kit.open_tab("/commissions/{cast.id}")
    expect outside_isolates(desk.texts(css(".what"))[0])
      == "Animator offered “Give her a hat” from motion on, with an extra of $19 a stage (+$69)"

    (name, rest) = each((Text("Ann{ending}"), "#1 · Ann · $36"), (Text("שרה"), "#1 ·  · $36"))
    _ = cast.ann.send(Server.account.rename(Edit.of("ann", name)))
    desk.visit("/")
    ticket = copy desk.texts(css(".ticket small"))[0]
    expect outside_isolates(ticket) == rest and ticket.contains(name.replace(ending, ""))
  })
}

// ## Every screen

const typed = "שרה\u{202e}"

// Each of these is laid out by itself, so one that has only what was typed affects nothing else.
const blocks = "h1, h3, p, dt, dd, td, .ticket > strong, .me > .wide-only"

// Whatever of `typed` is outside an isolate has to be in a block of its own.
fn check_is_kept_apart(tab: BrowserTab) {
  outside = outside_isolates(tab.texts(css("body"))[0])
  in_blocks = tab.texts(css(blocks)).count(text => text == typed)
  for part in ["שרה", "\u{202e}"] { expect outside.split_text(part).size - 1 == in_blocks }
}

fn look(person: TestClient, address: Str, button: Str? = none) {
  tab = person.open_tab(address)
  if button is some(label) { tab.click(label) }
  check_is_kept_apart(tab)
  tab.close()
}

fn look_from_both_sides(cast: Cast) {
  for person in [copy cast.ann, copy cast.kit] { look(person, "/commissions/{cast.id}") }
}

test "on every screen, all that people can type is kept apart from the app's own text" {
  set_time_limit(3m)
  play(() => {
    (kit, ann) = (open_shop(), joined("ann"))
    choices = List.filled_by(2, id => Choice { id, label: typed, extra: 1 })
    options = List.filled_by(2, id => Option { id, name: typed, stage: :sketch, choices })
    prices = PriceList { ..suggested_shop.prices, options }
    edit_shop(kit, shop => { shop = Shop { ..shop, name: typed, about: typed, prices } })
    _ = ann.send(Server.account.rename(Edit.of("ann", typed)))
    _ = kit.send(Server.account.rename(Edit.of("Animator", typed)))
    kit.send(Server.people.invite(typed, "שרה@example.com", :client))

    // The page shows the host of one link, and all of the other, since it can't be opened.
    (link, bad_link) = (Text("https://שרה.example/"), Text("https://,{typed}"))
    was = Loop.choose(prices, Map())
    brief = Brief { title: typed, idea: typed, reference: link }
    id = ann.send(Server.orders.place(Seen.of(prices), was, brief))
    (cast, address) = (Cast { kit, ann, id }, Text("/commissions/{id}"))
    ann.send(Server.conversation.write(id, typed))
    look_from_both_sides(cast)
    kit.send(Server.orders.take_on(latest(kit, id)))
    kit.send(Server.work.finish(latest(kit, id), bad_link, typed))
    look_from_both_sides(cast)
    cast.approve()

    ann.send(Server.wishes.ask(id, typed, ""))
    cast.reword(typed, reason: typed)
    look_from_both_sides(cast)
    look(kit, address, button: "Make an offer")
    cast.offer(:color, 1, note: typed)
    look_from_both_sides(cast)
    look(kit, address, button: "Replace offer")
    cast.reword(typed)
    cast.offer(:color, 1)
    cast.confirm_offer()

    look(ann, "{address}/change", button: css("input[type=checkbox]"))
    wanted = Loop.choose(prices, Map.of([0, 1], option => (option, 1)))
    quote = Quote { was: details(ann, id).animation, wanted, finished: 1 }
    ann.send(Server.changes.ask(id, Seen.of(quote), typed))
    look_from_both_sides(cast)
    cast.finish()
    look_from_both_sides(cast)

    for button in ["Record a payment", "Cancel commission"] { look(kit, address, button: button) }
    look(kit, "/people", button: "Make ann@example.com guardian")
    for screen in ["/", "/order", "/account"] { look(ann, screen) }
    for screen in ["/", "/shop", "/ledger"] { look(kit, screen) }
    check_is_kept_apart(open_tab("/", browser: "visitor"))

    ann.send(Server.changes.withdraw(latest(ann, id)))
    cast.approve()
    cast.get_through(2)
    look_from_both_sides(cast)
  })
}
