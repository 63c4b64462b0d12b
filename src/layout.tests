// How the screens fit on a phone. These tests need a layout, so they run in Chromium.
import calls { Edit, Seen }
import test_tabs { BrowserTab, css, open_tab }
import server/scenarios { TestClient }
import ../share/loops { Loop }
import ../share/prices { BasePrices, Choice, Option, PriceList }
import ../share/quotes { Quote }
import ../share/storefront { Shop }
import ./account { joined }
import ./changes
import ./commission { Brief }
import ./conversation
import ./helpers { Cast, cancel_by, latest, ordering, taken_order }
import ./main { play }
import ./orders
import ./payments
import ./people
import ./shop { edit_shop, open_shop }
import ./wishes
import ./work

with scenarios, test_tabs

fn widest(count: Int) -> Text { "W".repeat(count) }

fn scrolls_sideways(tab: BrowserTab) -> Bool { tab.overflows_horizontally(css("html")) }

test "the longest name, title and message don't make a commission scroll sideways" {
  set_time_limit(3m)
  play(() => {
    (kit, ann) = (open_shop(), joined("ann"))
    _ = ann.send(Server.account.rename(Edit.of("ann", widest(100))))
    id = ann.send(ordering(widest(60)))
    kit.send(Server.orders.take_on(latest(kit, id)))
    ann.send(Server.conversation.write(id, widest(2_000)))
    for person in [ann, kit] {
      tab = person.open_tab("/commissions/{id}")
      tab.resize(390, 800)
      expect tab.is_visible(widest(2_000)) and not scrolls_sideways(tab)
      tab.visit("/")
      expect tab.is_visible(widest(60)) and not scrolls_sideways(tab)
    }
  })
}

test "a waiting decision is above the film on a phone, and under it on a wide screen" {
  set_time_limit(3m)
  play(() => {
    cast = taken_order()
    cast.finish()
    cast.ask([:two_characters])
    for person in [copy cast.ann, copy cast.kit] {
      tab = person.open_tab("/commissions/{cast.id}")
      tab.resize(390, 800)
      for card in [css(".waiting-change"), css(".next-step")] {
        expect is_above(tab, card, css(".film"))
      }

      expect tab.bounding_box(css(".waiting-change")).y < 250.0
      tab.resize(1280, 800)
      for part in [css(".waiting-change"), css(".bill")] {
        expect is_above(tab, css(".film"), part)
      }

      tab.close()
    }
  })
}

test "a change's badge fits in the board's narrowest lane" {
  set_time_limit(3m)
  play(() => {
    cast = taken_order()
    cast.ask_in_words("Give her a hat")
    cast.offer(:sketch, 1)
    desk = cast.kit.open_tab("/")
    desk.resize(900, 800)
    expect desk.is_visible("Waiting for the client")
    expect not desk.overflows_horizontally(css(".lane-sketch"))
  })
}

fn is_above(tab: BrowserTab, upper: Str, lower: Str) -> Bool {
  box = tab.bounding_box(upper)
  box.y + box.height <= tab.bounding_box(lower).y
}

fn widest_shop() -> Shop {
  choices = List.filled_by(8, id => Choice { id, label: widest(40), extra: 999.99 })
  options = List.filled_by(8, id => Option { id, name: widest(40), stage: :sketch, choices })
  base = BasePrices { sketch: 999.99, motion: 999.99, lines: 999.99, color: 999.99 }
  prices = PriceList { base, options }
  Shop { name: widest(40), about: widest(500), is_open: true, slots: 50, prices }
}

// Looks at screens, and keeps the names of those that are too wide.
type Survey { too_wide: List<Text> = [] }

// A dialog scrolls by itself, so it's measured apart from the page.
fn Survey.measure(edit self, tab: BrowserTab, name: Str) {
  for width in [320, 390, 700, 900, 1280] {
    tab.resize(width, 800)
    is_dialog_too_wide =
      tab.is_visible(css("dialog")) and tab.overflows_horizontally(css("dialog[open]"))
    if scrolls_sideways(tab) or is_dialog_too_wide { @too_wide.push("{name} at {width}") }
  }
}

fn Survey.look(edit self, person: TestClient, address: Str, name: Str, button: Str? = none) {
  tab = person.open_tab(address)
  if button is some(label) { tab.click(label) }
  @measure(tab, name)
  tab.close()
}

fn Survey.look_from_both_sides(edit self, cast: Cast, name: Str) {
  @look(cast.ann, "/commissions/{cast.id}", "{name}, for the client")
  @look(cast.kit, "/commissions/{cast.id}", "{name}, for the animator")
}

test "no screen scrolls sideways, with everything that people can type at its widest" {
  set_time_limit(5m)
  play(() => {
    (kit, ann, shop) = (open_shop(), joined("ann"), widest_shop())
    edit_shop(kit, saved => { saved = shop })
    _ = ann.send(Server.account.rename(Edit.of("ann", widest(100))))
    _ = kit.send(Server.account.rename(Edit.of("Animator", widest(100))))
    email: Text = "{"w".repeat(64)}@{"w".repeat(63)}.example"
    kit.send(Server.people.invite(widest(100), email, :client))

    // The page shows the host of one link, and all of the other, since it can't be opened.
    link: Text = "https://{"w".repeat(63)}.{"w".repeat(63)}.example/cat"
    (bad_link, note) = (Text("https://,{widest(499)}"), widest(2_000))
    brief = Brief { title: widest(60), idea: note, reference: link }
    was = Loop.choose(shop.prices, Map())
    id = ann.send(Server.orders.place(Seen.of(shop.prices), was, brief))
    (cast, address) = (Cast { kit, ann, id }, Text("/commissions/{id}"))

    var survey = Survey {}
    for filler in [" ", "\t", "\u{a0}", "\u{3000}"] {
      ann.send(Server.conversation.write(id, "W{filler.repeat(1_998)}W"))
    }

    survey.look_from_both_sides(cast, "a new order")
    kit.send(Server.orders.take_on(latest(kit, id)))
    kit.send(Server.payments.record(latest(kit, id), 99_999.99, false))
    kit.send(Server.work.finish(latest(kit, id), bad_link, note))
    survey.look_from_both_sides(cast, "a bad link")
    survey.look(
      ann,
      "{address}/change",
      "a quote",
      button: css(".picker:first-of-type .tile:last-child"),
    )
    cast.approve()
    wanted = Loop.choose(shop.prices, Map.of([0], option => (option, 1)))
    ann.send(Server.changes.ask(id, Seen.of(Quote { was, wanted, finished: 1 }), note))
    survey.look_from_both_sides(cast, "a change")
    kit.send(Server.work.finish(latest(kit, id), link, note))
    survey.look_from_both_sides(cast, "a new quote")

    for button in ["Record a payment", "Cancel commission"] {
      survey.look(kit, address, button, button: button)
    }

    survey.look(kit, "/people", "giving a role", button: "Make {email} guardian")
    for screen in ["/", "/order", "/account"] { survey.look(ann, screen, "the client's {screen}") }
    for screen in ["/", "/shop", "/ledger", "/people"] { survey.look(kit, screen, screen) }
    books = kit.open_tab("/ledger")
    books.paste(css("input[type=search]"), "X".repeat(200))
    scenarios.wait(2s)
    survey.measure(books, "a search")
    survey.measure(open_tab("/", browser: "visitor"), "the welcome")

    ann.send(Server.changes.withdraw(latest(ann, id)))
    ann.send(Server.wishes.ask(id, widest(200), note))
    survey.look_from_both_sides(cast, "a change in words")
    survey.look(kit, address, "a first offer", button: "Make an offer")
    survey.look(kit, "/", "the board, before an offer")
    cast.offer(:sketch, 999.99, note: note)
    survey.look_from_both_sides(cast, "an offer")
    survey.look(ann, address, "a rewording", button: "Reword")
    survey.look(kit, address, "another offer", button: "Replace offer")
    survey.look(kit, "/", "the board, after an offer")
    cast.reword("M".repeat(200), reason: note)
    survey.look_from_both_sides(cast, "a reworded change")
    cast.offer(:sketch, 999.99)
    cast.confirm_offer()
    survey.look(ann, "{address}/change", "a drop", button: css("input[type=checkbox]"))
    survey.look(ann, "{address}/change", "asking in words", button: "In your own words")

    cast.finish()
    cancel_by(kit, id)
    survey.look_from_both_sides(cast, "a cancel")
    done = Cast { ..cast, id: ann.send(Server.orders.place(Seen.of(shop.prices), was, brief)) }
    kit.send(Server.orders.take_on(latest(kit, done.id)))
    done.get_through(4)
    survey.look_from_both_sides(done, "a complete loop")
    survey.look(ann, "/commissions/{done.id}/change", "a change that would redo every stage")
    expect survey.too_wide == []
  })
}
