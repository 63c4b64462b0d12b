// How the screens fit on a phone. These tests need a layout, so they run in Chromium.
import calls { Edit }
import test_tabs { BrowserTab, css }
import server/scenarios
import ../share/prices { BasePrices, Choice, Option, PriceList }
import ../share/storefront { Shop }
import ./account { joined }
import ./conversation
import ./helpers { latest, ordering, taken_order }
import ./main { play }
import ./orders
import ./shop { open_shop }
import ./tour { Typing, tour }

with scenarios, test_tabs

fn widest(count: Int) -> Text { "W".repeat(count) }

fn scrolls_sideways(tab: BrowserTab) -> Bool { tab.overflows_horizontally(css("html")) }

test "the longest name, title and message don't make a commission scroll sideways" {
  set_time_limit(3m)
  play(() => {
    (kit, ann) = (open_shop(), joined("ann"))
    _ = ann.send(Server.account.rename(Edit.of("ann", widest(100))))
    id = ann.send(ordering(widest(60)))
    kit.send(Server.orders.take_on(latest(kit, id)))
    ann.send(Server.conversation.write(id, widest(2_000)))
    for person in [ann, kit] {
      tab = person.open_tab("/commissions/{id}")
      tab.resize(390, 800)
      expect tab.is_visible(widest(2_000)) and not scrolls_sideways(tab)
      tab.visit("/")
      expect tab.is_visible(widest(60)) and not scrolls_sideways(tab)
    }
  })
}

test "a waiting decision is above the film on a phone, and under it on a wide screen" {
  set_time_limit(3m)
  play(() => {
    cast = taken_order()
    cast.finish()
    cast.ask([:two_characters])
    for person in [copy cast.ann, copy cast.kit] {
      tab = person.open_tab("/commissions/{cast.id}")
      tab.resize(390, 800)
      for card in [css(".waiting-change"), css(".next-step")] {
        expect is_above(tab, card, css(".film"))
      }

      expect tab.bounding_box(css(".waiting-change")).y < 250.0
      tab.resize(1280, 800)
      for part in [css(".waiting-change"), css(".bill")] {
        expect is_above(tab, css(".film"), part)
      }

      tab.close()
    }
  })
}

test "a change's badge fits in the board's narrowest lane" {
  set_time_limit(3m)
  play(() => {
    cast = taken_order()
    cast.ask_in_words("Give her a hat")
    cast.offer(:sketch, 1)
    desk = cast.kit.open_tab("/")
    desk.resize(900, 800)
    expect desk.is_visible("Waiting for the client")
    expect not desk.overflows_horizontally(css(".lane-sketch"))
  })
}

fn is_above(tab: BrowserTab, upper: Str, lower: Str) -> Bool {
  box = tab.bounding_box(upper)
  box.y + box.height <= tab.bounding_box(lower).y
}

fn widest_shop() -> Shop {
  choices = List.filled_by(8, id => Choice { id, label: widest(40), extra: 999.99 })
  options = List.filled_by(8, id => Option { id, name: widest(40), stage: :sketch, choices })
  base = BasePrices { sketch: 999.99, motion: 999.99, lines: 999.99, color: 999.99 }
  prices = PriceList { base, options }
  Shop { name: widest(40), about: widest(500), is_open: true, slots: 50, prices }
}

// A dialog scrolls by itself, so it's measured apart from the page.
fn is_too_wide(tab: BrowserTab) -> Bool {
  scrolls_sideways(tab)
    or (tab.is_visible(css("dialog")) and tab.overflows_horizontally(css("dialog[open]")))
}

test "no screen scrolls sideways, with everything that people can type at its widest" {
  set_time_limit(5m)
  play(() => {
    typing = Typing {
      shop: widest_shop(),
      name: widest(100),
      email: "{"w".repeat(64)}@{"w".repeat(63)}.example",
      title: widest(60),
      note: widest(2_000),
      messages: [" ", "\t", "\u{a0}", "\u{3000}"].map(filler => Text("W{filler.repeat(1_998)}W")),
      link: "https://{"w".repeat(63)}.{"w".repeat(63)}.example/cat",
      bad_link: "https://,{widest(499)}",
      words: widest(200),
      new_words: "M".repeat(200),
      search: "X".repeat(200),
    }

    var too_wide = List<Text>()
    tour(typing, (tab, name) => {
      for width in [320, 390, 700, 900, 1280] {
        tab.resize(width, 800)
        if is_too_wide(tab) { too_wide.push("{name} at {width}") }
      }
    })

    expect too_wide == []
  })
}
