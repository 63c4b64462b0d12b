// How the screens fit on a phone. These tests need a layout, so they run in Chromium.
import calls { Edit }
import test_tabs { BrowserTab, css }
import server/scenarios
import ./account { joined }
import ./conversation
import ./helpers { latest, ordering }
import ./main { play }
import ./orders
import ./shop { open_shop }

with scenarios, test_tabs

fn widest(count: Int) -> Text { "W".repeat(count) }

fn scrolls_sideways(tab: BrowserTab) -> Bool { tab.overflows_horizontally(css("html")) }

test "the longest name, title and message don't make a commission scroll sideways" {
  set_time_limit(3m)
  play(() => {
    (kit, ann) = (open_shop(), joined("ann"))
    _ = ann.send(Server.account.rename(Edit.of("ann", widest(100))))
    id = ann.send(ordering(widest(60)))
    kit.send(Server.orders.take_on(latest(kit, id)))
    ann.send(Server.conversation.write(id, widest(2_000)))
    for person in [ann, kit] {
      tab = person.open_tab("/commissions/{id}")
      tab.resize(390, 800)
      expect tab.is_visible(widest(2_000)) and not scrolls_sideways(tab)
      tab.visit("/")
      expect tab.is_visible(widest(60)) and not scrolls_sideways(tab)
    }
  })
}
