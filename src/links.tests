// Links to art and to references. share/writing.tests has which ones are allowed.
import calls { Seen }
import test_tabs { css }
import server/scenarios
import ../share/loops { loop_with }
import ../share/storefront { suggested_shop }
import ../share/writing { Link }
import ./account { joined }
import ./commission { Brief }
import ./helpers { Cast, latest, taken_order }
import ./main { play }
import ./orders
import ./shop { open_shop }
import ./work

with scenarios, test_tabs

test "any link that's saved reaches the other side, as a link or else as text" {
  set_time_limit(3m)
  play(() => {
    marks = `!"#$%&'()*+,-./:;<=>?@[\]^_{|}~é猫`.chars.list()
    mark = marks[each(0..marks.size)]
    link = Link(each("https://{mark}a{mark}rt.example/cat", "https://art.example/c{mark}at"))
    (kit, ann) = (open_shop(), joined("ann"))
    brief = Brief { title: "Cat", idea: "A cat that hops.", reference: link }
    id = ann.send(Server.orders.place(Seen.of(suggested_shop.prices), loop_with([]), brief))
    kit.send(Server.orders.take_on(latest(kit, id)))
    kit.send(Server.work.finish(latest(kit, id), link, ""))

    tab = ann.open_tab("/commissions/{id}")
    for place in [".commission > aside", ".next-step", ".timeline"] {
      anchor = css("{place} a.outside")
      expect tab.has_text(css(place), link)
        or (tab.count(anchor) == 1 and tab.attribute(anchor, "href") == link)
    }
  })
}

test "a link with a slip in it is still shown to the client" {
  play(() => {
    Cast { kit, ann, id } = taken_order()
    kit.send(Server.work.finish(latest(kit, id), "https://drive,example/sketch", ""))
    expect ann.open_tab("/commissions/{id}").has_text(css(".next-step"), "drive,example/sketch")
  })
}

test "a link that's refused for a space or for its length is told so" {
  play(() => {
    cast = taken_order()
    desk = cast.kit.open_tab("/commissions/{cast.id}")
    (ending, reason) = each((Text(" "), "no spaces"), ("a".repeat(500), "500 characters"))
    desk.type("Link to the art (optional)", "https://art.example/{ending}")
    desk.click("Mark sketch done")
    expect cast.phase() == :drawing(:sketch) and desk.has_text(css(".next-step"), reason)
  })
}

test "a link may start with capitals, and have 500 characters of any alphabet" {
  play(() => {
    cast = taken_order()
    longest: Text = "https://a.example/{"猫".repeat(490)}"
    (typed, opened) = each(
      (Text("HTTPS://a.example/Cat"), Text("https://a.example/Cat")),
      (copy longest, copy longest),
    )
    desk = cast.kit.open_tab("/commissions/{cast.id}")
    for refused in ["{longest}猫", "HTTP://a.example", "JavaScript:1", "HTTPS://"] {
      desk.paste("Link to the art (optional)", refused)
      desk.click("Mark sketch done")
      expect cast.phase() == :drawing(:sketch)
        and desk.has_text(css(".next-step"), "500 characters")
      desk.type("Link to the art (optional)", "")
    }

    desk.paste("Link to the art (optional)", typed)
    desk.click("Mark sketch done")
    expect cast.phase() == :reviewing(:sketch)
    tab = cast.ann.open_tab("/commissions/{cast.id}")
    for place in [".next-step", ".film", ".timeline"] {
      expect tab.attribute(css("{place} a"), "href") == opened
    }
  })
}
