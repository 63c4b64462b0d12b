// What people type can't turn the app's own words and amounts around.
import calls { Edit }
import test_tabs { css }
import server/scenarios
import ./helpers { taken_order }
import ./main { play }
import ./account

with scenarios, test_tabs

// By Unicode's rules, what's in an isolate has no effect on the order of what's around it, and an
// isolate that isn't closed takes in the rest. This returns what isn't in one.
fn outside_isolates(text: Str) -> Text {
  var outside = "", depth = 0
  for c in text.chars {
    match c {
      '\u{2066}'..='\u{2068}' => depth += 1
      '\u{2069}' => depth = max(0, depth - 1)
      else => if depth == 0 { outside.push_char(c) }
    }
  }

  outside
}

test "a client's words and name don't turn the history's or the board's amounts around" {
  play(() => {
    cast = taken_order()
    cast.get_through(2)
    ending = each("\u{202e}", "\u{202b}", "\u{2067}")
    cast.ask_in_words("Give her a hat{ending}")
    cast.offer(:motion, 19)
    desk = cast.kit.open_tab("/commissions/{cast.id}")
    expect outside_isolates(desk.texts(css(".what"))[0])
      == "Animator offered “Give her a hat” from motion on, with an extra of $19 a stage (+$69)"

    (name, rest) = each((Text("Ann{ending}"), "#1 · Ann · $36"), (Text("שרה"), "#1 ·  · $36"))
    _ = cast.ann.send(Server.account.rename(Edit.of("ann", name)))
    desk.visit("/")
    ticket = copy desk.texts(css(".ticket small"))[0]
    expect outside_isolates(ticket) == rest and ticket.contains(name.replace(ending, ""))
  })
}
