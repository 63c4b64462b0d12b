// A walk through every screen and dialog, for the tests that have to look at all of them. Add a new
// screen here, and layout.tests and direction.tests will both check it.
import calls { Edit, Seen }
import test_tabs { BrowserTab, css, open_tab }
import server/scenarios { TestClient, wait }
import ../share/loops { Loop }
import ../share/quotes { Quote }
import ../share/storefront { Shop }
import ./account { joined }
import ./changes
import ./commission { Brief }
import ./conversation
import ./helpers { Cast, cancel_by, details, latest }
import ./orders
import ./payments
import ./people
import ./shop { edit_shop, open_shop }
import ./wishes
import ./work

// What people type along the way.
pub data Typing {
  shop: Shop,  // It has to be open, and each option needs a choice whose id is 1.
  name: Text,
  email: Text,
  title: Text,
  note: Text,
  messages: List<Text>,
  link: Text,      // The page shows this one's host,
  bad_link: Text,  // and all of this one, since it can't be opened.
  words: Text,
  new_words: Text,
  search: Text,
}

// Calls `check` with each screen, and a name for it.
pub fn tour(typing: Typing, check: fn(BrowserTab, Str)) {
  (kit, ann) = (open_shop(), joined("ann"))
  edit_shop(kit, shop => { shop = typing.shop })
  _ = ann.send(Server.account.rename(Edit.of("ann", typing.name)))
  _ = kit.send(Server.account.rename(Edit.of("Animator", typing.name)))
  kit.send(Server.people.invite(typing.name, typing.email, :client))

  cast = typing.new_order(kit, ann)
  tour_the_work(cast, typing, check)
  tour_other_screens(cast, typing, check)
  tour_a_wish(cast, typing, check)
  tour_the_endings(cast, typing, check)
}

fn Typing.new_order(self, kit: TestClient, ann: TestClient) -> Cast {
  (prices, brief) = (@shop.prices, Brief { title: @title, idea: @note, reference: @link })
  id = ann.send(Server.orders.place(Seen.of(prices), Loop.choose(prices, Map()), brief))
  Cast { kit, ann, id }
}

// Asks to swap these options, and to drop any wishes.
fn Cast.ask_to_swap(self, typing: Typing, option_ids: [Int]) {
  shown = details(@ann, @id)
  wanted = Loop.choose(shown.prices, Map.of(option_ids, id => (id, 1)))
  quote = Quote { was: shown.animation, wanted, finished: shown.summary.finished }
  @ann.send(Server.changes.ask(@id, Seen.of(quote), typing.note))
}

fn look(
  person: TestClient,
  address: Str,
  name: Str,
  check: fn(BrowserTab, Str),
  button: Str? = none,
) {
  tab = person.open_tab(address)
  if button is some(label) { tab.click(label) }
  check(tab, name)
  tab.close()
}

fn look_from_both_sides(cast: Cast, name: Str, check: fn(BrowserTab, Str)) {
  look(cast.ann, "/commissions/{cast.id}", "{name}, for the client", check)
  look(cast.kit, "/commissions/{cast.id}", "{name}, for the animator", check)
}

// This leaves motion done, and a change that needs a new quote.
fn tour_the_work(cast: Cast, typing: Typing, check: fn(BrowserTab, Str)) {
  Cast { kit, ann, id } = cast
  address: Text = "/commissions/{id}"
  for message in typing.messages { ann.send(Server.conversation.write(id, message)) }
  look_from_both_sides(cast, "a new order", check)

  kit.send(Server.orders.take_on(latest(kit, id)))
  kit.send(Server.payments.record(latest(kit, id), 99_999.99, false))
  kit.send(Server.work.finish(latest(kit, id), typing.bad_link, typing.note))
  look_from_both_sides(cast, "a bad link", check)
  last_choice = css(".picker:first-of-type .tile:last-child")
  look(ann, "{address}/change", "a quote", check, button: last_choice)

  cast.approve()
  cast.ask_to_swap(typing, [0])
  look_from_both_sides(cast, "a change", check)
  kit.send(Server.work.finish(latest(kit, id), typing.link, typing.note))
  look_from_both_sides(cast, "a new quote", check)
  for button in ["Record a payment", "Cancel commission"] {
    look(kit, address, button, check, button: button)
  }
}

fn tour_other_screens(cast: Cast, typing: Typing, check: fn(BrowserTab, Str)) {
  Cast { kit, ann, .. } = cast
  for screen in ["/", "/order", "/account"] { look(ann, screen, "the client's {screen}", check) }
  for screen in ["/", "/shop", "/ledger", "/people"] { look(kit, screen, screen, check) }
  look(kit, "/people", "giving a role", check, button: "Make {typing.email} guardian")
  check(open_tab("/", browser: "visitor"), "the welcome")

  books = kit.open_tab("/ledger")
  books.paste(css("input[type=search]"), typing.search)
  wait(2s)
  check(books, "a search")
}

// This leaves a wish in the loop, and no stage done.
fn tour_a_wish(cast: Cast, typing: Typing, check: fn(BrowserTab, Str)) {
  Cast { kit, ann, id } = cast
  address: Text = "/commissions/{id}"
  ann.send(Server.changes.withdraw(latest(ann, id)))
  ann.send(Server.wishes.ask(id, typing.words, typing.note))
  look_from_both_sides(cast, "a change in words", check)
  look(kit, address, "a first offer", check, button: "Make an offer")
  look(kit, "/", "the board, before an offer", check)

  cast.offer(:sketch, 999.99, note: typing.note)
  look_from_both_sides(cast, "an offer", check)
  look(ann, address, "a rewording", check, button: "Reword")
  look(kit, address, "another offer", check, button: "Replace offer")
  look(kit, "/", "the board, after an offer", check)

  cast.reword(typing.new_words, reason: typing.note)
  look_from_both_sides(cast, "a reworded change", check)
  cast.offer(:sketch, 999.99)
  cast.confirm_offer()
  look(ann, "{address}/change", "a drop", check, button: css("input[type=checkbox]"))
  look(ann, "{address}/change", "asking in words", check, button: "In your own words")
}

fn tour_the_endings(cast: Cast, typing: Typing, check: fn(BrowserTab, Str)) {
  Cast { kit, ann, id } = cast
  cast.ask_to_swap(typing, [0, 1])
  look_from_both_sides(cast, "a drop with swaps", check)
  cast.finish()
  look_from_both_sides(cast, "a drop's new quote", check)
  cancel_by(kit, id)
  look_from_both_sides(cast, "a cancel", check)

  done = typing.new_order(kit, ann)
  kit.send(Server.orders.take_on(latest(kit, done.id)))
  done.add_wish(typing.words, :color, 1)
  done.get_through(4)
  look_from_both_sides(done, "a complete loop", check)
  look(ann, "/commissions/{done.id}/change", "a change that would redo every stage", check)
}
