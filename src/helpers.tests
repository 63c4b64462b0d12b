// What the scenes about commissions share.
import calls { ExportCall, Seen }
import tasks
import test_tabs { BrowserTab, css }
import server/scenarios { Reply, TestClient, becomes_true, wait }
import ../share/loops { Suggested, loop_with, wishing }
import ../share/prices { Price, Usd }
import ../share/quotes { Quote }
import ../share/stages { Stage }
import ../share/storefront { suggested_shop }
import ../share/writing { Note, Words }
import ./access { Version }
import ./account { joined }
import ./changes
import ./commission { Brief }
import ./commissions { Details, Phase }
import ./orders
import ./shop { open_shop }
import ./wishes
import ./work

pub fn ordering(title: Str, choices: [Suggested] = []) -> ExportCall<Text> {
  brief = Brief { title, idea: "A cat that hops.", reference: none }
  Server.orders.place(Seen.of(suggested_shop.prices), loop_with(choices), brief)
}

pub fn details(person: TestClient, id: Str) -> Details { person.send(Server.commissions.one(id)) }

// The commission as a screen that's up to date has it.
pub fn latest(person: TestClient, id: Str) -> Seen<Version> { Seen.of(details(person, id).version) }

// Cancels from a screen that's up to date, at the bill that its question gives.
pub fn cancel_by(person: TestClient, id: Str) {
  bill = person.send(Server.orders.bill_if_canceled(id))
  person.send(Server.orders.cancel(latest(person, id), bill))
}

// ## Reading the page

pub const words_field = "What would you like changed?"
pub const reason_field = "Tell the animator more (optional)"

// Part of what the page says when it stops a press.
pub const why_stopped = "this has changed since you opened it"

// Waits for someone else's change to reach the tab.
pub fn shows(tab: BrowserTab, text: Str) -> Bool {
  becomes_true(15s, () => tab.has_text(css("body"), text))
}

pub fn bill_lines(tab: BrowserTab) -> List<Text> { tab.texts(css(".bill .receipt > div")) }

// `place` is a selector, for when a dialog has a quote of its own.
pub fn quote_lines(tab: BrowserTab, place: Str = "body") -> List<Text> {
  tab.texts(css("{place} .quote .receipt > div"))
}

// ## Races

// How many milliseconds each caller in a race waits before it starts. A scene's simulation gets
// through only about ten orders of its tasks, but a test that takes this runs in a new order for
// each of hundreds of inputs.
pub type Lag = Int where 0 <= it <= 5

// Sends the calls at about the same time, and returns their replies.
pub fn race<T: Owned>(entrants: [(TestClient, ExportCall<T>)], lags: [Lag]) -> List<Reply> {
  simulate(only: [], () => tasks.map_index(entrants.size, i => {
    wait(1ms * (lags.get(i) else 0))
    entrants[i].0.post_call(entrants[i].1)
  }))
}

// ## A commission that's under way

// Kit is the animator, and has taken Ann's order.
pub data Cast { kit: TestClient, ann: TestClient, id: Text }

pub fn taken_order(choices: [Suggested] = []) -> Cast {
  taken_from(open_shop(), joined("ann"), "Hopping cat", choices)
}

// The client plays Ann's part, whoever they are.
pub fn taken_from(
  kit: TestClient,
  client: TestClient,
  title: Str,
  choices: [Suggested] = [],
) -> Cast {
  id = client.send(ordering(title, choices))
  kit.send(Server.orders.take_on(latest(kit, id)))
  Cast { kit, ann: client, id }
}

pub fn Cast.finish(self) { @kit.send(Server.work.finish(latest(@kit, @id), none, "")) }
pub fn Cast.approve(self) { @ann.send(Server.work.approve(latest(@ann, @id))) }

pub fn Cast.get_through(self, stage_count: Int) {
  for _ in 0..stage_count {
    @finish()
    @approve()
  }
}

// The quote that Ann's screen would show now.
pub fn Cast.quote(self, choices: [Suggested]) -> Seen<Quote> {
  shown = details(@ann, @id)
  Seen.of(Quote {
    was: shown.animation,
    wanted: wishing(loop_with(choices), shown.animation.wishes),
    finished: shown.summary.finished,
  })
}

pub fn Cast.ask(self, choices: [Suggested]) {
  @ann.send(Server.changes.ask(@id, @quote(choices), ""))
}

pub fn Cast.ask_in_words(self, words: Words) { @ann.send(Server.wishes.ask(@id, words, "")) }

pub fn Cast.rewording(self, words: Words, reason: Note = "") -> ExportCall<()> {
  Server.wishes.reword(latest(@ann, @id), words, reason)
}

pub fn Cast.reword(self, words: Words, reason: Note = "") {
  @ann.send(@rewording(words, reason: reason))
}

pub fn Cast.offer(self, stage: Stage, extra: Price, note: Note = "") {
  @kit.send(Server.wishes.offer(latest(@kit, @id), stage, extra, note))
}

// The quote that Ann's screen would show for the offer now.
pub fn Cast.offered(self) -> Quote { details(@ann, @id).offered else panic("there's no offer") }

pub fn Cast.confirming(self, quote: Quote) -> ExportCall<()> {
  Server.wishes.confirm(@id, Seen.of(some(quote)))
}

pub fn Cast.confirm_offer(self) { @ann.send(@confirming(@offered())) }

pub fn Cast.add_wish(self, words: Words, stage: Stage, extra: Price) {
  @ask_in_words(words)
  @offer(stage, extra)
  @confirm_offer()
}

// The quote that the client confirmed for the listed change that's waiting.
pub fn confirmed_quote(shown: Details) -> Quote? {
  if shown.request?.change is some(:listed(quote)) { quote } else { none }
}

pub fn Cast.accept(self) { @kit.send(Server.changes.accept(latest(@kit, @id))) }

pub fn Cast.total(self) -> Usd { details(@ann, @id).summary.total }
pub fn Cast.phase(self) -> Phase { details(@ann, @id).summary.phase }
