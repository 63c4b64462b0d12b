// These tests break each rule in `State.rules` on purpose. The mutations never do, so nothing else
// would notice if a rule were weakened or removed.

import ../share/loops { Wish, hat }
import ../share/quotes { Quote }
import ./commission {
  Request, asking, asking_in_words, new_order, offering, quote_on, sample, with_change,
}
import ./history { Happening }

// Ann and Bo are clients, Kit is the animator, and Mum is a guardian.
table role_of(user_id: Str) -> Role {
  "kit" => :animator
  "mum" => :guardian
  else  => :client
}

// The first rule that the edit breaks.
fn broken_rule(before: State, user_id: Str, make_edit: fn(edit State)) -> Text? {
  var after = copy before
  var tx = saved_state.fake_tx(user_id, Moment.epoch(), role_of(user_id).rank())
  make_edit(edit after)
  saved_state.run_rules(before, after, edit tx)
  tx.broken_rule.map(failure => Text(failure.text()))
}

const last_rule = "an entry says just what happened"

// This leaves out the last rule, which has its own test. It would refuse most bad steps too, and so
// hide the loss of the rule that's being tested.
fn is_allowed(before: State, user_id: Str, make_edit: fn(edit State)) -> Bool {
  name = broken_rule(before, user_id, current => make_edit(edit current)) else return true
  name == last_rule
}

// `make_edit` is given the id of whoever is trying it.
fn allowed_people(before: State, make_edit: fn(edit State, Str)) -> List<Text> {
  everyone: List<Text> = ["ann", "bo", "kit", "mum"]
  everyone.filter(user => is_allowed(before, user, current => make_edit(edit current, user)))
}

// Saves one of Ann's commissions, with a line in its history.
fn put(edit current: State, author: Str, id: Str, commission: Commission) {
  revision = current.history.count_under(id)
  current.commissions.put(id, Private("ann", Commission { ..commission, revision }))
  add_entry(edit current, id, Private("ann", message_from(author)))
}

fn message_from(author_id: Str) -> Event {
  Event { at: Moment.epoch(), author_id, what: :wrote, note: "Hello" }
}

fn add_entry(edit current: State, id: Str, entry: Private<Event>) {
  current.history.put((id, "{current.history.size()}"), entry)
}

fn holding(commission: Commission) -> State {
  var current = State {}
  current.shop.is_open = true
  put(edit current, "ann", "1", commission)
  current
}

// Who the rules would let take Ann's commission from `earlier` to `later`.
fn who_may(earlier: Commission, later: Commission) -> List<Text> {
  allowed_people(holding(earlier), (current, user) => put(edit current, user, "1", later))
}

test "only staff can set someone else's name" {
  expect allowed_people(State {}, (current, _) => current.names.put("ann", "Ann"))
    == ["ann", "kit", "mum"]
}

test "only the animator can change the shop" {
  expect allowed_people(State {}, (current, _) => { current.shop.slots = 9 }) == ["kit"]
}

test "an order needs an open shop, a free slot, the shop's prices and a fresh start" {
  var before = holding(sample(0, 0)), order = new_order()
  expect allowed_people(before, (current, user) => put(edit current, user, "2", order)) == ["ann"]
  match each(0..7) {
    0 => before.shop.is_open = false
    1 => before.shop.slots = 1
    2 => order.animation.base.color = 0
    3 => order.prices.base.color = 0
    4 => order.status = :taken
    5 => order.placed -= 24h
    else => order.paid = 36
  }

  expect allowed_people(before, (current, user) => put(edit current, user, "2", order)) == []
}

test "the animator and guardians can't order, even for themselves" {
  expect allowed_people(holding(sample(0, 0)), (current, user) => {
    current.commissions.put("2", Private(user, new_order()))
    add_entry(edit current, "2", Private(user, message_from(user)))
  }) == ["ann", "bo"]
}

test "nobody can reprice a commission, remove it or give it away" {
  var repriced = sample(0, 0)
  repriced.prices.base.color = 99
  expect who_may(sample(0, 0), repriced) == []
  expect allowed_people(holding(sample(0, 0)), (current, user) => {
    put(edit current, user, "1", sample(0, 0))
    if each(true, false) {
      current.commissions.remove("1")
    } else {
      current.commissions.put("1", Private("bo", Commission { ..sample(0, 0), revision: 1 }))
    }
  }) == []
}

test "the animator answers an order, either side cancels, and an end is final" {
  canceled = Commission { ..sample(0, 0), status: :canceled }
  expect who_may(new_order(), sample(0, 0)) == ["kit"]
  expect who_may(sample(0, 0), canceled) == ["ann", "kit"]
  expect who_may(canceled, sample(0, 0)) == []
  expect who_may(canceled, Commission { ..sample(1, 0), status: :canceled }) == []
  expect who_may(sample(4, 4), Commission { ..sample(4, 4), status: :canceled }) == []
}

test "a cancel bills just what the client could see, and its total then stays" {
  var earlier = sample(2, 1)
  has_had_a_week = each(false, true)
  earlier.deliveries[1].at -= if has_had_a_week { 168h } else { 168h - 1ms }
  billed = Commission { ..earlier, status: :canceled }
  left_off = Commission { ..billed, is_stage_left_off: true }
  if has_had_a_week {
    expect who_may(earlier, billed) == ["ann", "kit"] and who_may(earlier, left_off) == []
  } else {
    expect who_may(earlier, billed) == ["ann"] and who_may(earlier, left_off) == ["kit"]
  }

  expect who_may(billed, left_off) == [] and who_may(left_off, billed) == []
}

test "a commission only joins the queue at its end, and doesn't move once it's there" {
  // "1" is complete, "2" is in the queue, and any new id sorts after both.
  var before = holding(sample(4, 4))
  put(edit before, "ann", "2", sample(0, 0))
  asked = asking(sample(4, 4), [:cel_shaded])
  rejoined = Commission { ..asked, rejoined: "3" }
  expect not is_allowed(before, "ann", current => put(edit current, "ann", "1", asked))
  expect is_allowed(before, "ann", current => put(edit current, "ann", "1", rejoined))
  expect not is_allowed(before, "ann", current => put(edit current, "ann", "0", new_order()))

  put(edit before, "ann", "1", rejoined)
  moved = Commission { ..sample(0, 0), rejoined: "4" }
  expect allowed_people(before, (current, user) => put(edit current, user, "2", moved)) == []
}

test "the animator finishes a stage, and then the client approves it" {
  expect who_may(sample(1, 1), sample(2, 1)) == ["kit"]
  expect who_may(sample(2, 1), sample(2, 2)) == ["ann"]
  expect who_may(sample(2, 1), sample(1, 1)) == ["kit"]
  expect who_may(sample(1, 1), each(sample(2, 2), sample(1, 0), sample(0, 0))) == []
}

// Replaces the link or the time of one finished stage.
fn with_other_art(commission: Commission, stage: Int) -> Commission {
  var swapped = copy commission
  if each(true, false) {
    swapped.deliveries[stage].link = "https://art.example/other"
  } else {
    swapped.deliveries[stage].at += 1s
  }

  swapped
}

test "no step can replace a finished stage that it leaves finished" {
  asked = asking(sample(3, 2), [:full_scene])
  (earlier, later) = match each(0..5) {
    0 => (sample(2, 2), sample(2, 2))
    1 => (sample(2, 2), sample(3, 2))  // Clean lines are finished,
    2 => (sample(3, 2), sample(2, 2))  // or taken back,
    3 => (sample(3, 2), sample(3, 3))  // or approved,
    else => (asked, with_change(asked, quote_on(asked, [:full_scene])))  // or reopened by a change.
  }

  expect who_may(earlier, later) != []
  swapped = with_other_art(later, each(0, 1))
  expect who_may(earlier, swapped) == [] and not rules.keeps_approved_art(earlier, swapped)
}

test "a stage that's waiting for approval can't be replaced either" {
  asked = asking(sample(2, 1), [:full_scene])
  (earlier, later) =
    each((sample(2, 1), sample(2, 1)), (asked, with_change(asked, quote_on(asked, [:full_scene]))))
  expect who_may(earlier, later) != []
  expect who_may(earlier, with_other_art(later, 1)) == []
}

test "only the client confirms a quote, and only a current one at the order's prices" {
  earlier = sample(2, 1)
  expect who_may(earlier, asking(earlier, [:four_seconds])) == ["ann"]
  expect who_may(earlier, Commission {
    ..earlier,
    request: asking(sample(1, 1), [:four_seconds]).request,
  }) == []

  expect who_may(earlier, asking(earlier, [])) == []

  var cheap = quote_on(earlier, [:four_seconds])
  cheap.wanted.picks[1].choice.extra = 0
  expect who_may(earlier, Commission {
    ..earlier,
    request: Request { change: :listed(cheap), reason: "" },
  }) == []
}

test "only the client asks in words, and not in place of a listed change" {
  (earlier, asked) = (sample(2, 1), asking_in_words(sample(2, 1), "Give her a hat"))
  expect who_may(earlier, asked) == ["ann"]
  expect who_may(asking(earlier, [:four_seconds]), asked) == []
}

// `holding` saves a commission at revision 0, which is then the id of an offer on it.
const offered_hat = Wish { ..hat, id: 0 }

test "only the animator offers, under a new id, and only for the words that are waiting" {
  earlier = sample(2, 1)
  (asked, offered) = (asking_in_words(earlier, hat.words), offering(earlier, offered_hat))
  expect who_may(each(copy asked, offering(earlier, Wish { ..hat, id: -1 })), offered) == ["kit"]
  expect who_may(
    each(copy earlier, asking(earlier, [:four_seconds]), asking_in_words(earlier, "A cap")),
    offered,
  ) == []
  expect who_may(asked, offering(earlier, Wish { ..hat, id: -1 })) == []
  expect who_may(offered, asked) == []

  var excused = copy offered
  if edit excused.request is some(request) { request.reason = "I'll pay anything." }
  expect who_may(asked, excused) == []
}

test "only the client rewords a change, and no offer outlasts that" {
  earlier = sample(2, 1)
  (asked, offered) = (asking_in_words(earlier, hat.words), offering(earlier, offered_hat))
  (words, reason) = each(("Give her a cap", ""), ("Give her a hat", "It's winter"))
  reworded = Commission { ..earlier, request: Request { change: :in_words(words, none), reason } }
  expect who_may(each(copy asked, copy offered), reworded) == ["ann"]

  var still_offered = offering(earlier, Wish { ..offered_hat, words })
  if edit still_offered.request is some(request) { request.reason = reason }
  expect who_may(offered, still_offered) == []
    and not rules.rewords_harmlessly(offered, still_offered)
}

test "a rewording can't also move the loop, the stages, the total or the place in the queue" {
  earlier = asking_in_words(sample(2, 1), "Give her a hta")
  var later = asking_in_words(earlier, "Give her a hat")
  expect who_may(earlier, later) == ["ann"]
  match each(0..5) {
    0 => later.animation.wishes = [Wish { ..hat, extra: 0 }]
    1 => later.deliveries.truncate(1)
    2 => later.approved = 2
    3 => later.changes.push(quote_on(earlier, [:four_seconds]))
    else => later.rejoined = "3"
  }

  expect who_may(earlier, later) == [] and not rules.rewords_harmlessly(earlier, later)
}

test "a change only waits on a commission that's been taken and hasn't ended" {
  idle = Commission { ..sample(0, 0), status: each(:requested, :declined, :canceled) }
  expect who_may(idle, each(asking(idle, [:four_seconds]), asking_in_words(idle, "Give her a hat")))
    == []

  asked = asking(sample(0, 0), [:four_seconds])
  expect who_may(asked, Commission { ..asked, status: :canceled }) == []
}

test "a loop only changes when the animator accepts the client's current quote" {
  earlier = asking(sample(2, 1), [:four_seconds])
  changed = with_change(earlier, quote_on(earlier, [:four_seconds]))
  expect who_may(earlier, changed) == ["kit"]
  expect who_may(sample(2, 1), changed) == []
  expect who_may(earlier, with_change(earlier, quote_on(earlier, [:six_seconds]))) == []
  expect who_may(earlier, Commission { ..changed, changes: [] }) == []
  expect who_may(earlier, Commission { ..changed, deliveries: earlier.deliveries }) == []

  // Clean lines were finished after Ann confirmed.
  overtaken = Commission { ..sample(3, 2), request: earlier.request }
  expect who_may(overtaken, changed) == []
  expect who_may(overtaken, with_change(overtaken, quote_on(overtaken, [:four_seconds]))) == []
}

test "a wish is only made by its client, for their words, on the latest offer and the work so far" {
  plain = sample(2, 1)
  earlier = offering(plain, hat)
  quote = Quote.for_wish(earlier.animation, hat, 2)
  changed = with_change(earlier, quote)
  expect who_may(earlier, changed) == ["ann"]
  expect who_may(
    each(copy plain, asking_in_words(plain, hat.words), asking(plain, [:four_seconds])),
    changed,
  ) == []
  expect who_may(offering(sample(3, 2), hat), changed) == []
  expect who_may(earlier, Commission { ..changed, deliveries: earlier.deliveries, approved: 1 })
    == []
  expect who_may(earlier, Commission { ..changed, request: earlier.request }) == []

  var other = copy quote
  match each(0..5) {
    0 => other.wanted.wishes[0].id += 1
    1 => other.wanted.wishes[0].words = "Give her a castle"
    2 => other.wanted.wishes[0].stage = :color
    3 => other.wanted.wishes[0].extra = 0
    else => other.wanted.picks = quote_on(earlier, [:four_seconds]).wanted.picks
  }

  expect who_may(earlier, with_change(earlier, other)) == []
}

test "nobody asks for an eleventh wish" {
  var earlier = sample(0, 0)
  count = each(9, 10)
  earlier.animation.wishes = List.filled_by(count, id => Wish { ..hat, id })
  expect who_may(earlier, asking_in_words(earlier, "One more")).size == 10 - count
}

test "only the animator records a payment" {
  expect who_may(sample(0, 0), Commission { ..sample(0, 0), paid: 5 }) == ["kit"]
}

test "every step raises the revision" {
  (before, revision) = (holding(sample(0, 0)), each(-1, 0, 1))
  is_saved = is_allowed(before, "kit", current => {
    put(edit current, "kit", "1", sample(1, 0))
    current.commissions.put("1", Private("ann", Commission { ..sample(1, 0), revision }))
  })

  expect is_saved == (revision == 1)
}

test "every step is in the history for good" {
  before = holding(sample(0, 0))
  expect not is_allowed(before, "kit", current => current.history.remove(("1", "0")))
  expect not is_allowed(before, "ann", current => {
    current.history.put(("1", "0"), Private("ann", Event { ..message_from("ann"), note: "Bye" }))
  })

  expect not is_allowed(before, "kit", current => {
    current.commissions.put("1", Private("ann", Commission { ..sample(1, 0), revision: 1 }))
  })

  expect not is_allowed(before, "kit", current => {
    put(edit current, "kit", "1", sample(1, 0))
    add_entry(edit current, "1", Private("ann", message_from("kit")))
  })
}

// Who the rules would let add an entry to a history, which `entry_by` makes from their id.
fn who_may_add(id: Str, entry_by: fn(Str) -> Private<Event>) -> List<Text> {
  allowed_people(
    holding(sample(0, 0)),
    (current, user) => add_entry(edit current, id, entry_by(user)),
  )
}

test "only a commission's two sides can add to its history" {
  expect who_may_add("1", user => Private("ann", message_from(user))) == ["ann", "kit"]
  expect who_may_add("no such id", user => Private(user, message_from(user))) == []
}

test "an entry has its real author and time, and is owned by the commission's client" {
  expect who_may_add("1", _ => Private("ann", message_from("ann"))) == ["ann"]
  expect who_may_add("1", _ => Private("ann", message_from("kit"))) == ["kit"]
  owner = each("bo", "kit")
  expect who_may_add("1", user => Private(owner, message_from(user))) == []
  expect who_may_add("1", user => {
    Private("ann", Event { ..message_from(user), at: Moment.epoch() + 1s })
  }) == []
}

// history_rules.tests tries each kind of entry.
test "an entry says just what happened" {
  what: Happening = each(:finished(:sketch, none), :approved(:sketch), :wrote)
  broken = broken_rule(holding(sample(0, 0)), "kit", current => {
    current.commissions.put("1", Private("ann", Commission { ..sample(1, 0), revision: 1 }))
    add_entry(edit current, "1", Private("ann", Event { ..message_from("kit"), what }))
  })

  expect if what is :finished(_, _) { broken is none } else { broken == last_rule }
}
