import server/access_test { Customer }
import server/scenarios { Reply, TestClient, anonymous, checkpoint, wait }
import server/two_worlds
import ../share/loops { Suggested, loop_with }
import ../share/storefront { suggested_shop }
import ../share/writing { Link }
import ./account { joined, signed_in }
import ./changes
import ./commission { Brief }
import ./commissions
import ./conversation
import ./helpers { Cast, cancel_by, details, latest, ordering, taken_order }
import ./main { play }
import ./orders
import ./payments { Amount }
import ./people { invited }
import ./shop { edit_shop, open_shop }
import ./wishes
import ./work

// This fails if a user can see or change what's another's, or use what's only for staff. It finds
// each export by itself. What the app is meant to share is listed here.
test "each route keeps users apart" with scenarios {
  set_time_limit(15m)
  access_test.run(play_with_shop_open, set_up_users, [
    :shared("/_calls/account/join"),
    :shared("/_calls/reset/*"),
    :shared("/_calls/shop/front"),
    :shared_reply("/_calls/queue/my_places"),  // A place in the queue counts other people's orders.
  ])
}

// The test above lets a `:shared` route send anything. This one plays a scene twice, changing only
// a secret, and fails if any route then sends an outsider something different.
test "only staff can tell what a member's email address is" with scenarios {
  set_time_limit(15m)
  two_worlds.run(play, worlds => {
    (cast, (bo, _)) = (taken_order(), invited("bo"))
    admin = cast.kit
    _ = worlds.secretly_either(
      owner: admin,
      outsiders: [bo, anonymous()],
      () => admin.post_call(Server.people.invite("Amy", "amy@example.com", :client)),
      () => admin.post_call(Server.people.invite("Amy", "ami@example.com", :client)),
    )

    try_calls_with_arguments(bo, cast)
  })
}

test "one client can't tell what another has said or asked to change" with scenarios {
  set_time_limit(15m)
  two_worlds.run(play, worlds => {
    (cast, (bo, _)) = (taken_order(), invited("bo"))
    cast.finish()
    _ = worlds.secretly(owner: cast.ann, outsiders: [bo, anonymous()], () => {
      cast.ann.send(Server.conversation.write(cast.id, "It's a birthday surprise."))
      cast.ann.post_call(
        Server.changes.ask(cast.id, cast.quote([:three_characters]), "Add her sisters.")
      )
    })

    try_calls_with_arguments(bo, cast)
  })
}

test "one client can't tell another's own words, or what was offered for them" with scenarios {
  set_time_limit(15m)
  two_worlds.run(play, worlds => {
    (cast, (bo, _)) = (taken_order(), invited("bo"))
    _ = worlds.secretly(owner: cast.ann, outsiders: [bo, anonymous()], () => {
      cast.ask_in_words("Give her a hat")
      cast.offer(:sketch, 1.50)

      // Each word in a reply is tried as an input, and with the names of Ann's actions too, that
      // comes to more than a test may record. So the quote is read from Kit's screen.
      quote = details(cast.kit, cast.id).offered else panic("there's an offer")
      cast.ann.send(cast.confirming(quote))
      cast.ann.post_call(Server.wishes.ask(cast.id, "Give her a scarf", "It's cold out."))
    })

    try_calls_with_arguments(bo, cast)
  })
}

test "one client can't tell another's waiting words, or that they were reworded" with scenarios {
  set_time_limit(15m)
  two_worlds.run(play, worlds => {
    (cast, (bo, _)) = (taken_order(), invited("bo"))
    _ = worlds.secretly(owner: cast.ann, outsiders: [bo, anonymous()], () => {
      cast.ann.send(Server.wishes.ask(cast.id, "Give her a scarf", "It's cold out."))
      cast.ann.post_call(cast.rewording("Give her a shawl"))
    })

    try_calls_with_arguments(bo, cast)
  })
}

// Everything that the client and the animator put into a commission.
data Story {
  brief: Brief,
  choices: List<Suggested>,
  art: Link,
  note: Note,
  paid: Amount,
  stages: Int,
}

const cat_story = Story {
  brief: Brief { title: "Cat", idea: "A cat that hops.", reference: "https://refs.example/cat" },
  choices: [:two_characters],
  art: "https://art.example/cat",
  note: "The tail was hard.",
  paid: 5,
  stages: 1,
}

const dragon_story = Story {
  brief: Brief { title: "Dragons", idea: "Three dragons take a nap.", reference: none },
  choices: [:three_characters, :four_seconds, :full_scene, :cel_shaded],
  art: "https://other.example/dragons",
  note: "I added some smoke.",
  paid: 70.25,
  stages: 3,
}

// Returns the reply to the order, which has its id.
fn Story.act_out(self, kit: TestClient, ann: TestClient) -> Reply {
  seen = Seen.of(suggested_shop.prices)
  placed = ann.post_call(Server.orders.place(seen, loop_with(@choices), @brief))
  id = copy ann.send(Server.commissions.mine())[0].id
  kit.send(Server.orders.take_on(latest(kit, id)))
  kit.send(Server.payments.record(latest(kit, id), @paid, false))
  for _ in 0..@stages {
    kit.send(Server.work.finish(latest(kit, id), @art, @note))
    ann.send(Server.work.approve(latest(ann, id)))
  }

  placed
}

test "one client can't tell another's brief, choices, art, progress or payments" with scenarios {
  set_time_limit(15m)
  two_worlds.run(play, worlds => {
    (kit, ann, (bo, _)) = (open_shop(), joined("ann"), invited("bo"))
    placed = worlds.secretly_either(
      owner: ann,
      outsiders: [bo, anonymous()],
      () => cat_story.act_out(kit, ann),
      () => dragon_story.act_out(kit, ann),
    )

    try_calls_with_arguments(bo, Cast { kit, ann, id: placed.text_at("") })
  })
}

// While a commission holds a slot, everyone can count it.
test "one client can't tell that another had a commission, once it has ended" with scenarios {
  set_time_limit(15m)
  two_worlds.run(play, worlds => {
    (kit, ann, (bo, _)) = (open_shop(), joined("ann"), invited("bo"))
    placed = worlds.secretly(owner: ann, outsiders: [bo, anonymous()], () => {
      reply = cat_story.act_out(kit, ann)
      cancel_by(ann, reply.text_at(""))
      reply
    })

    try_calls_with_arguments(bo, Cast { kit, ann, id: placed.text_at("") })
  })
}

// two_worlds doesn't compare mail or the log.
test "what's written about a commission is never mailed or logged" with scenarios {
  play(() => {
    (kit, ann, since) = (open_shop(), joined("ann"), checkpoint())
    id = cat_story.act_out(kit, ann).text_at("")
    cast = Cast { kit, ann, id }
    ann.send(Server.conversation.write(id, "It's a birthday surprise."))
    ann.send(Server.wishes.ask(id, "Give her a sombrero", "It's sunny out."))
    cast.reword("Give her a fedora", reason: "It's drizzling now.")
    cast.offer(:sketch, 1, note: "Brims are fiddly.")
    cast.confirm_offer()
    ann.send(Server.changes.ask(id, cast.quote([:three_characters]), "Add her sisters."))
    wait(1m)

    expect since.places_reached("Ready for your approval") == [:mail("ann@example.com")]
    for secret in [
      "that hops", "refs.example", "art.example", "The tail", "birthday", "sisters", "sombrero",
      "sunny", "fedora", "drizzling", "fiddly",
    ] {
      expect since.places_reached(secret) == []
    }
  })
}

// two_worlds can't make up the arguments of these calls.
fn try_calls_with_arguments(outsider: TestClient, cast: Cast) {
  _ = outsider.send(ordering("Fox"))
  expect edit_shop(outsider, shop => { shop.slots = 9 }) fails e and e.kind is :forbidden
  guess = Seen.of(Version { id: cast.id, revision: 2 })
  expect outsider.send(Server.work.finish(guess, none, "")) fails e and e.kind is :not_found
}

// A guardian is refused every route but these, including any that's added later.
const not_for_guardians = """
  /_calls/* except /_calls/account/* /_calls/reset/* /_calls/session /_calls/sign_out
  /_calls/commissions/* /_calls/queue/* /_calls/ledger/rows /_calls/conversation/entries
  /_calls/shop/front /_calls/people/list /_calls/people/invite
  /_calls/people/withdraw /_calls/people/set_disabled
  """

fn play_with_shop_open(scene: fn()) {
  play(() => {
    edit_shop(open_shop(), shop => { shop.slots = 50 })
    scene()
  })
}

// This is called for each of two users, on one server. If the test can't make an export work, it
// prints a line to add here, and a release waits for that.
fn set_up_users(name: Str) -> Customer {
  (user, signed_out, admin) = (joined(name), joined("old-{name}"), signed_in("admin"))
  expect signed_out.post("/_calls/sign_out", "").status() == 204
  ((guardian, _), (leaver, leaver_id)) =
    (invited("guardian-{name}", :guardian), invited("left-{name}", :guardian))
  cast = Cast { kit: admin, ann: user, id: user.send(ordering("Loop for {name}")) }
  go_through_changes(cast)
  go_through_cancels(admin, user, "Canceled loop for {name}")
  _ = user.send(ordering("Second loop for {name}"))
  Customer {
    people: [user],
    staff: [copy admin, copy guardian],  // They may see every user's data.
    staff_only: [
      "/_calls/people/*", "/_calls/shop/save", "/_calls/shop/settings", "/_calls/orders/take_on",
      "/_calls/orders/decline", "/_calls/work/finish", "/_calls/work/unfinish",
      "/_calls/changes/accept", "/_calls/changes/decline", "/_calls/payments/*", "/_calls/ledger/*",
      "/_calls/wishes/offer",
    ],
    refused: [(signed_out, "/_calls/account/me"), (guardian, not_for_guardians)],
    leavers: [(leaver, admin.new_call(Server.people.set_disabled(leaver_id, true)))],
  }
}

// The test can't make up a quote, so this shows it each call that needs one.
fn go_through_changes(cast: Cast) {
  Cast { kit, ann, id } = cast
  kit.send(Server.orders.take_on(latest(kit, id)))
  cast.ask([:four_seconds])
  cast.finish()
  ann.send(Server.changes.confirm(id, cast.quote([:four_seconds])))
  cast.accept()
  cast.ask_in_words("Add sparkels")
  cast.reword("Add sparkles")
  cast.offer(:color, 4)
  cast.confirm_offer()
  cast.ask([:cel_shaded])
}

// Nor can it make up a bill.
fn go_through_cancels(kit: TestClient, ann: TestClient, title: Str) {
  for person in [copy ann, copy kit] {
    cast = Cast { kit, ann, id: ann.send(ordering(title)) }
    kit.send(Server.orders.take_on(latest(kit, cast.id)))
    cast.finish()
    cancel_by(person, cast.id)
  }
}
