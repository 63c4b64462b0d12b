import server/access_test { Customer }
import server/scenarios { TestClient, anonymous }
import server/two_worlds
import ./account { joined, signed_in }
import ./changes
import ./conversation
import ./helpers { Cast, latest, ordering, taken_order }
import ./main { play }
import ./orders
import ./people { invited }
import ./shop { edit_shop, open_shop }
import ./work

// This fails if a user can see or change what's another's, or use what's only for staff. It finds
// each export by itself. What the app is meant to share is listed here.
test "each route keeps users apart" with scenarios {
  set_time_limit(15m)
  access_test.run(play_with_shop_open, set_up_users, [
    :shared("/_calls/account/join"),
    :shared("/_calls/reset/*"),
    :shared("/_calls/shop/front"),
    :shared_reply("/_calls/queue/my_places"),  // A place in the queue counts other people's orders.
  ])
}

// The test above lets a `:shared` route send anything. This one plays a scene twice, changing only
// a secret, and fails if any route then sends an outsider something different.
test "only staff can tell what a member's email address is" with scenarios {
  set_time_limit(15m)
  two_worlds.run(play, worlds => {
    (cast, (bo, _)) = (taken_order(), invited("bo"))
    admin = cast.kit
    _ = worlds.secretly_either(
      owner: admin,
      outsiders: [bo, anonymous()],
      () => admin.post_call(Server.people.invite("Amy", "amy@example.com", :client)),
      () => admin.post_call(Server.people.invite("Amy", "ami@example.com", :client)),
    )

    try_calls_with_arguments(bo, cast)
  })
}

test "one client can't tell what another has said or asked to change" with scenarios {
  set_time_limit(15m)
  two_worlds.run(play, worlds => {
    (cast, (bo, _)) = (taken_order(), invited("bo"))
    cast.finish()
    _ = worlds.secretly(owner: cast.ann, outsiders: [bo, anonymous()], () => {
      cast.ann.send(Server.conversation.write(cast.id, "It's a birthday surprise."))
      cast.ann.post_call(Server.changes.ask(cast.id, cast.quote([13]), "Add her sisters."))
    })

    try_calls_with_arguments(bo, cast)
  })
}

// two_worlds can't make up the arguments of these calls.
fn try_calls_with_arguments(outsider: TestClient, cast: Cast) {
  _ = outsider.send(ordering("Fox"))
  expect edit_shop(outsider, shop => { shop.slots = 9 }) fails e and e.kind is :forbidden
  guess = Seen.of(Version { id: cast.id, revision: 2 })
  expect outsider.send(Server.work.finish(guess, none, "")) fails e and e.kind is :not_found
}

// A guardian is refused every route but these, including any that's added later.
const not_for_guardians = """
  /_calls/* except /_calls/account/* /_calls/reset/* /_calls/session /_calls/sign_out
  /_calls/commissions/* /_calls/queue/* /_calls/ledger/rows /_calls/conversation/entries
  /_calls/shop/front /_calls/people/list /_calls/people/invite
  /_calls/people/withdraw /_calls/people/set_disabled
  """

fn play_with_shop_open(scene: fn()) {
  play(() => {
    edit_shop(open_shop(), shop => { shop.slots = 50 })
    scene()
  })
}

// This is called for each of two users, on one server. If the test can't make an export work, it
// prints a line to add here, and a release waits for that.
fn set_up_users(name: Str) -> Customer {
  (user, signed_out, admin) = (joined(name), joined("old-{name}"), signed_in("admin"))
  expect signed_out.post("/_calls/sign_out", "").status() == 204
  ((guardian, _), (leaver, leaver_id)) =
    (invited("guardian-{name}", :guardian), invited("left-{name}", :guardian))
  cast = Cast { kit: admin, ann: user, id: user.send(ordering("Loop for {name}")) }
  go_through_changes(cast)
  _ = user.send(ordering("Second loop for {name}"))
  Customer {
    people: [user],
    staff: [copy admin, copy guardian],  // They may see every user's data.
    staff_only: [
      "/_calls/people/*", "/_calls/shop/save", "/_calls/shop/settings", "/_calls/orders/take_on",
      "/_calls/orders/decline", "/_calls/work/finish", "/_calls/work/unfinish",
      "/_calls/changes/accept", "/_calls/changes/decline", "/_calls/payments/*", "/_calls/ledger/*",
    ],
    refused: [(signed_out, "/_calls/account/me"), (guardian, not_for_guardians)],
    leavers: [(leaver, admin.new_call(Server.people.set_disabled(leaver_id, true)))],
  }
}

// The test can't make up a quote, so this shows it each call that needs one.
fn go_through_changes(cast: Cast) {
  Cast { kit, ann, id } = cast
  kit.send(Server.orders.take_on(latest(kit, id)))
  cast.ask([22])
  cast.finish()
  ann.send(Server.changes.confirm(id, cast.quote([22])))
  cast.accept()
  cast.ask([42])
}
