// How a commission begins, and how it can end early.
import calls { Seen }
import server/backend { Now, Tx, User }
import ../share/loops { Loop }
import ../share/prices { PriceList, Usd }
import ../share/stages { Stage }
import ../share/writing { Note }
import ./access
import ./access { Folder, Version }
import ./commission { Brief, Commission }
import ./state { State }

// `seen` is the whole price list that the client was shown, since it will price their changes too.
export mutation place(
  user: User,
  edit db: State,
  edit tx: Tx,
  seen: Seen<PriceList>,
  animation: Loop,
  brief: Brief,
) -> Text {
  access.check_may_order(user)
  if not db.shop.is_open { fail calls.invalid("The shop is closed for now.") }
  if db.slots_taken() >= db.shop.slots { fail calls.invalid("Every slot is taken for now.") }
  check_pace(access.own(db, user), tx.now)
  seen.check_unchanged(
    db.shop.prices,
    message: "The prices have changed since you saw them. Check them, and order again.",
  )
  if not animation.is_picked_from(db.shop.prices) {
    fail calls.invalid("That isn't on the price list.")
  }

  order = Commission { brief, placed: tx.now, prices: db.shop.prices, animation }
  access.add(edit db, edit tx, order)
}

const max_orders_a_day = 5

// Keeps one client from taking every slot, or flooding the animator by ordering and canceling.
fn check_pace(earlier: [Folder], now: Moment) {
  if earlier.any(folder => folder.commission.status is :requested) {
    fail calls.invalid("You already have an order that's waiting for an answer.")
  }

  if earlier.count(folder => now - folder.commission.placed < 24h) >= max_orders_a_day {
    fail calls.invalid("That's enough orders for one day. Try again tomorrow.")
  }
}

export mutation take_on(user: User, edit db: State, edit tx: Tx, seen: Seen<Version>) {
  var folder = access.open_as_seen(db, user, seen, :answer_order)
  folder.commission.status = :taken
  folder.save(edit db, edit tx, :took_order)
}

export mutation decline(user: User, edit db: State, edit tx: Tx, seen: Seen<Version>, note: Note) {
  var folder = access.open_as_seen(db, user, seen, :answer_order)
  folder.commission.status = :declined
  folder.save(edit db, edit tx, :declined_order, note)
}

// What a canceled commission comes to, and the stage that's done but isn't in that.
pub data LastBill { total: Usd, left_off: Stage? }

fn LastBill.of(canceled: Commission) -> LastBill {
  LastBill { total: canceled.total(), left_off: canceled.left_off() }
}

// This depends on who asks and when, so the page asks for it just before its question.
export query bill_if_canceled(user: User, db: State, now: Now, id: Text) -> LastBill {
  var folder = access.open_to(db, user, id, :cancel)
  folder.commission.cancel(folder.side, now)
  LastBill.of(folder.commission)
}

// `told` is the bill that the person agreed to. Time alone can change it, which `seen` would miss.
export mutation cancel(
  user: User,
  edit db: State,
  edit tx: Tx,
  seen: Seen<Version>,
  told: LastBill,
) {
  var folder = access.open_as_seen(db, user, seen, :cancel)
  folder.commission.cancel(folder.side, tx.now)
  if LastBill.of(folder.commission) != told {
    fail calls.invalid("The bill has changed since you were asked. Cancel again to see it.")
  }

  folder.save(edit db, edit tx, :canceled)
}
