// Money changes hands elsewhere. The animator writes it down here, so both sides know what's left.
import calls { Seen }
import server/backend { Tx, User }
import ../share/prices { Usd }
import ./access
import ./access { Version }
import ./state { State }

pub type Amount = Usd where 0 < it <= 100_000, "Enter an amount above 0, up to 100,000."

// `seen` keeps the same payment from being recorded on two devices.
export mutation record(
  user: User,
  edit db: State,
  edit tx: Tx,
  seen: Seen<Version>,
  amount: Amount,
  is_refund: Bool,
) {
  var folder = access.open_as_seen(db, user, seen, :record_payment)
  if is_refund and amount > folder.commission.paid {
    fail calls.invalid("That's more than has been paid.", field: "amount")
  }

  received = if is_refund { -Usd(amount) } else { Usd(amount) }
  folder.commission.paid += received
  folder.save(edit db, edit tx, :recorded_payment(received))
}
