// What each kind of entry in a history means. `State.rules` holds every new entry to this, so the
// history can't say what didn't happen, or leave out part of a step. The mutations don't call it.
import ../share/prices { Usd }
import ./commission { Commission, Delivery, Request, Status }
import ./commission_rules { is_for_latest_offer, is_reworded }
import ./history { Event }
import ./roles { Side }

// All that a step can move. The loop and the art go with these, by commission_rules.stet.
data Progress {
  status: Status,
  finished: Int,
  approved: Int,
  request: Request?,
  changes: Int,
  paid: Usd,
}

fn Progress.of(commission: Commission) -> Progress {
  Progress {
    status: commission.status,
    finished: commission.deliveries.size,
    approved: commission.approved,
    request: commission.request,
    changes: commission.changes.size,
    paid: commission.paid,
  }
}

// Whether `side` did what the entry says, and nothing else. `earlier` is none for a new order.
pub fn tells_the_step(entry: Event, earlier: Commission?, later: Commission, side: Side) -> Bool {
  was = Progress.of(earlier else return entry.what is :ordered)
  became = Progress.of(later)
  match entry.what {
    :ordered => false
    :took_order => was.status is :requested and became == Progress { ..was, status: :taken }
    :declined_order => was.status is :requested and became == Progress { ..was, status: :declined }
    :canceled => was.status is not :canceled
      and became == Progress { ..was, status: :canceled, request: none }
    :finished(stage, link) => Int(stage) == was.finished
      and became == Progress { ..was, finished: was.finished + 1 }
      and later.deliveries.last() == Delivery { link, at: entry.at }
    :unfinished(stage) => Int(stage) == became.finished
      and was == Progress { ..became, finished: became.finished + 1 }
    :approved(stage) => Int(stage) == was.approved
      and became == Progress { ..was, approved: was.approved + 1 }
    :asked_for_change(quote) => was.request is none
      and became
        == Progress { ..was, request: Request { change: :listed(quote), reason: entry.note } }
    :confirmed_new_quote(quote) => was.request
        is some(Request { change: :listed(confirmed), reason })
      and quote != confirmed
      and quote.wanted == confirmed.wanted
      and became == Progress { ..was, request: Request { change: :listed(quote), reason } }
    :asked_in_words(words) => was.request is none
      and became == Progress {
        ..was,
        request: Request { change: :in_words(words, none), reason: entry.note },
      }
    :reworded(words, ended_offer) => earlier is some(waiting)
      and is_reworded(waiting, later)
      and ended_offer == (was.request?.change is some(:in_words(_, some(_))))
      and became == Progress {
        ..was,
        request: Request { change: :in_words(words, none), reason: entry.note },
      }
    :offered(quote) => became.request?.change is some(:in_words(_, some(offer)))
      and offer.note == entry.note
      and is_for_latest_offer(later, quote)
      and earlier?.revision == offer.id
      and became == Progress { ..was, request: became.request }
    :withdrew_change => side is :client and drops_the_request(was, became)
    :declined_change => side is :animator and drops_the_request(was, became)
    :accepted_change(quote) =>
      was.request?.change == some(:listed(quote)) and makes_a_change(was, became)
    :confirmed_offer(quote) => earlier is some(waiting)
      and is_for_latest_offer(waiting, quote)
      and makes_a_change(was, became)
    :recorded_payment(amount) => became.paid - was.paid == amount
      and amount != 0
      and became == Progress { ..was, paid: became.paid }
    :wrote => earlier == later
  }
}

fn drops_the_request(was: Progress, became: Progress) -> Bool {
  was.request is not none and became == Progress { ..was, request: none }
}

fn makes_a_change(was: Progress, became: Progress) -> Bool {
  became.changes == was.changes + 1 and became.status == was.status and became.paid == was.paid
}
