// What the page is shown of commissions.
import server/backend { User }
import ../share/loops { Loop }
import ../share/prices { PriceList, Usd }
import ../share/quotes { Quote }
import ../share/stages { Stage, StageCount }
import ./access
import ./access { Folder, Version }
import ./account
import ./actions
import ./actions { Action }
import ./commission { Brief, Commission, Delivery, Request }
import ./roles { Side }
import ./state { State }

pub type Phase = requested | drawing(Stage) | reviewing(Stage) | complete | declined | canceled

pub type ChangeState = needs_answer | needs_new_quote | needs_offer | has_offer

// A commission in a list.
pub data Summary {
  key id: Text,
  title: Text,
  client: Text,
  side: Side,
  placed: Moment,
  phase: Phase,
  finished: StageCount,
  approved: StageCount,
  change: ChangeState?,
  total: Usd,
  paid: Usd,
}

// A commission on its own screen.
pub data Details {
  summary: Summary,
  version: Version,
  may: List<Action>,
  brief: Brief,
  prices: PriceList,
  animation: Loop,
  deliveries: List<Delivery>,
  request: Request?,
  offered: Quote?,  // What the waiting offer comes to now.
  changes: List<Quote>,
  left_off: Stage?,  // It's done, but isn't on the bill.
}

export query one(user: User, db: State, id: Text) -> Details {
  folder = access.open(db, user, id)
  commission = folder.commission
  Details {
    summary: summarize(db, folder),
    version: folder.version(),
    may: actions.allowed(commission, folder.side),
    brief: commission.brief,
    prices: commission.prices,
    animation: commission.animation,
    deliveries: commission.deliveries,
    request: commission.request,
    offered: commission.offered_quote(),
    changes: commission.changes,
    left_off: commission.left_off(),
  }
}

// Gives the newest first.
export query mine(user: User, db: State) -> List<Summary> {
  access.own(db, user).reversed().map(folder => summarize(db, folder))
}

pub fn summarize(db: State, folder: Folder) -> Summary {
  commission = folder.commission
  Summary {
    id: folder.id,
    title: commission.brief.title,
    client: account.name_of(db, folder.client_id),
    side: folder.side,
    placed: commission.placed,
    phase: phase_of(commission),
    finished: commission.finished(),
    approved: commission.approved,
    change: change_state(commission),
    total: commission.total(),
    paid: commission.paid,
  }
}

fn phase_of(commission: Commission) -> Phase {
  match (commission.status, commission.stage()) {
    (:requested, _) => :requested
    (:declined, _) => :declined
    (:canceled, _) => :canceled
    (:taken, none) => :complete
    (:taken, some(stage)) if commission.awaits_approval() => :reviewing(stage)
    (:taken, some(stage)) => :drawing(stage)
  }
}

fn change_state(commission: Commission) -> ChangeState? {
  match try commission.request?.change {
    :listed(_) => if commission.needs_new_quote() { :needs_new_quote } else { :needs_answer }
    :in_words(_, none) => :needs_offer
    :in_words(_, some(_)) => :has_offer
  }
}
