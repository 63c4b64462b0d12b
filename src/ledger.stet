// Every commission that there has been, and the money that each has brought in.
import fields
import server/backend { User }
import ../share/prices { Usd }
import ./access
import ./account
import ./commission { Commission }
import ./state { State }

pub type Standing = new | under_way | complete | declined | canceled

pub data Row {
  key id: Text,
  title: Text,
  client: Text,
  placed: Moment,
  standing: Standing,
  redo_charges: Usd,
  total: Usd,
  earned: Usd,
  paid: Usd,
  left: Usd,  // This is below zero if the client has overpaid.
}

pub Row is fields.Fields

export query rows(user: User, db: State) -> List<Row> {
  access.everyones(db, user).map(folder => {
    commission = folder.commission
    Row {
      id: folder.id,
      title: commission.brief.title,
      client: account.name_of(db, folder.client_id),
      placed: commission.placed,
      standing: standing_of(commission),
      redo_charges: commission.redo_charges(),
      total: commission.total(),
      earned: commission.earned(),
      paid: commission.paid,
      left: commission.total() - commission.paid,
    }
  })
}

fn standing_of(commission: Commission) -> Standing {
  match commission.status {
    :requested => :new
    :taken if commission.is_complete() => :complete
    :taken => :under_way
    :declined => :declined
    :canceled => :canceled
  }
}
