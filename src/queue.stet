// The commissions that are under way, in the order that they joined the queue.
import server/backend { User }
import ./access
import ./commissions { Summary, summarize }
import ./state { State }

// A client gets only their own.
export query board(user: User, db: State) -> List<Summary> {
  access.queued(db, user).map(folder => summarize(db, folder))
}

// `number` counts from 1. It's all that a client learns of other people's commissions.
pub data Place { id: Text, number: Int }

export query my_places(user: User, db: State) -> List<Place> {
  queue = db.queue()
  access.own(db, user).filter_map(folder => {
    Place { id: folder.id, number: (try queue.find(folder.id)) + 1 }
  })
}
