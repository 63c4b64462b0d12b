// A commission's history, with the messages that its two sides have sent.
import server/backend { Tx, User }
import ../share/writing { Message }
import ./access
import ./account
import ./allowances
import ./history { Happening }
import ./roles { Side }
import ./state { State }

// Anyone can take any name at any time, so only `side` says for sure who acted.
pub data Entry { key id: Text, at: Moment, author: Text, side: Side, what: Happening, note: Text }

// Gives the newest first.
export query entries(user: User, db: State, id: Text) -> List<Entry> {
  folder = access.open(db, user, id)
  access.events(db, user, id).reversed().map(((event_id, event)) => Entry {
    id: event_id,
    at: event.at,
    author: account.name_of(db, event.author_id),
    side: event.side(folder.client_id),
    what: event.what,
    note: event.note,
  })
}

export mutation write(user: User, edit db: State, edit tx: Tx, id: Text, text: Message) {
  folder = access.open_to(db, user, id, :write)
  allowances.check_one_is_left(db, user, folder, :messages, tx.now)

  // A run of messages from one person sends only one mail.
  is_following_on = access.events(db, user, id).last() is some((_, event))
    and event.what is :wrote
    and event.author_id == user.id
    and tx.now - event.at < 1h
  folder.record(edit db, edit tx, :wrote, text)
  if not is_following_on { folder.announce(edit tx, :wrote) }
}
