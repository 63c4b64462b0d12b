// A change that isn't on the list. The client describes it in their own words.
import server/backend { Tx, User }
import ../share/writing { Note, Words }
import ./access
import ./allowances
import ./changes { start_waiting }
import ./commission { Request }
import ./state { State }

export mutation ask(user: User, edit db: State, edit tx: Tx, id: Text, words: Words, reason: Note) {
  var folder = access.open_to(db, user, id, :ask_in_words)
  allowances.check_one_is_left(db, user, folder, :changes, tx.now)
  start_waiting(edit folder.commission, edit tx, Request { change: :in_words(words), reason })
  folder.save(edit db, edit tx, :asked_in_words(words), reason)
}
