// How many messages and changes each side has. They're counted from the history, so an ask counts
// whatever becomes of it, and a refusal never does.
import calls
import server/backend { User }
import ./access
import ./access { Folder }
import ./history { Event }
import ./state { State }

// `a_day` is only for a client, and is over all of their commissions together.
pub table Allowance | a_commission: Int | a_day: Int {
  messages          | 250               | 50
  changes           | 100               | 10
}

// Whether the event uses up one of those that the folder's side has. Several animators are one
// side.
fn Allowance.is_used_by(self, event: Event, folder: Folder) -> Bool {
  // Nothing that the other side does uses up mine, and nor does any other step of my own.
  claim if folder.side is :client and event.author_id != folder.client_id { not result }
  claim if folder.side is :animator and event.author_id == folder.client_id { not result }
  claim if self is :messages and event.what is not :wrote | :reworded(_, _) { not result }
  claim if self is :changes and event.what is not :asked_for_change(_) | :asked_in_words(_) {
    not result
  }

  is_same_kind = match self {
    :messages => event.what is :wrote | :reworded(_, _)
    :changes => event.what is :asked_for_change(_) | :asked_in_words(_)
  }

  is_same_kind and event.side(folder.client_id) == folder.side
}

fn is_from_last_day(event: Event, now: Moment) -> Bool { now - event.at < 24h }

// Refuses if the user has none left. The limit that lasts comes first, so that nobody is told to
// wait in vain.
pub fn check_one_is_left(db: State, user: User, folder: Folder, allowance: Allowance, now: Moment) {
  used = access.count_events(db, user, folder.id, event => allowance.is_used_by(event, folder))
  if used >= allowance.a_commission {
    fail calls.invalid(
      "You've reached the limit of {allowance.a_commission} {allowance.name} on this commission. Waiting won't help."
    )
  }

  if folder.side is not :client { return }
  used_today = access.own_ids(db, user).sum(id => {
    access.count_events(db, user, id, event => {
      allowance.is_used_by(event, folder) and is_from_last_day(event, now)
    })
  })

  if used_today >= allowance.a_day {
    fail calls.invalid(
      "You've reached the limit of {allowance.a_day} {allowance.name} in 24 hours. Waiting will help, since each one stops counting when it's 24 hours old."
    )
  }
}
