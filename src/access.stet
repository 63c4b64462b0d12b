// Who may see and do what. Queries and mutations get their rows from these functions, and don't
// test the user themselves.
import calls { Seen }
import server/backend { Tx, User }
import server/private_rows
import server/private_rows { Private }
import server/store
import ../share/writing { Note }
import ./actions
import ./actions { Action }
import ./commission { Commission }
import ./history { Event, Happening }
import ./notices
import ./roles
import ./roles { Role, Side }
import ./state { State }

pub fn check_is_animator(user: User) {
  if user.role < Role.animator.rank() { fail calls.forbidden("Only the animator can do that.") }
}

pub fn check_may_order(user: User) {
  if user.role != Role.client.rank() { fail calls.forbidden("Only a client can place an order.") }
}

// Returns none if the row is another client's.
pub fn unlock<T>(user: User, row: Private<T>) -> read T? {
  from row

  claim (result is not none) == (row.owner == user.id or user.role >= Role.guardian.rank())

  if roles.side_of(user.id, user.role, row.owner) is none { return none }
  row.read(private_rows.read_as(row.owner))
}

// A commission that the user may see, and the part that they play in it.
pub type Folder {
  pub readonly id: Text,
  pub readonly client_id: Text,
  pub readonly side: Side,
  pub commission: Commission,
}

// Which commission someone is deciding on, and how far it had got when they saw it.
pub data Version { id: Text, revision: Int }

pub fn Folder.version(self) -> Version { Version { id: @id, revision: @commission.revision } }

fn find(db: State, user: User, id: Str) -> Folder? {
  row = try db.commissions.get(id)
  side = try roles.side_of(user.id, user.role, row.owner)
  Folder { id, client_id: row.owner, side, commission: try unlock(user, row) }
}

// A stranger can't tell whether the commission exists.
pub fn open(db: State, user: User, id: Str) -> Folder {
  find(db, user, id) else fail calls.not_found("There's no such commission.")
}

pub fn open_to(db: State, user: User, id: Str, action: Action) -> Folder {
  folder = open(db, user, id)
  if actions.side_refusal(folder.side, action) is some(why) { fail calls.forbidden(why) }
  if actions.timing_refusal(folder.commission, action) is some(why) { fail calls.invalid(why) }
  folder
}

// This also refuses if the commission has moved on since the user saw it.
pub fn open_as_seen(db: State, user: User, seen: Seen<Version>, action: Action) -> Folder {
  claim if succeeds {
    result.id == seen.value.id and result.commission.revision == seen.value.revision
  }

  folder = open_to(db, user, seen.value.id, action)
  seen.check_unchanged(folder.version())
  folder
}

// The commissions that the user has ordered, oldest first.
pub fn own(db: State, user: User) -> List<Folder> {
  own_ids(db, user).filter_map(id => find(db, user, id))
}

pub fn own_ids(db: State, user: User) -> List<Text> {
  db.commissions.all_with_key(it => it.client, user.id).keys()
}

// The commissions in the queue that the user may see, in its order.
pub fn queued(db: State, user: User) -> List<Folder> {
  db.queue().filter_map(id => find(db, user, id))
}

pub fn everyones(db: State, user: User) -> List<Folder> {
  if user.role < Role.guardian.rank() {
    fail calls.forbidden("Only the animator and guardians can see that.")
  }

  db.commissions.all().keys().filter_map(id => find(db, user, id))
}

// What has happened to a commission, oldest first, with each event's id.
pub fn events(db: State, user: User, id: Str) -> List<(Text, Event)> {
  events_in(db.history, user, open(db, user, id).id)
}

// This takes only the one table, so that privacy.stet can tell that it reads no other.
fn events_in(
  history: store.Table<(Text, Text), Private<Event>>,
  user: User,
  id: Str,
) -> List<(Text, Event)> {
  var found = List<(Text, Event)>()
  for row in history.all().under(id) {
    if unlock(user, row.value()) is some(event) { found.push((row.key().1, event)) }
  }

  found
}

// Counts among the events of a commission that the user may see, without copying them.
pub fn count_events(db: State, user: User, id: Str, is_counted: fn(Event) -> Bool) -> Int {
  var count = 0
  for row in db.history.all().under(id) {
    if row.read(entry => unlock(user, entry) is some(event) and is_counted(event)) { count += 1 }
  }

  count
}

// ## Saving

// Saves a new order, and returns its id.
pub fn add(edit db: State, edit tx: Tx, commission: Commission) -> Text {
  folder = Folder { id: tx.new_id(), client_id: tx.user_id, side: :client, commission }
  db.commissions.insert(folder.id, Private(folder.client_id, folder.commission))
  folder.record(edit db, edit tx, :ordered)
  folder.announce(edit tx, :ordered)
  folder.id
}

// Saves the edits to the commission, along with what they were for.
pub fn Folder.save(self, edit db: State, edit tx: Tx, what: Happening, note: Note = "") {
  saved = Commission { ..@commission, revision: @commission.revision + 1 }
  db.commissions.put(@id, Private(@client_id, saved))
  @record(edit db, edit tx, what, note)
  @announce(edit tx, what)
}

// Adds to the history alone, so it doesn't stop a decision that someone is making.
pub fn Folder.record(self, edit db: State, edit tx: Tx, what: Happening, note: Note = "") {
  event = Event { at: tx.now, author_id: tx.user_id, what, note }
  db.history.insert((@id, tx.new_id()), Private(@client_id, event))
}

pub fn Folder.announce(self, edit tx: Tx, what: Happening) {
  notices.tell_other_side(edit tx, @id, @client_id, what)
}
