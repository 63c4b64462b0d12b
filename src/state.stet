// What the server saves, and the rules that it follows. Rows are held in memory, and each change is
// synced to a log on disk before the reply is sent.
import server/members
import server/private_rows
import server/private_rows { Private }
import server/saved_state
import server/saved_state { Tx }
import server/store
import ../share/storefront { Shop, suggested_shop }
import ./commission { Commission }
import ./commission_rules as rules
import ./history { Event }
import ./history_rules
import ./roles
import ./roles { Role, Side }

// A form shows the message that follows each `where`.
pub type UserName = Text
  where not it.is_blank() and it.char_count() <= 100, "Enter a name of up to 100 characters."

pub type State {
  // By user id. Show these to others, and not email addresses.
  pub names: store.Table<Text, UserName> = store.Table(),
  pub shop: Shop = suggested_shop,

  // By id, so the oldest is first. Each row here and in `history` is owned by the client.
  pub commissions: store.Table<Text, Private<Commission>, store.InMemory, CommissionIndexes> =
    store.Table(),
  pub history: store.Table<(Text, Text), Private<Event>> = store.Table(),  // by commission, then id
}

pub data CommissionIndexes {
  client: store.Index<Text>,
  holds_a_slot: store.Index<Bool>,
  place: store.Index<Text>,  // in the queue
}

pub CommissionIndexes is store.Indexes<Text, Private<Commission>> {
  fn add_keys(edit self, id: Text, row: Private<Commission>) {
    @client.add(row.owner)
    @holds_a_slot.add(row.read_for_index(@holds_a_slot).holds_a_slot())
    commission = row.read_for_index(@place)
    if commission.holds_a_slot() { @place.add(commission.rejoined else id) }
  }
}

pub State is store.Tables

pub const database = saved_state.Database<State>.new()

// Users sign in with an email address that they've shown is theirs. Their session is in a cookie.
pub const store_options: saved_state.Options = saved_state.Options {
  members: members.Options {
    token_transport: :cookie,
    names: :confirmed_emails,
    // So that an animator's lost account can be disabled from a new one.
    top_role: Role.animator.rank(),
  },
}

pub State is saved_state.Stored {
  keeps_members = true
  keeps_jobs = true
  staff_role = Role.guardian.rank()  // The lowest rank for an export that takes `Staff`.

  // This runs after every change, whichever mutation, job or sign-up made it. If a rule is broken,
  // nothing is saved. Each `proved require` says that no mutation can break its rule. Those in the
  // functions below are only passed on to the mutations while this one has some of its own.
  fn rules(before: State, after: State, edit tx: Tx) {
    // A new table won't compile until it's listed here, which is the time to give it rules.
    State { names, shop, commissions: _, history: _ } = after

    sets_names_fairly = tx.keeps_rule(
      "only staff can set someone else's name",
      names.all_changes(before.names, (member_id, _, _) => member_id == tx.user_id)
        or tx.role >= Role.guardian.rank(),
    )
    proved require sets_names_fairly

    edits_shop_fairly = tx.keeps_rule(
      "only the animator can change the shop",
      shop == before.shop or tx.role >= Role.animator.rank(),
    )
    proved require edits_shop_fairly

    check_queue(before, after, edit tx)
    check_every_step(before, after, edit tx)
    check_work(before, after, edit tx)
    check_changes(before, after, edit tx)
    check_money(before, after, edit tx)
    check_history(before, after, edit tx)
  }
}

pub fn State.slots_taken(self) -> Int { @commissions.count_by(it => it.holds_a_slot, true) }

// The ids of the commissions that hold a slot, in the order that they joined the queue.
pub fn State.queue(self) -> List<Text> { @commissions.all_by(it => it.place).keys() }

// ## Rules for joining the queue

fn check_queue(before: State, after: State, edit tx: Tx) {
  orders_fairly = tx.keeps_rule(
    "an order needs a client, a free slot and the shop's prices",
    after.commissions.all_changes(before.commissions, (_, old_row, new_row) => {
      if old_row is not none { return true }
      row = new_row else return true
      row.owner == tx.user_id
        and tx.role == Role.client.rank()
        and contents(row).placed == tx.now
        and before.would_take(contents(row))
    }),
  )
  proved require orders_fairly

  // This one is about the order of all the rows, so it's checked on every save but isn't proved.
  tx.guard_rule(
    "nobody gets ahead of anyone who is in the queue",
    after.commissions.all_changes(before.commissions, (_, _, _) => keeps_places(before, after)),
  )
}

fn State.would_take(self, order: Commission) -> Bool {
  @shop.is_open
    and @slots_taken() < @shop.slots
    and order.prices == @shop.prices
    and order.animation.is_picked_from(@shop.prices)
    and rules.starts_afresh(order)
}

// Whether those who have stayed in the queue are at its front, in the same order.
fn keeps_places(before: State, after: State) -> Bool {
  queue = after.queue()
  in_queue = Set.of(queue)
  stayed = before.queue().filter(id => in_queue.has(id))
  queue[..stayed.size] == stayed
}

// ## Rules for a step on a commission
// Each has the name of the function in commission_rules.stet that spells it out.

fn check_every_step(before: State, after: State, edit tx: Tx) {
  keeps_its_terms = tx.keeps_rule(
    "only its two sides touch a commission, and never its terms",
    all_steps(before, after, tx, rules.keeps_its_terms),
  )
  proved require keeps_its_terms

  moves_status_fairly = tx.keeps_rule(
    "the animator answers an order, and an end is final",
    all_steps(before, after, tx, rules.moves_status_fairly),
  )
  proved require moves_status_fairly

  raises_the_revision = tx.keeps_rule(
    "every step raises the revision",
    all_steps(before, after, tx, (earlier, later, _) => rules.raises_the_revision(earlier, later)),
  )
  proved require raises_the_revision
}

fn check_work(before: State, after: State, edit tx: Tx) {
  works_in_order = tx.keeps_rule(
    "the animator finishes a stage, then the client approves it",
    all_steps(before, after, tx, rules.works_in_order),
  )
  proved require works_in_order

  keeps_approved_art = tx.keeps_rule(
    "an approved stage keeps its link and its time",
    all_steps(before, after, tx, (earlier, later, _) => rules.keeps_approved_art(earlier, later)),
  )
  proved require keeps_approved_art
}

fn check_changes(before: State, after: State, edit tx: Tx) {
  asks_and_offers_fairly = tx.keeps_rule(
    "the client asks at a current quote, or asks or rewords in words, and the animator offers",
    all_steps(before, after, tx, rules.asks_and_offers_fairly),
  )
  proved require asks_and_offers_fairly

  rewords_harmlessly = tx.keeps_rule(
    "a rewording keeps the loop, stages, total and place, but no offer",
    all_steps(before, after, tx, (earlier, later, _) => rules.rewords_harmlessly(earlier, later)),
  )
  proved require rewords_harmlessly

  changes_by_agreement = tx.keeps_rule(
    "a loop only changes by a current quote that both agreed",
    all_steps(before, after, tx, rules.changes_by_agreement),
  )
  proved require changes_by_agreement
}

fn check_money(before: State, after: State, edit tx: Tx) {
  bills_a_cancel_fairly = tx.keeps_rule(
    "a cancel bills what the client could see, and that's final",
    all_steps(before, after, tx, (earlier, later, side) => {
      rules.bills_a_cancel_fairly(earlier, later, side, tx.now)
    }),
  )
  proved require bills_a_cancel_fairly

  records_payments_fairly = tx.keeps_rule(
    "only the animator records a payment",
    all_steps(before, after, tx, rules.records_payments_fairly),
  )
  proved require records_payments_fairly
}

// Tests each commission that was there before and has changed. It's false if one was removed, given
// to another client or changed by a stranger.
fn all_steps(
  before: State,
  after: State,
  tx: Tx,
  is_fair: fn(Commission, Commission, Side) -> Bool,
) -> Bool {
  after.commissions.all_changes(before.commissions, (_, old_row, new_row) => {
    earlier = old_row else return true
    later = new_row else return false
    side = roles.side_of(tx.user_id, tx.role, earlier.owner) else return false
    later.owner == earlier.owner and is_fair(contents(earlier), contents(later), side)
  })
}

// ## Rules for the history

fn check_history(before: State, after: State, edit tx: Tx) {
  keeps_every_step = tx.keeps_rule(
    "every step is in the history for good",
    after.history.all_old_rows(before.history, _ => false)
      and after.commissions.all_changes(before.commissions, (id, _, _) => {
        after.history.count_under(id) == before.history.count_under(id) + 1
      }),
  )
  proved require keeps_every_step

  signs_each_entry = tx.keeps_rule(
    "only its two sides add to a history, under their own names",
    after.history.all_changes(before.history, ((id, _), _, new_row) => {
      entry = new_row else return true
      row = after.commissions.get(id) else return false
      roles.side_of(tx.user_id, tx.role, row.owner) is some(:client | :animator)
        and entry.owner == row.owner
        and contents(entry).author_id == tx.user_id
        and contents(entry).at == tx.now
    }),
  )
  proved require signs_each_entry

  // This refuses most bad steps too, so it's last, and the log names a more exact rule if it can.
  tells_the_step = tx.keeps_rule(
    "an entry says just what happened",
    after.history.all_changes(before.history, ((id, _), _, new_row) => {
      entry = new_row else return true
      row = after.commissions.get(id) else return false
      side = roles.side_of(tx.user_id, tx.role, row.owner) else return false
      earlier = before.commissions.get(id).map(old_row => copy contents(old_row))
      history_rules.tells_the_step(contents(entry), earlier, contents(row), side)
    }),
  )
  proved require tells_the_step
}

// Only the rules may use this, as a claim in main.stet says.
fn contents<T>(row: Private<T>) -> read T {
  row.read(private_rows.read_as(row.owner)) else panic("its owner can read a row")
}
