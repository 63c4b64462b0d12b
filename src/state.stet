// What the server saves, and the rules that it follows. Rows are held in memory, and each change is
// synced to a log on disk before the reply is sent.
import server/members
import server/private_rows
import server/private_rows { Private }
import server/saved_state
import server/store
import ../share/storefront { Shop, suggested_shop }
import ./commission { Commission }
import ./commission_rules as rules
import ./history { Event }
import ./history_rules { tells_the_step }
import ./roles
import ./roles { Role, Side }

// A form shows the message that follows each `where`.
pub type UserName = Text
  where not it.is_blank() and it.char_count() <= 100, "Enter a name of up to 100 characters."

pub type State {
  // By user id. Show these to others, and not email addresses.
  pub names: store.Table<Text, UserName> = store.Table(),
  pub shop: Shop = suggested_shop,

  // By id, so the oldest is first. Each row here and in `history` is owned by the client.
  pub commissions: store.Table<Text, Private<Commission>, store.InMemory, CommissionIndexes> =
    store.Table(),
  pub history: store.Table<(Text, Text), Private<Event>> = store.Table(),  // by commission, then id
}

pub data CommissionIndexes {
  client: store.Index<Text>,
  holds_a_slot: store.Index<Bool>,
  place: store.Index<Text>,  // in the queue
}

pub CommissionIndexes is store.Indexes<Text, Private<Commission>> {
  fn add_keys(edit self, id: Text, row: Private<Commission>) {
    @client.add(row.owner)
    @holds_a_slot.add(row.read_for_index(@holds_a_slot).holds_a_slot())
    commission = row.read_for_index(@place)
    if commission.holds_a_slot() { @place.add(commission.rejoined else id) }
  }
}

pub State is store.Tables

pub const database = saved_state.Database<State>.new()

// Users sign in with an email address that they've shown is theirs. Their session is in a cookie.
pub const store_options: saved_state.Options = saved_state.Options {
  members: members.Options {
    token_transport: :cookie,
    names: :confirmed_emails,
    // So that an animator's lost account can be disabled from a new one.
    top_role: Role.animator.rank(),
  },
}

pub State is saved_state.Stored {
  keeps_members = true
  keeps_jobs = true
  staff_role = Role.guardian.rank()  // The lowest rank for an export that takes `Staff`.

  // This runs after every change, whichever mutation, job or sign-up made it. If a rule is broken,
  // nothing is saved. Each `proved require` says that no mutation can break its rule.
  fn rules(before: State, after: State, edit tx: saved_state.Tx) {
    State { names, shop, commissions, history } = after

    only_own_name = names.all_changes(before.names, (member_id, _, _) => member_id == tx.user_id)
    kept_names = tx.keeps_rule(
      "only staff can set someone else's name",
      only_own_name or tx.role >= Role.guardian.rank(),
    )

    proved require kept_names

    kept_shop = tx.keeps_rule(
      "only the animator can change the shop",
      shop == before.shop or tx.role >= Role.animator.rank(),
    )
    proved require kept_shop

    is_fair_order = commissions.all_changes(before.commissions, (_, old_row, new_row) => {
      if old_row is not none { return true }
      row = new_row else return true
      row.owner == tx.user_id
        and tx.role == Role.client.rank()
        and contents(row).placed == tx.now
        and before.would_take(contents(row))
    })

    kept_orders =
      tx.keeps_rule("an order needs a client, a free slot and the shop's prices", is_fair_order)
    proved require kept_orders

    keeps_terms = all_steps(before, after, tx, (earlier, later, side) => {
      side is not :guardian and rules.keeps_its_terms(earlier, later)
    })

    kept_terms =
      tx.keeps_rule("only its two sides touch a commission, and never its terms", keeps_terms)
    proved require kept_terms

    is_fair_status = all_steps(before, after, tx, rules.moves_status_fairly)
    kept_status =
      tx.keeps_rule("the animator answers an order, and an end is final", is_fair_status)
    proved require kept_status

    is_fair_bill = all_steps(before, after, tx, (earlier, later, side) => {
      rules.cancels_for_a_fair_bill(earlier, later, side, tx.now)
        and rules.keeps_its_last_bill(earlier, later)
    })

    kept_bills =
      tx.keeps_rule("a cancel bills what the client could see, and that's final", is_fair_bill)
    proved require kept_bills

    // This one is about the order of all the rows, so it's checked on every save but isn't proved.
    is_fair_queue =
      commissions.all_changes(before.commissions, (_, _, _) => keeps_places(before, after))
    tx.guard_rule("nobody gets ahead of anyone who is in the queue", is_fair_queue)

    is_in_order = all_steps(before, after, tx, rules.works_in_order)
    kept_stages =
      tx.keeps_rule("the animator finishes a stage, then the client approves it", is_in_order)
    proved require kept_stages

    is_same_art =
      all_steps(before, after, tx, (earlier, later, _) => rules.keeps_approved_art(earlier, later))
    kept_art = tx.keeps_rule("an approved stage keeps its link and its time", is_same_art)
    proved require kept_art

    is_confirmed = all_steps(before, after, tx, rules.confirms_current_quote)
    kept_quotes = tx.keeps_rule(
      "the client asks at a current quote, or asks or rewords in words, and the animator offers",
      is_confirmed,
    )
    proved require kept_quotes

    is_harmless =
      all_steps(before, after, tx, (earlier, later, _) => rules.rewords_harmlessly(earlier, later))
    kept_rewordings = tx.keeps_rule(
      "a rewording keeps the loop, stages, total and place, but no offer",
      is_harmless,
    )
    proved require kept_rewordings

    is_agreed = all_steps(before, after, tx, rules.changes_by_agreement)
    kept_agreement =
      tx.keeps_rule("a loop only changes by a current quote that both agreed", is_agreed)
    proved require kept_agreement

    is_fair_payment = all_steps(
      before,
      after,
      tx,
      (earlier, later, side) => later.paid == earlier.paid or side is :animator,
    )
    kept_payments = tx.keeps_rule("only the animator records a payment", is_fair_payment)
    proved require kept_payments

    // `access.open_as_seen` goes by the revision, so an old screen would miss a step that kept it.
    is_counted =
      all_steps(before, after, tx, (earlier, later, _) => later.revision > earlier.revision)
    kept_revisions = tx.keeps_rule("every step raises the revision", is_counted)
    proved require kept_revisions

    is_recorded = commissions.all_changes(before.commissions, (id, _, _) => {
      history.count_under(id) == before.history.count_under(id) + 1
    })

    is_unedited = history.all_old_rows(before.history, _ => false)
    kept_history =
      tx.keeps_rule("every step is in the history for good", is_recorded and is_unedited)
    proved require kept_history

    is_signed = history.all_changes(before.history, ((id, _), _, new_row) => {
      entry = new_row else return true
      row = commissions.get(id) else return false
      roles.side_of(tx.user_id, tx.role, row.owner) is some(:client | :animator)
        and entry.owner == row.owner
        and contents(entry).author_id == tx.user_id
        and contents(entry).at == tx.now
    })

    kept_authors =
      tx.keeps_rule("only its two sides add to a history, under their own names", is_signed)
    proved require kept_authors

    is_true = history.all_changes(before.history, ((id, _), _, new_row) => {
      entry = new_row else return true
      row = commissions.get(id) else return false
      side = roles.side_of(tx.user_id, tx.role, row.owner) else return false
      earlier = before.commissions.get(id).map(old_row => copy contents(old_row))
      tells_the_step(contents(entry), earlier, contents(row), side)
    })

    kept_truth = tx.keeps_rule("an entry says just what happened", is_true)
    proved require kept_truth
  }
}

pub fn State.slots_taken(self) -> Int { @commissions.count_by(it => it.holds_a_slot, true) }

// The ids of the commissions that hold a slot, in the order that they joined the queue.
pub fn State.queue(self) -> List<Text> { @commissions.all_by(it => it.place).keys() }

fn State.would_take(self, order: Commission) -> Bool {
  @shop.is_open
    and @slots_taken() < @shop.slots
    and order.prices == @shop.prices
    and order.animation.is_offered_by(@shop.prices)
    and rules.starts_afresh(order)
}

// Whether those who have stayed in the queue are at its front, in the same order.
fn keeps_places(before: State, after: State) -> Bool {
  queue = after.queue()
  in_queue = Set.of(queue)
  stayed = before.queue().filter(id => in_queue.has(id))
  queue[..stayed.size] == stayed
}

// Tests each commission that was there before and has changed. It's false if one was removed, given
// to another client or changed by a stranger.
fn all_steps(
  before: State,
  after: State,
  tx: saved_state.Tx,
  is_fair: fn(Commission, Commission, Side) -> Bool,
) -> Bool {
  after.commissions.all_changes(before.commissions, (_, old_row, new_row) => {
    earlier = old_row else return true
    later = new_row else return false
    side = roles.side_of(tx.user_id, tx.role, earlier.owner) else return false
    later.owner == earlier.owner and is_fair(contents(earlier), contents(later), side)
  })
}

// Only the rules may use this, as a claim in main.stet says.
fn contents<T>(row: Private<T>) -> read T {
  row.read(private_rows.read_as(row.owner)) else panic("its owner can read a row")
}
