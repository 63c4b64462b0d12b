// One client's commission: how far along it is, what it costs, and what can happen to it next.
import server/store
import ../share/loops { Loop, Wish }
import ../share/prices { Price, PriceList, Usd }
import ../share/quotes { Quote, keeps_earned_prices }
import ../share/stages { Stage, StageCount }
import ../share/writing { Link, Message, Note, Title, Words }
import ./roles { Side }

pub data Brief { title: Title, idea: Message, reference: Link? }

pub type Status = requested | taken | declined | canceled

// A stage that the animator has marked done.
pub data Delivery { link: Link?, at: Moment }

// The animator's answer to a change in words. `id` is the revision that it was made at, so no two
// on a commission are the same, even if they read the same.
pub data Offer { id: Int, stage: Stage, extra: Price, note: Note }

// A listed change has the quote that the client last confirmed, and one in words has the latest
// offer.
pub type Change = listed(quote: Quote) | in_words(words: Words, offer: Offer?)

// A change that's waiting for an answer.
pub data Request { change: Change, reason: Note }

pub Request is store.Row {
  version = 2
  fn upgrade(take old: RequestV1) -> Request {
    Request { change: :listed(old.quote), reason: old.reason }
  }
}

// This is Request as it was saved when every change was a listed one.
data RequestV1 { quote: Quote, reason: Note }
pub RequestV1 is store.Row

pub data Commission {
  brief: Brief,
  placed: Moment,
  prices: PriceList,  // The shop's, as they were when this was ordered.
  animation: Loop,
  status: Status = :requested,
  deliveries: List<Delivery> = [],  // One for each stage that's finished, in order.
  approved: StageCount = 0,
  request: Request? = none,
  changes: List<Quote> = [],  // Those that were accepted, oldest first.
  paid: Usd = 0,
  // Whether the stage that's done but not approved was left off the bill. `cancel` settles this.
  is_stage_left_off: Bool = false,
  // A new id from when it last came back to the queue, where it then sorts as a new order would.
  rejoined: Text? = none,
  // This goes up at each step, so that a decision from an old screen is noticed.
  revision: Int = 0,
}
  where approved <= deliveries.size <= min(approved + 1, 4) and paid >= 0,
    status is :taken | :canceled or deliveries.is_empty(),
    not is_stage_left_off or (status is :canceled and approved < deliveries.size)

// ## Progress

pub fn Commission.finished(self) -> StageCount { @deliveries.size }

// The first stage that isn't approved, which is either being drawn or being looked at.
pub fn Commission.stage(self) -> Stage? { Stage.all.get(@approved) }

pub fn Commission.awaits_approval(self) -> Bool { @finished() > @approved }
pub fn Commission.is_complete(self) -> Bool { @approved == 4 }
pub fn Commission.has_ended_early(self) -> Bool { @status is :declined | :canceled }

// A complete loop is back in the queue as soon as a change is asked for, so that it isn't missed.
pub fn Commission.holds_a_slot(self) -> Bool {
  // The rule about slots and the code both count by this, so only a claim would notice a slip.
  claim result == (@status is :requested | :taken and (@approved < 4 or @request is not none))

  not @has_ended_early() and (not @is_complete() or @request is not none)
}

// ## Money

pub fn Commission.redo_charges(self) -> Usd {
  // The bill starts with none, and `make_change` says what each change adds.
  claim if @changes.is_empty() { result == 0 }

  @changes.sum(quote => quote.redo_charge())
}

pub fn Commission.left_off(self) -> Stage? {
  if @is_stage_left_off { @stage() } else { none }
}

// The price of all the work that has been finished, including any that a change has since undone,
// but not a stage that was left off the bill.
pub fn Commission.earned(self) -> Usd {
  claim result.units - @redo_charges().units
    == @earned_by(:sketch) + @earned_by(:motion) + @earned_by(:lines) + @earned_by(:color)

  billed = if @is_stage_left_off { @approved } else { @finished() }
  @animation.price_of_first(billed) + @redo_charges()
}

spec fn Commission.earned_by(self, stage: Stage) -> Int {
  is_owed = Int(stage) < @approved or (Int(stage) < @deliveries.size and not @is_stage_left_off)
  if is_owed { @animation.stage_price(stage).units } else { 0 }
}

pub fn Commission.total(self) -> Usd {
  // Nobody is billed for stages that will never be drawn, and what's earned is always owed.
  claim if @status is :declined | :canceled { result == @earned() }
  claim result >= @earned()

  // Any other commission costs its loop and its redo charges, and nothing else.
  claim if @status is :requested | :taken { result == @animation.price() + @redo_charges() }

  if @has_ended_early() { @earned() } else { @animation.price() + @redo_charges() }
}

// How long a client has to look at a stage before the animator can cancel and bill it.
const time_to_look = 168h

pub fn Commission.cancel(edit self, side: Side, now: Moment) {
  require @status is :requested | :taken

  // The animator is never out of pocket for approved or undone work, and nobody pays for more than
  // was finished.
  claim @animation.price_of_first(@approved) + @redo_charges() <= @total() <= (old self).earned()

  is_too_soon =
    @deliveries.get(@approved) is some(unapproved) and now - unapproved.at < time_to_look
  self = Commission {
    ..self,
    status: :canceled,
    request: none,
    is_stage_left_off: side is :animator and is_too_soon,
  }
}

// ## Changes

// Whether a quote was made for this loop, with the stages that are finished now.
pub fn Commission.is_current(self, quote: Quote) -> Bool {
  quote.was == @animation and quote.finished == @finished()
}

// Whether the client has confirmed a quote that has since gone out of date.
pub fn Commission.needs_new_quote(self) -> Bool {
  @request?.change is some(:listed(quote)) and not @is_current(quote)
}

pub fn Commission.is_asked_in_words(self) -> Bool { @request?.change is some(:in_words(_, _)) }

// The quote that the waiting offer makes, with the stages that are finished now.
pub fn Commission.offered_quote(self) -> Quote? {
  some(:in_words(words, some(offer))) = @request?.change else return none
  wish = Wish { id: offer.id, words, stage: offer.stage, extra: offer.extra }
  Quote.for_wish(@animation, wish, @finished())
}

pub fn Commission.make_change(edit self, quote: Quote) {
  require @is_current(quote) and @status is :taken

  // The total moves by just what was quoted, and the animator keeps what they've earned.
  claim @total() == (old self).total() + quote.added_price()
  claim @earned() == (old self).earned()

  // The loop then costs what ordering it this way would have, plus only the work that's redone.
  claim @total() == quote.wanted.price() + (old self).redo_charges() + quote.redo_charge()

  // Just the stages that were charged for have to be drawn and approved again.
  claim every stage: Stage {
    (Int(stage) < @finished()) == (Int(stage) < quote.finished and not quote.reopens(stage))
      and (Int(stage) < @approved) == (Int(stage) < old @approved and not quote.reopens(stage))
  }

  proof keeps_earned_prices(quote)
  kept = quote.kept()
  self = Commission {
    ..self,
    animation: quote.wanted,
    deliveries: copy @deliveries[..kept],
    approved: min(@approved, kept),
    request: none,
  }

  @changes.push(quote)
}
