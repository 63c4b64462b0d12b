// A change that has been asked for, and isn't settled yet.
import ../../share/quotes { Quote }
import ../../src/changes
import ../../src/commission { Request }
import ../../src/commissions { Details }
import ./dialogs { NoteDialog }
import ./money { signed_dollars }
import ./notice { Notice }
import ./quote_view { QuoteView }
import ./typed { isolated, quoted }
import ./waiting_wish { WaitingWish }
import ./watches { commission_watch }

pub view WaitingChange(details: Details, request: Request, watch: commission_watch) {
  <div class="card stack waiting-change">
    match request.change {
      :listed(quote) => <ListedChange
        details={details}
        confirmed={quote}
        reason={request.reason}
        watch={watch}
      />
      :in_words(words, offer) => <WaitingWish
        details={details}
        words={words}
        reason={request.reason}
        offer={offer}
        watch={watch}
      >
        <DropButtons details={details} watch={watch}/>
      </WaitingWish>
    }
  </div>
}

view ListedChange(details: Details, confirmed: Quote, reason: Str, watch: commission_watch) {
  // This is the quote that the client confirmed, unless the work has moved on since.
  live quote = Quote { ..confirmed, finished: details.summary.finished }

  <Heading details={details} confirmed={confirmed}/>
  if not reason.is_blank() { <p class="written">{quoted(reason)}</p> }
  <QuoteView quote={@quote} total={details.summary.total}/>
  <div class="row">
    if details.may.has(:confirm_quote) {
      <ConfirmButton id={details.summary.id} quote={@quote} watch={watch}/>
    }
    if details.may.has(:accept_change) {
      <button
        class="primary"
        on.click={await watch.press(:accept_change, seen => await Server.changes.accept(seen))}
      >
        "Accept change"
      </button>
    }
    <DropButtons details={details} watch={watch}/>
  </div>
}

view Heading(details: Details, confirmed: Quote) {
  live client = isolated(details.summary.client)
  live old_price = signed_dollars(confirmed.added_price())

  match (details.summary.change, details.summary.side) {
    (some(:needs_new_quote), :client) => <Notice
      title="Your change has a new quote"
      text="The work has moved on since you confirmed {@old_price}. Confirm this quote, or withdraw the change."
    />
    (some(:needs_new_quote), _) => <Notice
      title="{@client} has to confirm a new quote"
      text="The work has moved on since they confirmed {@old_price}, so this can't be accepted yet."
    />
    (_, :client) => <Notice
      title="You've asked for a change"
      text="You've confirmed this quote. Now the animator accepts or declines it."
    />
    else => <Notice title="{@client} would like a change" text="They've confirmed this quote."/>
  }
}

view ConfirmButton(id: Text, quote: Quote, watch: commission_watch) {
  <button
    class="primary"
    on.click={
      await watch.press_on(:confirm_quote, quote, seen => await Server.changes.confirm(id, seen))
    }
  >
    "Confirm new quote"
  </button>
}

view DropButtons(details: Details, watch: commission_watch) {
  var is_declining = false

  if details.may.has(:decline_change) {
    <button on.click={@is_declining = true}>"Decline"</button>
  }
  if details.may.has(:withdraw_change) {
    <button
      on.click={await watch.press(:withdraw_change, seen => await Server.changes.withdraw(seen))}
    >
      "Withdraw change"
    </button>
  }
  if @is_declining {
    <NoteDialog
      title="Decline this change?"
      accept="Decline change"
      on.send={
        await watch.press(:decline_change, seen => await Server.changes.decline(seen, value))
      }
      on.close={@is_declining = false}
    />
  }
}
