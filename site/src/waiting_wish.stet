// The card for a change in the client's own words, which isn't settled yet.
import ../../share/writing { Words }
import ../../src/commission { Offer }
import ../../src/commissions { Details }
import ../../src/wishes
import ./notice { Notice }
import ./offer_dialog { OfferDialog }
import ./quote_view { QuoteView, ReasonView }
import ./reword_dialog { RewordDialog }
import ./typed { isolated, quoted }
import ./watches { commission_watch }

// `children` are the buttons that end the change without making it.
pub view WaitingWish(
  details: Details,
  words: Words,
  reason: Str,
  offer: Offer?,
  watch: commission_watch,
  children: view(),
) {
  var is_offering = false
  var is_rewording = false

  fn confirm() {
    await watch.press_on(
      :confirm_offer,
      details.offered,
      seen => await Server.wishes.confirm(details.summary.id, seen),
    )
  }

  <Heading details={details}/>
  if offer is none { <p class="written"><strong>{quoted(words)}</strong></p> }
  if details.offered is some(quote) { <QuoteView quote={quote} total={details.summary.total}/> }
  <ReasonView reason={reason}/>
  if offer?.note is some(note) and not note.is_blank() {
    <p class="written"><span class="muted">"The animator's note: "</span>{isolated(note)}</p>
  }
  <div class="row">
    if details.may.has(:make_offer) {
      <button
        class.primary={offer is none}
        on.click={
          watch.catch_up(:make_offer)
          @is_offering = true
        }
      >
        if offer is none { "Make an offer" } else { "Replace offer" }
      </button>
    }
    if details.may.has(:confirm_offer) {
      <button class="primary" on.click={await confirm()}>"Confirm offer"</button>
    }
    if details.may.has(:reword) {
      <button
        on.click={
          watch.catch_up(:reword)
          @is_rewording = true
        }
      >
        "Reword"
      </button>
    }
    children()
  </div>
  if @is_offering {
    <OfferDialog
      details={details}
      words={words}
      reason={reason}
      earlier={offer}
      watch={watch}
      on.close={@is_offering = false}
    />
  }
  if @is_rewording {
    <RewordDialog
      details={details}
      old_words={words}
      old_reason={reason}
      watch={watch}
      on.close={@is_rewording = false}
    />
  }
}

view Heading(details: Details) {
  live client = isolated(details.summary.client)

  match (details.summary.change, details.summary.side) {
    (some(:has_offer), :client) => <Notice
      title="You have an offer"
      text="Confirming it makes the change at once. Until then, its quote follows the work."
    />
    (some(:has_offer), _) => <Notice
      title="{@client} has an offer to confirm"
      text="If they do, the change is made at once. Until then, its quote follows the work."
    />
    (_, :client) => <Notice
      title="You've asked for a change"
      text="It has no price yet. The animator will make you an offer, or decline it."
    />
    else => <Notice
      title="{@client} would like a change"
      text="It isn't on the price list, so it needs an offer."
    />
  }
}
