// A change in the client's own words, which isn't settled yet.
import widgets/dialog
import ../../share/loops { Wish }
import ../../share/prices { Price }
import ../../share/quotes { Quote }
import ../../share/stages { Stage }
import ../../share/writing { Note, Words }
import ../../src/commission { Offer }
import ../../src/commissions { Details }
import ../../src/wishes
import ./form_fields { Field, ReasonField, WordsField }
import ./notice { Notice }
import ./quote_view { QuoteView }
import ./typed { isolated, quoted }
import ./watches { commission_watch }

// `children` are the buttons that end the change without making it.
pub view WaitingWish(
  details: Details,
  words: Words,
  reason: Str,
  offer: Offer?,
  watch: commission_watch,
  children: view(),
) {
  var is_offering = false
  var is_rewording = false

  fn confirm() {
    await watch.press_on(
      :confirm_offer,
      details.offered,
      seen => await Server.wishes.confirm(details.summary.id, seen),
    )
  }

  <Heading details={details}/>
  if offer is none { <p class="written"><strong>{quoted(words)}</strong></p> }
  if details.offered is some(quote) { <QuoteView quote={quote} total={details.summary.total}/> }
  <Reason reason={reason}/>
  if offer?.note is some(note) and not note.is_blank() {
    <p class="written"><span class="muted">"The animator's note: "</span>{isolated(note)}</p>
  }
  <div class="row">
    if details.may.has(:make_offer) {
      <button
        class.primary={offer is none}
        on.click={
          watch.catch_up(:make_offer)
          @is_offering = true
        }
      >
        if offer is none { "Make an offer" } else { "Replace offer" }
      </button>
    }
    if details.may.has(:confirm_offer) {
      <button class="primary" on.click={await confirm()}>"Confirm offer"</button>
    }
    if details.may.has(:reword) {
      <button
        on.click={
          watch.catch_up(:reword)
          @is_rewording = true
        }
      >
        "Reword"
      </button>
    }
    children()
  </div>
  if @is_offering {
    <OfferDialog
      details={details}
      words={words}
      reason={reason}
      earlier={offer}
      watch={watch}
      on.close={@is_offering = false}
    />
  }
  if @is_rewording {
    <RewordDialog
      details={details}
      old_words={words}
      old_reason={reason}
      watch={watch}
      on.close={@is_rewording = false}
    />
  }
}

view Reason(reason: Str) {
  if not reason.is_blank() {
    <p class="written"><span class="muted">"The reason: "</span>{isolated(reason)}</p>
  }
}

view Heading(details: Details) {
  live client = isolated(details.summary.client)

  match (details.summary.change, details.summary.side) {
    (some(:has_offer), :client) => <Notice
      title="You have an offer"
      text="Confirming it makes the change at once. Until then, its quote follows the work."
    />
    (some(:has_offer), _) => <Notice
      title="{@client} has an offer to confirm"
      text="If they do, the change is made at once. Until then, its quote follows the work."
    />
    (_, :client) => <Notice
      title="You've asked for a change"
      text="It has no price yet. The animator will make you an offer, or decline it."
    />
    else => <Notice
      title="{@client} would like a change"
      text="It isn't on the price list, so it needs an offer."
    />
  }
}

// All that saving would replace is in the dialog, so only a step since it opened stops a press.
view RewordDialog(
  details: Details,
  old_words: Words,
  old_reason: Str,
  watch: commission_watch,
  on.close,
) {
  fn save(words: Words, reason: Note) {
    await watch.press(:reword, seen => await Server.wishes.reword(seen, words, reason))
    on.close()
  }

  <dialog.Dialog aria-label="Reword your change" on.close={on.close()}>
    <h2>"Reword your change"</h2>
    <form on.submit={await save(form)}>
      <WordsField value={old_words} autofocus/>
      <ReasonField value={old_reason}/>
      if details.offered is not none {
        <p class="alert warning" role="status">
          "You have an offer for this as it stands. Saving ends that offer, and you'll wait for a new one."
        </p>
      }
      <p class="muted">"You keep your place in the queue. This counts as one of your messages."</p>
      <footer>
        <button class="primary">"Save"</button>
        <button type="button" on.click={on.close()}>"Go back"</button>
      </footer>
    </form>
  </dialog.Dialog>
}

// The words, the reason and the quote are all in the dialog, so only a step since it opened stops a
// press.
view OfferDialog(
  details: Details,
  words: Words,
  reason: Str,
  earlier: Offer?,
  watch: commission_watch,
  on.close,
) {
  var stage: Stage? = earlier?.stage
  var extra: Price? = earlier?.extra else 0

  // This is none until the fields make an offer.
  live wish = wish_from(details, words, @stage, @extra)

  fn send(note: Note) {
    terms = @wish else return
    await watch.press(
      :make_offer,
      seen => await Server.wishes.offer(seen, terms.stage, terms.extra, note),
    )
    on.close()
  }

  <dialog.Dialog aria-label="Your offer" on.close={on.close()}>
    <h2>"Your offer"</h2>
    // allow(unchecked-edit): `send` goes through the watch, which stops it if the offer has changed.
    <form on.submit={await send(form)}>
      <label>
        "Earliest stage that it affects"
        <select value={edit @stage} required autofocus>
          <option value="">"Choose a stage"</option>
          for choice in Stage.all key choice { <option value={choice.name}>{choice.title}</option> }
        </select>
      </label>
      <Field label="Extra per stage, in dollars" inputmode="decimal" value={edit @extra} required/>
      <Field
        label="Note with the offer (optional)"
        name="note"
        value={earlier?.note else ""}
        autocomplete="off"
      />
      if @wish is some(wish) {
        <QuoteView
          quote={Quote.for_wish(details.animation, wish, details.summary.finished)}
          total={details.summary.total}
        />
      } else {
        <p class="muted written">
          "Give a stage, and an extra from $0 to $1,000, to see the quote for {quoted(words)}."
        </p>
      }
      <Reason reason={reason}/>
      <footer>
        <button class="primary">"Send offer"</button>
        <button type="button" on.click={on.close()}>"Go back"</button>
      </footer>
    </form>
  </dialog.Dialog>
}

fn wish_from(details: Details, words: Words, stage: Stage?, extra: Price?) -> Wish? {
  Wish { id: details.version.revision, words, stage: try stage, extra: try extra }
}
