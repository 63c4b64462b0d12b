// Where the animator makes an offer for a change in the client's own words.
import ../../share/loops { Wish }
import ../../share/prices { Price }
import ../../share/quotes { Quote }
import ../../share/stages { Stage }
import ../../share/writing { Note, Words }
import ../../src/commission { Offer }
import ../../src/commissions { Details }
import ../../src/wishes
import ./dialogs { FormDialog }
import ./form_fields { Field }
import ./quote_view { QuoteView, ReasonView }
import ./typed { quoted }
import ./watches { commission_watch }

// The words, the reason and the quote are all in the dialog, so only a step since it opened stops a
// press.
pub view OfferDialog(
  details: Details,
  words: Words,
  reason: Str,
  earlier: Offer?,
  watch: commission_watch,
  on.close,
) {
  var stage: Stage? = earlier?.stage
  var extra: Price? = earlier?.extra else 0

  // This is none until the fields make an offer.
  live wish = wish_from(details, words, @stage, @extra)

  fn send(note: Note) {
    terms = @wish else return
    await watch.press(
      :make_offer,
      seen => await Server.wishes.offer(seen, terms.stage, terms.extra, note),
    )
    on.close()
  }

  // allow(unchecked-edit): `send` goes through the watch, which stops it if the offer has changed.
  <FormDialog
    title="Your offer"
    accept="Send offer"
    on.submit={await send(form)}
    on.close={on.close()}
  >
    <label>
      "Earliest stage that it affects"
      <select value={edit @stage} required autofocus>
        <option value="">"Choose a stage"</option>
        for choice in Stage.all key choice { <option value={choice.name}>{choice.title}</option> }
      </select>
    </label>
    <Field label="Extra per stage, in dollars" inputmode="decimal" value={edit @extra} required/>
    <Field
      label="Note with the offer (optional)"
      name="note"
      value={earlier?.note else ""}
      autocomplete="off"
    />
    if @wish is some(wish) {
      <QuoteView
        quote={Quote.for_wish(details.animation, wish, details.summary.finished)}
        total={details.summary.total}
      />
    } else {
      <p class="muted written">
        "Give a stage, and an extra from $0 to $1,000, to see the quote for {quoted(words)}."
      </p>
    }
    <ReasonView reason={reason}/>
  </FormDialog>
}

fn wish_from(details: Details, words: Words, stage: Stage?, extra: Price?) -> Wish? {
  Wish { id: details.version.revision, words, stage: try stage, extra: try extra }
}
