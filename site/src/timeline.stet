// Everything that has happened to a commission, newest first, and a box for a message.
import icons { Icon }
import widgets/relative_time { RelativeTime }
import ../../share/quotes { Quote }
import ../../src/conversation { Entry }
import ../../src/history { Happening }
import ./links { OutsideLink }
import ./money { dollars, signed_dollars }
import ./quote_view { reopened_text, swaps_text, wishes_text }
import ./typed { isolated, quoted }

pub view Timeline(id: Text, entries: List<Entry>, may_write: Bool) {
  <div class="card stack">
    <h2>"Messages and history"</h2>
    if may_write {
      <form
        class="compose"
        on.submit={
          await Server.conversation.write(id, form)
          form.reset()
        }
      >
        <div>
          <textarea
            name="text"
            rows="1"
            aria-label="Message"
            placeholder="Write a message"
            required
          />
        </div>
        <button>"Send"</button>
      </form>
      <small class="muted">"A guardian of the animator may read these too."</small>
    }
    <ol class="timeline">
      for entry in entries { <EntryRow entry={entry}/> }
    </ol>
  </div>
}

view EntryRow(entry: Entry) {
  <li>
    <span class="dot"><HappeningIcon what={entry.what}/></span>
    <div>
      <p class="what"><strong>{isolated(entry.author)}</strong>" {describe(entry.what)}"</p>
      if not entry.note.is_blank() { <p class="note written">{entry.note}</p> }
      if entry.what is :finished(_, some(link)) { <OutsideLink link={link} label="Art"/> }
    </div>
    // This is apart from the name, so that no name can imitate it.
    <div class="stamp">
      <span class="badge author-side" class.primary={entry.side is :animator}>
        {entry.side.name}
      </span>
      <small class="muted"><RelativeTime at={entry.at} is_past={true}/></small>
    </div>
  </li>
}

view HappeningIcon(what: Happening) {
  match what {
    :ordered => <Icon name={icons.sparkles}/>
    :took_order | :approved(_) => <Icon name={icons.check}/>
    :finished(_, _) | :unfinished(_) => <Icon name={icons.pencil}/>
    :asked_for_change(_)
      | :asked_in_words(_)
      | :reworded(_, _)
      | :confirmed_new_quote(_)
      | :accepted_change(_)
      | :confirmed_offer(_) => <Icon name={icons.rotate_ccw}/>
    :declined_order | :canceled | :withdrew_change | :declined_change => <Icon name={icons.x}/>
    :recorded_payment(_) | :offered(_) => <Icon name={icons.coins}/>
    :wrote => <Icon name={icons.message_circle}/>
  }
}

fn describe(what: Happening) -> Text {
  match what {
    :ordered => "placed the order"
    :took_order => "took the order"
    :declined_order => "declined the order"
    :canceled => "canceled the commission"
    :finished(stage, _) => "marked {stage.in_a_sentence()} done"
    :unfinished(stage) => "went back to working on {stage.in_a_sentence()}"
    :approved(stage) => "approved {stage.in_a_sentence()}"
    :asked_for_change(quote) =>
      "asked to {swaps_text(quote)} ({signed_dollars(quote.added_price())})"
    :confirmed_new_quote(quote) => "confirmed a new quote ({signed_dollars(quote.added_price())})"
    :asked_in_words(words) => "asked for a change in their own words: {quoted(words)}"
    :reworded(words, false) => "reworded the change: {quoted(words)}"
    :reworded(words, true) => "reworded the change, which ended the offer: {quoted(words)}"
    :offered(quote) => "offered {wishes_text(quote)} ({signed_dollars(quote.added_price())})"
    :confirmed_offer(quote) =>
      "confirmed the offer ({signed_dollars(quote.added_price())}), {effect(quote)}"
    :withdrew_change => "withdrew the change"
    :accepted_change(quote) =>
      "accepted the change ({signed_dollars(quote.added_price())}), {effect(quote)}"
    :declined_change => "declined the change"
    :recorded_payment(amount) if amount < 0 => "recorded a refund of {dollars(amount.abs())}"
    :recorded_payment(amount) => "recorded a payment of {dollars(amount)}"
    :wrote => "wrote"
  }
}

fn effect(quote: Quote) -> Text {
  if quote.reopened().is_empty() {
    "with nothing to redo"
  } else {
    "reopening {reopened_text(quote)}"
  }
}
