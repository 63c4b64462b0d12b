// Where a client rewords a change that's waiting.
import ../../share/writing { Note, Words }
import ../../src/commissions { Details }
import ../../src/wishes
import ./dialogs { FormDialog }
import ./form_fields { ReasonField, WordsField }
import ./watches { commission_watch }

// All that saving would replace is in the dialog, so only a step since it opened stops a press.
pub view RewordDialog(
  details: Details,
  old_words: Words,
  old_reason: Str,
  watch: commission_watch,
  on.close,
) {
  fn save(words: Words, reason: Note) {
    await watch.press(:reword, seen => await Server.wishes.reword(seen, words, reason))
    on.close()
  }

  <FormDialog
    title="Reword your change"
    accept="Save"
    on.submit={await save(form)}
    on.close={on.close()}
  >
    <WordsField value={old_words} autofocus/>
    <ReasonField value={old_reason}/>
    if details.offered is not none {
      <p class="alert warning" role="status">
        "You have an offer for this as it stands. Saving ends that offer, and you'll wait for a new one."
      </p>
    }
    <p class="muted">"You keep your place in the queue. This counts as one of your messages."</p>
  </FormDialog>
}
