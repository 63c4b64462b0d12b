// The dialogs that several cards share.
import widgets/dialog
import ../../share/writing { Note }

// A form in a dialog. `children` are its fields, `accept` is the label of the button that sends it,
// and `lead` goes above the form.
pub view FormDialog(
  title: Str,
  accept: Str,
  is_destructive: Bool = false,
  on.close,
  lead: view(),
  children: view(),
  ...form,
) {
  <dialog.Dialog aria-label={title} on.close={on.close()}>
    <h2>{title}</h2>
    lead()
    <form ...>
      children()
      <footer>
        <button class={if is_destructive { "danger" } else { "primary" }}>
          {accept}
        </button>
        <button type="button" on.click={on.close()}>"Go back"</button>
      </footer>
    </form>
  </dialog.Dialog>
}

// Asks whether the person is sure, and lets them say why.
pub view NoteDialog(title: Str, accept: Str, on.send: Note, on.close) {
  fn send(note: Note) { await on.send(note) }

  // allow(unchecked-edit): the note starts blank.
  <FormDialog
    title={title}
    accept={accept}
    is_destructive={true}
    on.submit={await send(form)}
    on.close={on.close()}
  >
    <div><label>"Say why (optional)" <textarea name="note" rows="3" autofocus/></label></div>
  </FormDialog>
}
