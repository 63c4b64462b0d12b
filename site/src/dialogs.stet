// The dialogs that several cards share.
import widgets/dialog
import ../../share/writing { Note }

// Asks whether the person is sure, and lets them say why.
pub view NoteDialog(title: Str, accept: Str, on.send: Note, on.close) {
  fn send(note: Note) { await on.send(note) }

  <dialog.Dialog aria-label={title} on.close={on.close()}>
    <h2>{title}</h2>
    <form on.submit={await send(form)}>
      <div><label>"Say why (optional)" <textarea name="note" rows="3" autofocus/></label></div>
      <footer>
        <button class="danger">{accept}</button>
        <button type="button" on.click={on.close()}>"Go back"</button>
      </footer>
    </form>
  </dialog.Dialog>
}
