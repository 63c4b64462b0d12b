// What the screens share.
import avatar { Avatar }
import icons { Icon }
import router
import widgets/dialog
import widgets/toasts
import ../../share/writing { Note, after_https }
import ../../src/account
import ./sign_in { SignInAgain }
import ./typed { isolated }

// Goes around every screen.
pub view Layout(children: view()) {
  <title>"Retake"</title>
  if Server.session_ended { <SignInAgain/> }

  // An invisible screen keeps its typing and its scroll position.
  <div class.signed-out={Server.session_ended}>children()</div>
  <dialog.ConfirmDialog/>
  <toasts.ToastList/>

  // The last title wins, and the screen's may be private.
  if Server.session_ended { <title>"Sign in again"</title> }
}

// Goes around a small form that needs no account.
pub view Narrow(children: view()) in Layout { <main class="flow narrow">children()</main> }

// Goes around the screens that need an account.
pub view Shell(children: view()) in Layout {
  live me = await Server.account.me()

  // Shows what other people have done meanwhile.
  task live { await Server.follow_changes() }

  <div class="shell">
    <header>
      <a class="brand" href="/"><Icon name={icons.clapperboard}/>"Retake"</a>
      <nav>
        <a href="/" aria-current={if router.segments().is_empty() { "page" }}>
          <Icon name={icons.film}/>
          if @me.role is :client { "Your loops" } else { "Queue" }
        </a>
        if @me.role is :animator {
          <a href="/shop" aria-current={if is_at("shop") { "page" }}>
            <Icon name={icons.store}/>
            "Shop"
          </a>
        }
        if @me.role is not :client {
          <a href="/ledger" aria-current={if is_at("ledger") { "page" }}>
            <Icon name={icons.coins}/>
            "Ledger"
          </a>
          <a href="/people" aria-current={if is_at("people") { "page" }}>
            <Icon name={icons.users}/>
            "People"
          </a>
        }
      </nav>
      <div class="row">
        <a class="me" href="/account" aria-label="Your account">
          <Avatar name={@me.name}/>
          <span class="wide-only">{@me.name}</span>
        </a>
        <button class="ghost small" on.click={Server.sign_out("/")}>"Sign out"</button>
      </div>
    </header>
    <main class="flow">children()</main>
  </div>
}

fn is_at(section: Str) -> Bool { router.segments().first() == section }

// An input and its label. If what's typed is refused, Stet puts the reason after the label, inside
// the div.
pub view Field(label: Str, ...input) {<div><label>{label} <input .../></label></div>}

// Where a link leads, or none if it isn't a sound web address.
pub fn address_of(link: Str) -> Href? { safe_href("https://{try after_https(link)}") }

// A link that someone has typed. It shows its host, so that people know where they're going.
pub view OutsideLink(link: Str, label: Str, ...a) {
  if address_of(link) is some(address) {
    <a class="outside" href={address} target="_blank" rel="noopener noreferrer" ...>
      <Icon name={icons.external_link}/>
      "{label} on {isolated(address.host_and_port())}"
    </a>
  } else {
    <p class="written">
      "This link may have a slip in it, and can't be opened from here: {isolated(link)}"
    </p>
  }
}

// Asks whether the person is sure, and lets them say why.
pub view NoteDialog(title: Str, accept: Str, on.send: Note, on.close) {
  fn send(note: Note) { await on.send(note) }

  <dialog.Dialog aria-label={title} on.close={on.close()}>
    <h2>{title}</h2>
    <form on.submit={await send(form)}>
      <div><label>"Say why (optional)" <textarea name="note" rows="3" autofocus/></label></div>
      <footer>
        <button class="danger">{accept}</button>
        <button type="button" on.click={on.close()}>"Go back"</button>
      </footer>
    </form>
  </dialog.Dialog>
}

pub view Notice(title: Str, text: Str) { <hgroup><h2>{title}</h2><p>{text}</p></hgroup> }
