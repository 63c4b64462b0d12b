// Mail that tells someone when the other side has done something, or a guardian or an animator that
// they've been removed. It has only a fixed sentence and perhaps a link, so nothing that's private
// leaves the app, and nobody can make it send their own words.
import error
import json { Json }
import smtp
import server/jobs
import server/members { Member }
import server/saved_state { Tx }
import ./history { Happening }
import ./mail_settings { Mailer }
import ./roles { Role }
import ./state { database }

data Notice { recipient_id: Text, commission_id: Text, subject: Text }
Notice is Json { is_saved = true }

data Notices {}

Notices is jobs.Queue {
  name = "notices"
  Value = Notice
}

pub fn tell_other_side(edit tx: Tx, commission_id: Str, client_id: Str, what: Happening) {
  subject = subject_of(what) else return
  for recipient_id in other_side(tx, client_id) {
    Notices {}.add(edit tx, recipient_id, Notice { recipient_id, commission_id, subject })
  }
}

fn other_side(tx: Tx, client_id: Str) -> List<Text> {
  if tx.user_id != client_id { return [Text(client_id)] }
  animators = tx.members.list().items.filter(member => member.role >= Role.animator.rank())
  animators.map(member => member.id).filter(id => id != client_id)
}

// Returns none for what can wait until they next look.
fn subject_of(what: Happening) -> Text? {
  match what {
    :ordered => "You have a new order"
    :took_order => "Your order has been taken"
    :declined_order => "Your order was declined"
    :canceled => "A commission was canceled"
    :finished(stage, _) => "Ready for your approval: {stage.title}"
    :unfinished(stage) => "Back in progress: {stage.title}"
    :approved(stage) => "Approved: {stage.title}"
    :asked_for_change(_) | :confirmed_new_quote(_) => "A change is waiting for your answer"
    :asked_in_words(_) => "A change is waiting for your offer"
    :reworded(_, _) => "A change was reworded"
    :offered(_) => "You have an offer for your change"
    :confirmed_offer(_) => "Your offer was confirmed"
    :accepted_change(_) => "Your change was accepted"
    :declined_change => "Your change was declined"
    :wrote => "You have a new message"
    :withdrew_change | :recorded_payment(_) => none
  }
}

// Sends the notices until the server stops. account_mail logs what's wrong with the settings.
pub fn send_all() {
  (mailer, site_url) = (mail_settings.mailer(), mail_settings.site_url()) catch _ { return }
  Notices {}.run_calls(database, :one_peer, job => send(mailer, site_url, job))
}

// If this fails, it's called again later.
fn send(mailer: Mailer, site_url: Href, job: jobs.Job<Notice>) {
  member = database.members().get(job.value.recipient_id) else return
  if member.disabled or member.invited { return }
  link: Href = "{site_url}/commissions/{job.value.commission_id}"
  subject = job.value.subject
  deliver(mailer, member, subject, "{subject}\n\n{link}\n", job.idempotency_key)
}

fn deliver(mailer: Mailer, member: Member, subject: Str, text: Str, key: Str) {
  address = smtp.Address.parse_international(member.name)
    else fail jobs.give_up(error.other("a member's address can't be mailed"))
  mailer.send(address, subject, text, key: key)
}

// ## Removed guardians and animators

pub type Removal = disabled | made_a_client

table Removal.sentence(self) -> Str {
  :disabled      => "Your account on Retake has been disabled, so you can no longer watch over its commissions."
  :made_a_client => "You've been made a client on Retake, so you can no longer watch over its commissions."
}

data Farewell { recipient_id: Text, sentence: Text }
Farewell is Json { is_saved = true }

data Farewells {}

Farewells is jobs.Queue {
  name = "farewells"
  Value = Farewell
}

// Call this just before the account is changed. If that then fails, no mail is saved either.
pub fn tell_if_staff(edit tx: Tx, id: Str, removal: Removal) {
  member = tx.members.get(id) else return
  if member.role < Role.guardian.rank() or member.invited or member.disabled { return }
  Farewells {}.add(edit tx, id, Farewell { recipient_id: id, sentence: removal.sentence() })
}

// Sends these until the server stops. Unlike a notice, one goes to a member who is disabled.
pub fn send_farewells() {
  mailer = mail_settings.mailer() catch _ { return }
  Farewells {}.run_calls(database, :one_peer, job => {
    Farewell { recipient_id, sentence } = job.value
    member = database.members().get(recipient_id) else return
    deliver(mailer, member, sentence, "{sentence}\n", job.idempotency_key)
  })
}
