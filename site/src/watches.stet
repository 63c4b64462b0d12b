// An open screen updates itself, so what a button would do can change while the person looks away.
// These stop that button's next press, and nothing else makes them forget. `calls.deciding_on`
// won't do, since it forgets after ten minutes, and takes whatever comes with a save or a sign-in
// for the person's own change.
import calls { CallError, Seen }
import ../../share/quotes { Quote }
import ../../share/stages { Stage }
import ../../src/access { Version }
import ../../src/actions { Action }
import ../../src/commission { Delivery }
import ../../src/commissions { Details }
import ./stops

// Sends a decision on `value`, unless it's stopped. `was_told` is called if it is, whether here or
// by the server.
fn send_unless<T: Copy>(
  is_stopped: Bool,
  value: T,
  send: fn(Seen<T>) fails CallError,
  was_told: fn(),
) {
  if is_stopped {
    was_told()
    await Server.stops.stop_press()
  }

  // allow(unchecked-edit): the watches below do what `calls.deciding_on` would.
  await send(Seen.of(value)) catch error {
    if error.code == "changed_elsewhere" {
      await next_draw()  // The change comes with the refusal.
      was_told()
    }

    fail error
  }
}

// For a form with one button. `shown` is the part of its price that the form doesn't set itself.
pub helper form_watch<T: Owned + Copy + Equal>(shown: T) {
  var last = shown
  var is_swapped = false

  task notice_swaps {
    restart on shown

    if shown != @last { @is_swapped = true }
    @last = shown
  }

  pub fn press_on<V: Copy>(value: V, send: fn(Seen<V>) fails CallError) {
    await send_unless(@is_swapped, value, send, () => { @is_swapped = false })
  }
}

// "Approve sketch" and "Approve motion" are different buttons.
data Button { action: Action, stage: Stage? }

fn Button.of(action: Action, details: Details) -> Button {
  has_stage = action is :finish | :approve
  Button { action, stage: if has_stage { Stage.all.get(details.summary.approved) } else { none } }
}

// What a button would commit the person to.
type Terms = quote(Quote) | art(Delivery)

// Returns none if the button isn't on the screen, or if any step could matter to it.
fn Button.terms(self, details: Details) -> Terms? {
  if not details.may.has(@action) { return none }
  match @action {
    :confirm_offer => :quote(try details.offered)
    :confirm_quote if details.request?.change is some(:listed(confirmed)) =>
      :quote(Quote { ..confirmed, finished: details.summary.finished })
    :approve => :art(try details.deliveries.get(Int(try @stage)))
    else => none
  }
}

// The steps up to `revision` don't stop a button. Nor do later ones, until one changes its `terms`.
data Known { revision: Int, terms: Terms? }

// For all of a commission's buttons. It belongs to the screen, since one in a card would forget
// whenever that card went away, as it does while art or a change is being swapped.
pub helper commission_watch(details: Details) {
  var known = at_first(details)

  // The revisions that this screen's own presses made.
  var own_steps = List<Int>()

  // After a wait, a function's `details` are still those that it began with.
  var latest = details

  task notice_steps {
    restart on details

    @latest = details
    follow(edit @known, details)
  }

  // Call this as a dialog opens, if it shows all that its button depends on.
  pub fn catch_up(action: Action) {
    button = Button.of(action, @latest)
    @known[button] = Known { revision: @latest.version.revision, terms: button.terms(@latest) }
  }

  pub fn press(action: Action, send: fn(Seen<Version>) fails CallError) {
    await press_on(action, details.version, send)
  }

  // For a mutation that checks a quote in place of the version.
  pub fn press_on<V: Copy>(action: Action, value: V, send: fn(Seen<V>) fails CallError) {
    revision = details.version.revision
    since = @known.get(Button.of(action, details))?.revision else revision
    has_moved_on = @own_steps.count(step => since < step <= revision) < revision - since
    await send_unless(has_moved_on, value, send, () => catch_up(action))
    @own_steps.push(revision + 1)
  }
}

// Any step stops a button that was there when the screen opened, unless it confirms a quote.
fn at_first(details: Details) -> Map<Button, Known> {
  var known = Map<Button, Known>()
  follow(edit known, details)
  if edit known.get(Button.of(:approve, details)) is some(approval) { approval.terms = none }
  known
}

fn follow(edit known: Map<Button, Known>, details: Details) {
  revision = details.version.revision
  for button, edit seen in known {
    if seen.terms != button.terms(details) { seen.terms = none }
    if seen.terms is not none { seen.revision = revision }
  }

  for action in details.may {
    button = Button.of(action, details)
    if not known.has(button) {
      known[button] = Known { revision, terms: button.terms(details) }
    }
  }
}
