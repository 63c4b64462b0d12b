// An open screen updates itself, so what a button would do can change while the person looks away.
// A watch then stops that button's next press, by the rules under "Stopped presses" in NOTES.md.
// `calls.deciding_on` won't do, since it forgets after ten minutes, and takes whatever comes with a
// save or a sign-in for the person's own change.
import calls { CallError, Seen }
import ../../share/quotes { Quote }
import ../../share/stages { Stage }
import ../../src/access { Version }
import ../../src/actions { Action }
import ../../src/commission { Delivery }
import ../../src/commissions { Details }
import ./stops

// Sends a decision on `value`, unless it's stopped. `was_told` is called if it is, whether here or
// by the server.
fn send_unless<T: Copy>(
  is_stopped: Bool,
  value: T,
  send: fn(Seen<T>) fails CallError,
  was_told: fn(),
) {
  if is_stopped {
    was_told()
    await Server.stops.stop_press()
  }

  // allow(unchecked-edit): the watches below do what `calls.deciding_on` would.
  await send(Seen.of(value)) catch error {
    if error.code == "changed_elsewhere" {
      await next_draw()  // The change comes with the refusal.
      was_told()
    }

    fail error
  }
}

// ## "Place order" and "Confirm quote"

// For a form with one button. `shown` is the part of its price that the form doesn't set itself.
// Any change to that stops the next press, even if it has since changed back.
pub helper form_watch<T: Owned + Copy + Equal>(shown: T) {
  var last = shown
  var is_swapped = false

  task notice_swaps {
    restart on shown

    if shown != @last { @is_swapped = true }
    @last = shown
  }

  pub fn press_on<V: Copy>(value: V, send: fn(Seen<V>) fails CallError) {
    await send_unless(@is_swapped, value, send, () => { @is_swapped = false })
  }
}

// ## The buttons on a commission's screen

// "Approve sketch" and "Approve motion" are different buttons.
data Button { action: Action, stage: Stage? }

fn Button.of(action: Action, details: Details) -> Button {
  has_stage = action is :finish | :approve
  Button { action, stage: if has_stage { Stage.all.get(details.summary.approved) } else { none } }
}

// What a button is watching for.
type Lookout =
  | steps(since: Int)  // Any step that's taken elsewhere after this revision.
  | quote(Quote)       // This quote changing or going away.
  | art(Delivery)      // This art being taken back.
  | swapped            // That has happened to its quote or its art.

// Whether a button's watch starts as the screen opens, or on a screen that's already open.
type Start = with_screen | later

// What the button watches for, if the person has seen all that's in `details`.
fn Button.lookout(self, details: Details, start: Start) -> Lookout {
  any_step = Lookout.steps(details.version.revision)
  if not details.may.has(@action) { return any_step }
  match (@action, @stage, start) {
    (:confirm_offer, _, _) if details.offered is some(quote) => :quote(quote)
    (:confirm_quote, _, _) if details.request?.change is some(:listed(confirmed)) =>
      :quote(Quote { ..confirmed, finished: details.summary.finished })
    (:approve, some(stage), :later) if details.deliveries.get(Int(stage)) is some(art) => :art(art)
    else => any_step
  }
}

// Whether the button is watching a quote or art that the screen no longer has for it.
fn Button.has_lost(self, lookout: Lookout, details: Details) -> Bool {
  lookout is :quote(_) | :art(_) and lookout != @lookout(details, :later)
}

fn Lookout.stops_a_press(self, revision: Int, own_steps: [Int]) -> Bool {
  match self {
    // Each step raises the revision by one, so the difference is how many steps there have been. If
    // that's more than this screen took, then one was taken elsewhere, and it doesn't matter which.
    :steps(since) => revision - since > own_steps.count(step => since < step <= revision)
    :quote(_) | :art(_) => false
    :swapped => true
  }
}

// For all of a commission's buttons. It belongs to the screen, since one in a card would forget
// whenever that card went away, as it does while art or a change is being swapped.
pub helper commission_watch(details: Details) {
  // Every button that has been on the screen, even if it's gone for now.
  var lookouts = Map.of(buttons_in(details), it => (it, it.lookout(details, :with_screen)))

  // For each press here that went through, the revision after the one that the screen showed.
  var own_steps = List<Int>()

  // After a wait, a function's `details` are still those that it began with.
  var latest = details

  task notice_steps {
    restart on details

    @latest = details
    for button, edit lookout in @lookouts {
      if button.has_lost(lookout, details) { lookout = :swapped }
    }

    for button in buttons_in(details) {
      if not @lookouts.has(button) { @lookouts[button] = button.lookout(details, :later) }
    }
  }

  // Starts a button's watch again from what's on the screen. That happens once its press has been
  // stopped. Call this too as a dialog opens, if it shows all that its button depends on.
  pub fn catch_up(action: Action) {
    button = Button.of(action, @latest)
    @lookouts[button] = button.lookout(@latest, :later)
  }

  pub fn press(action: Action, send: fn(Seen<Version>) fails CallError) {
    await press_on(action, details.version, send)
  }

  // For a mutation that checks a quote in place of the version.
  pub fn press_on<V: Copy>(action: Action, value: V, send: fn(Seen<V>) fails CallError) {
    revision = details.version.revision
    is_stopped = @lookouts.get(Button.of(action, details)) is some(lookout)
      and lookout.stops_a_press(revision, @own_steps)
    await send_unless(is_stopped, value, send, () => catch_up(action))
    @own_steps.push(revision + 1)
  }
}

fn buttons_in(details: Details) -> List<Button> {
  details.may.map(action => Button.of(action, details))
}
