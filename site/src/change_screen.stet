// Where a client tries out a change of mind, and sees what it would undo before they ask for it.
import router
import widgets/tabs
import ../../share/loops { Loop, no_room_for_a_wish }
import ../../share/prices { Option }
import ../../share/quotes { Quote }
import ../../share/stages { StageCount }
import ../../share/writing { Note }
import ../../src/changes
import ../../src/commissions { Details }
import ../../src/wishes
import ./form_fields { ReasonField, WordsField }
import ./layout { Shell }
import ./money { dollars }
import ./notice { Notice }
import ./picker { Picker, WishDropper }
import ./quote_view { QuoteView, reopened_text }
import ./watches { form_watch }

table Way  | title: Str {
  listed   | "From the list"
  in_words | "In your own words"
}

view ChangeScreen(id: Text) at "/commissions/{id}/change" in Shell {
  live details = await Server.commissions.one(id)
  var way = Way.listed

  <title>"Ask for a change"</title>
  <header>
    <hgroup>
      <h1>"Ask for a change"</h1>
      <p>"Nothing changes until you and the animator have both agreed to a quote."</p>
    </hgroup>
    <a class="button" href="/commissions/{id}">"Back to the commission"</a>
  </header>

  // The picks start from the loop's choices, so they have to start over when those change.
  <Ways details={@details} way={edit @way} key={@details.changes.size}/>
}

// What has been entered under each tab.
data Picks { chosen: Map<Int, Int>, dropped: List<Int> = [], reason: Text = "" }
data Wording { words: Text = "", reason: Text = "" }

// The entries and the watch are kept here, since a tab's form goes away while the other is showing.
view Ways(details: Details, edit way: Way) {
  var picks = Picks { chosen: details.animation.chosen() }
  var wording = Wording {}
  var finished_at_first = details.summary.finished
  live watch = form_watch(details.summary.finished)

  if details.may.has(:ask_for_change) {
    <tabs.Tabs
      id="ways"
      aria-label="Ways to ask"
      items={Way.all}
      selected={@way}
      on.select={@way = value}
    >
      view label(tab) { {tab.title} }
    </tabs.Tabs>
    <tabs.Panel id="ways">
      match @way {
        :listed => <ChangeForm
          details={details}
          picks={edit @picks}
          finished_at_first={@finished_at_first}
          watch={@watch}
        />
        :in_words if details.may.has(:ask_in_words) => <WordsForm
          id={details.summary.id}
          wording={edit @wording}
        />
        :in_words => <p class="alert">{no_room_for_a_wish}</p>
      }
    </tabs.Panel>
  } else {
    <Notice
      title="You can't ask for a change right now"
      text="A client can ask for one change at a time, once the animator has taken their order."
    />
  }
}

view WordsForm(id: Text, edit wording: Wording) {
  <form
    on.submit={
      await Server.wishes.ask(id, form)
      router.push("/commissions/{id}")
    }
  >
    <WordsField placeholder="Give her a hat" value={edit @wording.words}/>
    <ReasonField value={edit @wording.reason}/>
    <p class="muted">
      "The animator will say which stage it affects and what it adds. You'll see that quote before you decide."
    </p>
    <button class="primary">"Ask for an offer"</button>
  </form>
}

// `dropped` has the ids of the wishes to leave out.
fn quote_for(details: Details, chosen: Map<Int, Int>, dropped: [Int] = []) -> Quote {
  kept = details.animation.wishes.filter(wish => not dropped.has(wish.id))
  wanted = Loop { ..Loop.choose(details.prices, chosen), wishes: kept }
  Quote { was: details.animation, wanted, finished: details.summary.finished }
}

view ChangeForm(
  details: Details,
  edit picks: Picks,
  finished_at_first: Int,
  watch: form_watch<StageCount>,
) {
  live quote = quote_for(details, @picks.chosen, dropped: @picks.dropped)

  fn ask(reason: Note) {
    id = copy details.summary.id
    await watch.press_on(@quote, seen => await Server.changes.ask(id, seen, reason))
    router.push("/commissions/{id}")
  }

  // allow(unchecked-edit): the fields that are sent start blank.
  <form class="with-aside" on.submit={await ask(form)}>
    <div class="stack roomy">
      <Picker prices={details.prices} chosen={edit @picks.chosen} current={details.animation}>
        view hint(option) { <RedoHint details={details} option={option}/> }
      </Picker>
      if not details.animation.wishes.is_empty() {
        <WishDropper wishes={details.animation.wishes} dropped={edit @picks.dropped}/>
      }
      <ReasonField value={edit @picks.reason}/>
    </div>
    <aside class="card stack sticky">
      <h2>"Your quote"</h2>
      if details.summary.finished > finished_at_first {
        <p class="alert warning" role="status">
          "Another stage has just been finished, so this is a new quote."
        </p>
      }
      if @quote.affected() is none {
        <p class="muted">
          "Pick something different to see which stages would reopen, and the price."
        </p>
      } else {
        <QuoteView quote={@quote} total={details.summary.total}/>
      }
      <button class="primary" disabled={@quote.affected() is none}>"Confirm quote"</button>
      <small class="muted">
        "If another stage is finished before this is accepted, you'll get a new quote."
      </small>
    </aside>
  </form>
}

// Says what it would cost in redone work to change just this option, whichever choice is picked.
view RedoHint(details: Details, option: Option) {
  if quote_for_any_change(details, option) is some(quote) {
    if quote.reopened().is_empty() {
      <span class="badge success hint">"Nothing to redo"</span>
    } else {
      <span class="badge warning hint">
        "Plus {dollars(quote.redo_charge())} to redo {reopened_text(quote)}"
      </span>
    }
  }
}

fn quote_for_any_change(details: Details, option: Option) -> Quote? {
  var chosen = details.animation.chosen()
  other = try option.choices.first_where(choice => chosen.get(option.id) != choice.id)
  chosen[option.id] = other.id
  quote_for(details, chosen)
}
