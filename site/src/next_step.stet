// Says whose turn it is on a commission, and lets them take it.
import ../../share/stages { Stage }
import ../../share/writing { Link, Note }
import ../../src/commissions { Details }
import ../../src/orders
import ../../src/work
import ./dialogs { NoteDialog }
import ./form_fields { Field }
import ./links { OutsideLink }
import ./money { dollars }
import ./notice { Notice }
import ./typed { isolated }
import ./watches { commission_watch }

pub view NextStep(details: Details, watch: commission_watch) {
  live client = isolated(details.summary.client)

  <div class="card stack next-step">
    match details.summary.phase {
      :requested if details.may.has(:answer_order) => <AnswerOrder details={details} watch={watch}/>
      :requested => <Notice
        title="Waiting for an answer"
        text="The animator will take this order or decline it."
      />
      :drawing(stage) if details.may.has(:finish) => <FinishStage
        details={details}
        stage={stage}
        watch={watch}
        key={stage}
      />
      :drawing(stage) => <Notice
        title="Next up: {stage.title}"
        text="{stage.about}. It will be here to approve once it's done."
      />
      :reviewing(stage) => <ReviewStage details={details} stage={stage} watch={watch}/>
      :complete => <Notice title="That's a wrap!" text="{@client} has approved all four stages."/>
      :declined => <Notice title="This order was declined" text="It costs nothing."/>
      :canceled => <Notice
        title="This commission was canceled"
        text="Only finished work is billed."
      />
    }
  </div>
}

view AnswerOrder(details: Details, watch: commission_watch) {
  var is_declining = false

  <Notice
    title="Will you take this order?"
    text="{isolated(details.summary.client)} would pay {dollars(details.summary.total)} for it."
  />
  <div class="row">
    <button
      class="primary"
      on.click={await watch.press(:answer_order, seen => await Server.orders.take_on(seen))}
    >
      "Take it on"
    </button>
    <button on.click={@is_declining = true}>"Decline"</button>
  </div>
  if @is_declining {
    <NoteDialog
      title="Decline this order?"
      accept="Decline order"
      on.send={await watch.press(:answer_order, seen => await Server.orders.decline(seen, value))}
      on.close={@is_declining = false}
    />
  }
}

view FinishStage(details: Details, stage: Stage, watch: commission_watch) {
  fn finish(link: Link?, note: Note) {
    await watch.press(:finish, seen => await Server.work.finish(seen, link, note))
  }

  <Notice
    title="Next up: {stage.title}"
    text="Once it's marked done, {isolated(details.summary.client)} can approve it, and a change that undoes it is charged."
  />
  if details.summary.change is some(:needs_answer) {
    <p class="alert warning">
      "If you mark this done before you answer the change, {isolated(details.summary.client)} has to confirm a new quote."
    </p>
  }
  <form key={stage} on.submit={await finish(form)}>
    <Field
      label="Link to the art (optional)"
      name="link"
      placeholder="https://"
      autocomplete="off"
    />
    <Field label="Note (optional)" name="note" autocomplete="off"/>
    <button class="primary">"Mark {stage.in_a_sentence()} done"</button>
  </form>
}

view ReviewStage(details: Details, stage: Stage, watch: commission_watch) {
  live name = stage.in_a_sentence()

  if details.may.has(:approve) {
    <Notice
      title="The {@name} stage is ready for you"
      text="Have a look, and approve it so that the work can go on. If something's off, send a message."
    />
  } else {
    <Notice
      title="Waiting for {isolated(details.summary.client)}"
      text="The {@name} stage is done, and needs their approval."
    />
  }
  <div class="row">
    if details.may.has(:approve) {
      <button
        class="primary"
        on.click={await watch.press(:approve, seen => await Server.work.approve(seen))}
      >
        "Approve {@name}"
      </button>
    }
    if details.may.has(:unfinish) {
      <button on.click={await watch.press(:unfinish, seen => await Server.work.unfinish(seen))}>
        "Not done after all"
      </button>
    }
    if details.deliveries.get(Int(stage))?.link is some(link) {
      <OutsideLink link={link} label="See it"/>
    }
  </div>
}
