// Says whose turn it is on a commission, and lets them take it.
import calls
import ../../src/commissions { Details }
import ../../src/orders
import ./layout { NoteDialog }
import ./money { dollars }

pub view NextStep(details: Details) {
  live summary = details.summary

  <div class="card stack next-step">
    match @summary.phase {
      :requested if details.may.has(:answer_order) => <AnswerOrder details={details}/>
      :requested => <Notice title="Waiting for an answer">
        "The animator will take this order or decline it."
      </Notice>
      :drawing(stage) | :reviewing(stage) => <Notice title="{stage.title} is under way">
        {stage.about}
      </Notice>
      :complete => <Notice title="That's a wrap!">"All four stages are approved."</Notice>
      :declined => <Notice title="This order was declined">"It costs nothing."</Notice>
      :canceled => <Notice title="This commission was canceled">
        "Only finished work is billed."
      </Notice>
    }
  </div>
}

view Notice(title: Str, children: view()) {
  <hgroup><h2>{title}</h2><p>children()</p></hgroup>
}

view AnswerOrder(details: Details) {
  live decision = calls.deciding_on(details.version)
  var is_declining = false

  <Notice title="Will you take this order?">
    "{details.summary.client} would pay {dollars(details.summary.total)} for it."
  </Notice>
  <div class="row">
    <button class="primary" on.click={await Server.orders.take_on(@decision.seen)}>
      "Take it on"
    </button>
    <button on.click={@is_declining = true}>"Decline"</button>
  </div>
  if @is_declining {
    <NoteDialog
      title="Decline this order?"
      accept="Decline order"
      on.send={await Server.orders.decline(@decision.seen, value)}
      on.close={@is_declining = false}
    />
  }
}
