// One commission, as its client, the animator or a guardian sees it.
import icons { Icon }
import locale
import widgets/dialog
import ../../share/stages { Stage }
import ../../src/commissions { Details }
import ../../src/conversation
import ../../src/orders { LastBill }
import ./bill { Bill }
import ./film { Film, Frame, StageTag }
import ./layout { Shell }
import ./links { OutsideLink, address_of }
import ./money { dollars }
import ./next_step { NextStep }
import ./phases { PhaseBadge, stage_state }
import ./quote_view { WishView }
import ./timeline { Timeline }
import ./typed { isolated, quoted }
import ./waiting_change { WaitingChange }
import ./watches { commission_watch }

view CommissionScreen(id: Text) at "/commissions/{id}" in Shell {
  live details = await Server.commissions.one(id)
  live entries = await Server.conversation.entries(id)
  live summary = @details.summary
  live watch = commission_watch(@details)

  <title>{@summary.title}</title>
  <header>
    <hgroup>
      <h1>{@summary.title}</h1>
      <p>"Ordered by {isolated(@summary.client)} on {locale.date_time(@summary.placed)}"</p>
    </hgroup>
    <PhaseBadge phase={@summary.phase}/>
  </header>
  <div class="with-aside commission">
    <Progress details={@details}/>
    <div class="stack decisions">
      if @details.request is some(request) {
        <WaitingChange details={@details} request={request} watch={@watch}/>
      }
      <NextStep details={@details} watch={@watch}/>
    </div>
    <aside class="stack">
      <LoopCard details={@details}/>
      <Bill details={@details} watch={@watch}/>
      if @details.may.has(:cancel) { <CancelButton details={@details} watch={@watch}/> }
    </aside>
    <Timeline id={id} entries={@entries} may_write={@details.may.has(:write)}/>
  </div>
}

view Progress(details: Details) {
  <Film class="compact progress">
    for stage in Stage.all key stage {
      state = stage_state(details.summary, stage)
      <Frame stage={stage} class="is-{state.name}">
        <span class="caption state">
          if state is :approved { <Icon name={icons.check}/> }
          {state.title}
        </span>
        if details.deliveries.get(Int(stage))?.link is some(link)
            and address_of(link) is some(address) {
          <a class="caption" href={address} target="_blank" rel="noopener noreferrer">
            "See {stage.in_a_sentence()}"
          </a>
        }
      </Frame>
    }
  </Film>
}

view LoopCard(details: Details) {
  <div class="card stack">
    <h2>"The loop"</h2>
    <p class="written">{details.brief.idea}</p>
    if details.brief.reference is some(link) { <OutsideLink link={link} label="References"/> }
    <dl class="receipt picks">
      for pick in details.animation.picks key pick.option_id {
        <div>
          <dt>"{isolated(pick.option)} " <StageTag stage={pick.stage}/></dt>
          <dd>{pick.choice.label}</dd>
        </div>
      }
    </dl>
    for wish in details.animation.wishes { <WishView wish={wish}/> }
    if details.may.has(:ask_for_change) {
      <a class="button" href="/commissions/{details.summary.id}/change">
        <Icon name={icons.rotate_ccw}/>
        "Ask for a change"
      </a>
    }
  </div>
}

view CancelButton(details: Details, watch: commission_watch) {
  fn ask_and_cancel() {
    bill = await Server.orders.bill_if_canceled(details.summary.id)
    is_sure = await dialog.confirm(
      "Cancel {quoted(details.summary.title)} for good?",
      detail: cost_of_canceling(details, bill),
      accept: "Yes, cancel it",
      decline: "Keep it",
      is_destructive: true,
    )

    if is_sure {
      await watch.press(:cancel, seen => await Server.orders.cancel(seen, bill))
    }
  }

  <button class="ghost" on.click={await ask_and_cancel()}>"Cancel commission"</button>
}

fn cost_of_canceling(details: Details, bill: LastBill) -> Text {
  if bill.left_off is some(stage) {
    "The bill will be {dollars(bill.total)}, with {stage.in_a_sentence()} left off, since it isn't approved and was marked done less than 7 days ago."
  } else if details.summary.finished == 0 and bill.total == 0 {
    "No stage is finished, so it costs nothing."
  } else {
    "The bill will be {dollars(bill.total)}, for the work that's been finished."
  }
}
