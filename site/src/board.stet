// The queue, with a column for new orders and one for each stage.
import ../../share/stages { Stage }
import ../../src/commissions { Summary }
import ../../src/shop { Front }
import ./film { StageArt }
import ./money { dollars }
import ./phases { ChangeBadge }
import ./typed { isolated }
import ./welcome { Availability }

// `queued` is in the queue's order.
pub view Board(front: Front, queued: List<Summary>, may_edit_shop: Bool) {
  live to_answer =
    queued.count(it => it.phase is :requested or it.change is some(:needs_answer | :needs_offer))

  <title>"The queue"</title>
  <header>
    <hgroup><h1>"The queue"</h1><p>{front.shop.name}</p></hgroup>
    <Availability front={front}/>
  </header>
  if may_edit_shop and not front.shop.is_open {
    <p class="alert">
      <span>
        "Nobody can order while your shop is closed. "
        <a href="/shop">"Check your prices and open it"</a>
      </span>
    </p>
  }
  <dl class="stats">
    <div><dt>"To answer"</dt><dd>{@to_answer}</dd></div>
    <div><dt>"To draw"</dt><dd>{queued.count(it => it.phase is :drawing(_))}</dd></div>
    <div><dt>"Awaiting approval"</dt><dd>{queued.count(it => it.phase is :reviewing(_))}</dd></div>
    <div><dt>"The queue is worth"</dt><dd>{dollars(queued.sum(it => it.total))}</dd></div>
  </dl>
  <div class="board">
    <Lane queued={queued} stage={none}/>
    for stage in Stage.all key stage { <Lane queued={queued} stage={stage}/> }
  </div>
}

// A new order isn't at any stage yet. A complete loop is only here while a change is waiting.
fn lane_of(summary: Summary) -> Stage? {
  match summary.phase {
    :drawing(stage) | :reviewing(stage) => stage
    :complete => :color
    else => none
  }
}

view Lane(queued: List<Summary>, stage: Stage?) {
  live is_empty = not queued.any(summary => lane_of(summary) == stage)

  <div class="lane lane-{stage?.name else "new"}">
    <h2>
      if stage is some(pictured) {
        <span class="thumbnail"><StageArt stage={pictured}/></span>
      }
      {stage?.title else "New orders"}
    </h2>
    for i, summary in queued if lane_of(summary) == stage {
      <Ticket summary={summary} number={i + 1}/>
    }
    if @is_empty { <p class="muted nothing">"Nothing here"</p> }
  </div>
}

view Ticket(summary: Summary, number: Int) {
  <a class="card ticket" href="/commissions/{summary.id}" aria-label={summary.title}>
    <strong>{summary.title}</strong>
    <small class="muted">"#{number} · {isolated(summary.client)} · {dollars(summary.total)}"</small>
    match summary.phase {
      :requested => <span class="badge warning">"Needs an answer"</span>
      :reviewing(_) => <span class="badge">"Awaiting approval"</span>
      :complete => <span class="badge success">"Complete"</span>
      else => <span class="badge primary">"To draw"</span>
    }
    <ChangeBadge summary={summary}/>
  </a>
}
