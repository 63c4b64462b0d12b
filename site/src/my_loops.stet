// A client's commissions, and the prices for another.
import icons { Icon }
import ../../share/stages { Stage }
import ../../src/commissions { Summary }
import ../../src/queue { Place }
import ../../src/shop { Front }
import ./film { StageArt }
import ./money { dollars }
import ./phases { ChangeBadge, PhaseBadge, stage_state }
import ./welcome { Availability, PriceGuide }

pub view MyLoops(front: Front, mine: List<Summary>, places: List<Place>) {
  <header>
    <hgroup><h1>{front.shop.name}</h1><p>{front.shop.about}</p></hgroup>
    <div class="row">
      <Availability front={front}/>
      if mine.any(summary => summary.phase is :requested) {
        <small class="muted">"You can order again once your new order is answered."</small>
      } else if front.shop.is_open and front.free_slots > 0 {
        <a class="button primary" href="/order"><Icon name={icons.plus}/>"Order a loop"</a>
      }
    </div>
  </header>
  if not mine.is_empty() {
    <h2>"Your loops"</h2>
    <div class="loops">
      for summary in mine {
        <LoopTile summary={summary} place={places.first_where(it => it.id == summary.id)?.number}/>
      }
    </div>
    <h2>"Prices for a new loop"</h2>
  }
  <PriceGuide prices={front.shop.prices}/>
}

view LoopTile(summary: Summary, place: Int?) {
  live pictured = Stage.all[min(summary.approved, 3)]

  <a
    class="card loop"
    class.ended={summary.phase is :declined | :canceled}
    href="/commissions/{summary.id}"
    aria-label={summary.title}
  >
    <div class="picture"><StageArt stage={@pictured}/></div>
    <div class="steps" aria-hidden="true">
      for stage in Stage.all key stage {
        <span class="stage-{stage.name} step-{stage_state(summary, stage).name}"></span>
      }
    </div>
    <h3>{summary.title}</h3>
    <p class="muted facts">
      {dollars(summary.total)}
      if place is some(number) { " · number {number} in the queue" }
    </p>
    <div class="row">
      <PhaseBadge phase={summary.phase}/>
      <ChangeBadge summary={summary}/>
    </div>
  </a>
}
