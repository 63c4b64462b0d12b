// The first screen, for someone who is signed in.
import icons { Icon }
import ../../src/commissions { Summary }
import ../../src/shop
import ./layout { Shell }
import ./money { dollars }
import ./phases { PhaseBadge }
import ./welcome { Availability, PriceGuide }

view Home() at "/" in Shell {
  live front = await Server.shop.front()
  live mine = await Server.commissions.mine()

  <header>
    <hgroup><h1>{@front.shop.name}</h1><p>{@front.shop.about}</p></hgroup>
    <div class="row">
      <Availability front={@front}/>
      if @front.shop.is_open and @front.free_slots > 0 {
        <a class="button primary" href="/order"><Icon name={icons.plus}/>"Order a loop"</a>
      }
    </div>
  </header>
  if @mine.is_empty() {
    <PriceGuide prices={@front.shop.prices}/>
  } else {
    <ul class="list">
      for summary in @mine {
        <li>
          <a href="/commissions/{summary.id}">{summary.title}</a>
          <PhaseBadge phase={summary.phase}/>
          {dollars(summary.total)}
        </li>
      }
    </ul>
  }
}
