// What a visitor sees: the shop, its prices and a way in.
import icons { Icon }
import ../../share/prices { Option, PriceList, full_extra }
import ../../share/stages { Stage }
import ../../src/shop { Front }
import ./film { Film, Frame, StageTag }
import ./money { dollars, signed_dollars }
import ./sign_in { SignInForm }

pub view Welcome() {
  live loaded = Server.shop.front()

  <main class="flow">
    <div class="hero">
      <div class="stack">
        <p class="wordmark"><Icon name={icons.clapperboard}/>"Retake"</p>
        if @loaded is some(front) {
          <h1>{front.shop.name}</h1>
          <p class="lead">{front.shop.about}</p>
          <p><Availability front={front}/></p>
        }
        <p class="muted">
          "Change your mind whenever you like. You only pay to redo work that's already finished, and you always see the price first."
        </p>
      </div>
      <SignInForm/>
    </div>
    if @loaded is some(front) { <PriceGuide prices={front.shop.prices}/> }
  </main>
}

pub view Availability(front: Front) {
  if not front.shop.is_open {
    <span class="badge">"Closed for now"</span>
  } else if front.free_slots == 0 {
    <span class="badge warning">"Every slot is taken"</span>
  } else {
    <span class="badge success">"Open · {front.free_slots} of {front.shop.slots} slots free"</span>
  }
}

pub view PriceGuide(prices: PriceList) {
  <Film>
    for stage in Stage.all key stage {
      <Frame stage={stage}>
        <span class="caption">"from {dollars(prices.base.of_stage(stage))}"</span>
      </Frame>
    }
  </Film>
  <div class="price-cards">
    for option in prices.options { <PriceCard option={option}/> }
  </div>
}

view PriceCard(option: Option) {
  <div class="card stack price-card">
    <div class="row">
      <h3>{option.name}</h3>
      <StageTag stage={option.stage} class="end"/>
    </div>
    <dl class="receipt">
      for choice in option.choices {
        extra = full_extra(choice.extra, option.stage)
        <div>
          <dt>{choice.label}</dt>
          <dd class="amount">
            if extra == 0 { "included" } else { {signed_dollars(extra)} }
          </dd>
        </div>
      }
    </dl>
  </div>
}
