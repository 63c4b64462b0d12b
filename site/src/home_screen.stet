// The first screen, for someone who is signed in.
import ../../src/shop
import ./layout { Shell }
import ./welcome { PriceGuide }

view Home() at "/" in Shell {
  live front = await Server.shop.front()

  <h1>{@front.shop.name}</h1>
  <PriceGuide prices={@front.shop.prices}/>
}
