// Where a client picks their loop, sees its price and orders it.
import router
import ../../share/loops { Loop }
import ../../share/stages { Stage }
import ../../src/commission { Brief }
import ../../src/orders
import ../../src/shop
import ./form_fields { Field }
import ./layout { Shell }
import ./money { dollars }
import ./picker { Picker }
import ./receipt { Line }
import ./watches { form_watch }
import ./welcome { Availability }

view OrderScreen() at "/order" in Shell {
  live front = await Server.shop.front()
  var chosen = Map<Int, Int>()
  live animation = Loop.choose(@front.shop.prices, @chosen)
  live watch = form_watch(@front.shop.prices)

  fn place(brief: Brief) {
    await @watch.press_on(@front.shop.prices, seen => {
      id = await Server.orders.place(seen, @animation, brief)
      router.push("/commissions/{id}")
    })
  }

  <title>"Order a loop"</title>
  <header>
    <hgroup>
      <h1>"Order a loop"</h1>
      <p>"Each option is settled at a stage. Until that stage is done, there's nothing to redo."</p>
    </hgroup>
    <Availability front={@front}/>
  </header>

  // allow(unchecked-edit): the fields that are sent start blank.
  <form class="with-aside" on.submit={await place(form)}>
    <div class="stack roomy">
      <Picker prices={@front.shop.prices} chosen={edit @chosen}/>
      <Field label="Name your loop" name="title" required autocomplete="off"/>
      <div>
        <label>
          "What should happen in it?"
          <textarea name="idea" rows="3" placeholder="Who's in it, and what do they do?" required/>
        </label>
      </div>
      <Field label="Link to references (optional)" name="reference" placeholder="https://"/>
    </div>
    <aside class="card stack sticky">
      <h2>"Your price"</h2>
      <dl class="receipt">
        for stage in Stage.all key stage {
          <Line label={stage.title} amount={dollars(@animation.stage_price(stage))}/>
        }
        <Line label="Total" amount={dollars(@animation.price())} class="total"/>
      </dl>
      <button class="primary" disabled={not @front.shop.is_open or @front.free_slots == 0}>
        "Place order"
      </button>
      <small class="muted">
        "You can cancel at any time before it's complete, and only owe for the work that's finished."
      </small>
    </aside>
  </form>
}
