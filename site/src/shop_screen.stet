// Where the animator describes their shop and sets its prices.
import editing { Draft }
import icons { Icon }
import widgets/toasts
import ../../share/prices { BasePrices, Choice, Option, Price, full_extra }
import ../../share/stages { Stage }
import ../../src/shop
import ./form_fields { Field }
import ./layout { Shell }
import ./money { signed_dollars }

view ShopScreen() at "/shop" in Shell {
  live saved = await Server.shop.settings()
  var draft = Draft.of(@saved)

  fn add_option() {
    edit option = @draft.prices.options.add()
    option.id.set(new_id())
    option.stage.set(:sketch)
    add_choice(edit option)
  }

  <title>"Your shop"</title>
  <header>
    <hgroup>
      <h1>"Your shop"</h1>
      <p>"New prices are only for new orders. A commission keeps the ones it was ordered at."</p>
    </hgroup>
  </header>
  <form
    class="shop"
    edits={edit @draft}
    key={1}
    on.submit={
      await Server.shop.save(form)
      toasts.show("Your shop is saved.", kind: :success)
    }
  >
    <div class="card stack">
      <label>
        <input type="checkbox" role="switch" checked={edit @draft.is_open}/>
        "Open for orders"
      </label>
      <div class="fields">
        <Field label="Shop name" value={edit @draft.name} required/>
        <Field label="Commissions at a time" type="number" value={edit @draft.slots} required/>
      </div>
      <div><label>"About your loops" <textarea rows="2" value={edit @draft.about}/></label></div>
    </div>
    <h2>"What each stage costs"</h2>
    <BaseFields base={edit @draft.prices.base}/>
    <hgroup>
      <h2>"Options"</h2>
      <p>
        "Tie each option to the stage where it's settled. An extra is added to that stage and each later one, and changing the option reopens those stages."
      </p>
    </hgroup>
    <div class="options">
      for i, option in @draft.prices.options {
        <OptionFields
          option={edit @draft.prices.options[i]}
          on.remove={_ = @draft.prices.options.remove(i)}
        />
      }
    </div>
    <footer>
      <button class="primary">"Save shop"</button>
      <button type="button" disabled={@draft.prices.options.size >= 8} on.click={add_option()}>
        <Icon name={icons.plus}/>
        "Add an option"
      </button>
    </footer>
  </form>
}

fn new_id() -> Int { Random.below(1 << 50) }

fn add_choice(edit option: Draft<Option>) {
  edit choice = option.choices.add()
  choice.id.set(new_id())
  choice.extra.set(0)
}

view BaseFields(edit base: Draft<BasePrices>) {
  <div class="card fields">
    <StagePriceField stage={:sketch} price={edit @base.sketch}/>
    <StagePriceField stage={:motion} price={edit @base.motion}/>
    <StagePriceField stage={:lines} price={edit @base.lines}/>
    <StagePriceField stage={:color} price={edit @base.color}/>
  </div>
}

view StagePriceField(stage: Stage, edit price: Draft<Price>) {
  <div>
    <label>
      {stage.title}
      <span class="input">
        <span>"$"</span>
        <input aria-label="{stage.title} price" inputmode="decimal" value={edit @price} required/>
      </span>
      <small>{stage.about}</small>
    </label>
  </div>
}

view OptionFields(edit option: Draft<Option>, on.remove) {
  live name = @option.name.text()

  <div class="card stack option">
    <div class="fields">
      <div class="option-name"><Field label="Option" value={edit @option.name} required/></div>
      <label>
        "Settled at"
        <select aria-label="{@name} is settled at" value={edit @option.stage}>
          for stage in Stage.all key stage { <option value={stage.name}>{stage.title}</option> }
        </select>
      </label>
    </div>
    <div class="choice muted" aria-hidden="true">
      <small>"Choice"</small>
      <small>"Extra per stage"</small>
    </div>
    for i, choice in @option.choices {
      <div class="choice">
        <ChoiceFields
          choice={edit @option.choices[i]}
          label="{@name} choice {i + 1}"
          stage={@option.stage.value()}
        />
        <button
          type="button"
          class="ghost icon"
          aria-label="Remove {choice.label.text()} from {@name}"
          disabled={@option.choices.size == 1}
          on.click={_ = @option.choices.remove(i)}
        >
          <Icon name={icons.x}/>
        </button>
      </div>
    }
    <div class="row">
      <button
        type="button"
        class="small"
        aria-label="Add a choice to {@name}"
        disabled={@option.choices.size >= 8}
        on.click={add_choice(edit @option)}
      >
        "Add a choice"
      </button>
      <button
        type="button"
        class="ghost small end"
        aria-label="Remove {@name}"
        on.click={on.remove()}
      >
        "Remove option"
      </button>
    </div>
  </div>
}

view ChoiceFields(edit choice: Draft<Choice>, label: Str, stage: Stage?) {
  <div><input aria-label={label} value={edit @choice.label} required/></div>
  <div>
    <span class="input">
      <span>"$"</span>
      <input aria-label="{label} extra" inputmode="decimal" value={edit @choice.extra} required/>
    </span>
  </div>
  <output class="muted wide-only">
    if @choice.extra.value() is some(extra) and stage is some(settled_at) and extra > 0 {
      "{signed_dollars(full_extra(extra, settled_at))} in all"
    }
  </output>
}
