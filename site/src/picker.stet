// A row of choices for each option. Ordering and asking for a change both use it.
import ../../share/loops { Loop, Wish }
import ../../share/prices { Choice, Option, PriceList, full_extra }
import ./film { StageTag }
import ./money { signed_dollars }
import ./typed { isolated, quoted }

// `chosen` has a choice's id under its option's id. `current` is the loop that's being changed.
// `hint` is drawn beside an option's name.
pub view Picker(
  prices: PriceList,
  edit chosen: Map<Int, Int>,
  current: read Loop? = none,
  hint: view(Option),
) {
  live picked = Loop.choose(prices, @chosen).chosen()

  for option in prices.options {
    <fieldset class="picker">
      <legend>{isolated(option.name)} <StageTag stage={option.stage}/> hint(option)</legend>
      <div class="tiles">
        for choice in option.choices {
          <label class="tile">
            <input
              type="radio"
              name="option-{option.id}"
              aria-label="{option.name}: {choice.label}"
              checked={@picked.get(option.id) == choice.id}
              on.change={@chosen[option.id] = choice.id}
            />
            <span>
              {isolated(choice.label)} <small>{price_note(option, choice, current)}</small>
            </span>
          </label>
        }
      </div>
    </fieldset>
  }
}

// `dropped` has the ids of the wishes that are ticked.
pub view WishDropper(wishes: [Wish], edit dropped: List<Int>) {
  <fieldset class="picker">
    <legend>"Drop a change in your own words"</legend>
    <div class="tiles">
      for wish in wishes {
        <label class="tile">
          <input
            type="checkbox"
            aria-label="Drop “{wish.words}”"
            checked={@dropped.has(wish.id)}
            on.change={
              if checked { @dropped.push(wish.id) } else { @dropped.retain(id => id != wish.id) }
            }
          />
          <span>
            "{quoted(wish.words)} "
            <StageTag stage={wish.stage}/>
            <small>{signed_dollars(-full_extra(wish.extra, wish.stage))}</small>
          </span>
        </label>
      }
    </div>
  </fieldset>
}

// While a loop is being changed, each choice's price is compared with the one that it would
// replace.
fn price_note(option: Option, choice: Choice, current: read Loop?) -> Text {
  extra = full_extra(choice.extra, option.stage)
  pick = current?.picks.first_where(it => it.option_id == option.id)
    else return if extra == 0 { "included" } else { signed_dollars(extra) }
  if pick.choice.id == choice.id { return "what you have now" }
  signed_dollars(extra - full_extra(pick.choice.extra, option.stage))
}
