// A quote: what changes, which stages reopen, and what that adds to the price.
import icons { Icon }
import ../../share/loops { Wish }
import ../../share/prices { Usd }
import ../../share/quotes { Quote }
import ../../share/stages { Stage }
import ./money { dollars, signed_dollars }
import ./receipt { Line }
import ./typed { isolated, quoted }

table Fate | title: Str {
  kept     | "Kept"
  reopens  | "Reopens"
  not_done | "Not done yet"
}

fn fate(quote: Quote, stage: Stage) -> Fate {
  if quote.reopens(stage) { return :reopens }
  if stage.is_among_first(quote.finished) { :kept } else { :not_done }
}

// `total` is the commission's, before the change.
pub view QuoteView(quote: Quote, total: Usd) {
  <div class="stack quote">
    <ul class="swaps">
      for swap in quote.swaps() key swap.was.option_id {
        <li>
          <span class="muted">"{isolated(swap.was.option)}: "</span>
          "{isolated(swap.was.choice.label)} → "
          <strong>{isolated(swap.wanted.choice.label)}</strong>
        </li>
      }
      for wish in quote.dropped_wishes() {
        <li><span class="muted">"Drop: "</span><strong>{quoted(wish.words)}</strong></li>
      }
      for wish in quote.added_wishes() { <li><WishView wish={wish}/></li> }
    </ul>
    <ol class="fates">
      for stage in Stage.all key stage {
        outcome = fate(quote, stage)
        <li class="fate-{outcome.name}">
          match outcome {
            :kept => <Icon name={icons.check}/>
            :reopens => <Icon name={icons.rotate_ccw}/>
            :not_done => <Icon name={icons.circle_dashed}/>
          }
          <strong>"{stage.title} "</strong>
          <small>{outcome.title}</small>
        </li>
      }
    </ol>
    <dl class="receipt">
      for stage in quote.reopened() key stage {
        <Line
          label="Redo {stage.in_a_sentence()}"
          amount={signed_dollars(quote.was.stage_price(stage))}
        />
      }
      if quote.reopened().is_empty() { <Line label="No finished work to redo" amount="$0"/> }
      if quote.difference() != 0 {
        <Line
          label={
            if quote.wanted.wishes == quote.was.wishes {
              "Price difference of the new choice"
            } else {
              "Price difference"
            }
          }
          amount={signed_dollars(quote.difference())}
        />
      }
      <Line
        label={if quote.added_price() < 0 { "Price drops by" } else { "Added price" }}
        amount={dollars(quote.added_price().abs())}
        class="total"
      />
      <Line label="New total" amount={dollars(total + quote.added_price())} class="muted"/>
    </dl>
  </div>
}

pub view WishView(wish: Wish) {
  <div class="wish">
    <strong>"{quoted(wish.words)} "</strong><span class="muted">"From {terms_text(wish)}"</span>
  </div>
}

// The client's reason for a wish that's waiting.
pub view ReasonView(reason: Str) {
  if not reason.is_blank() {
    <p class="written"><span class="muted">"The reason: "</span>{isolated(reason)}</p>
  }
}

// Gives "change Length to 4 seconds, Shading to Flat and drop “Give her a hat”".
pub fn swaps_text(quote: Quote) -> Text {
  swaps = quote.swaps()
    .map(swap => "{isolated(swap.was.option)} to {isolated(swap.wanted.choice.label)}")
    .join(", ")
  drops = quote.dropped_wishes().map(wish => quoted(wish.words)).join(", ")
  if drops.is_empty() { return "change {swaps}" }
  if swaps.is_empty() { "drop {drops}" } else { "change {swaps} and drop {drops}" }
}

// Gives "“Give her a hat” from sketch on, with an extra of $1.50 a stage".
pub fn wishes_text(quote: Quote) -> Text {
  quote.added_wishes().map(wish => "{quoted(wish.words)} from {terms_text(wish)}").join(", ")
}

fn terms_text(wish: Wish) -> Text {
  extra = if wish.extra == 0 { "no extra" } else { "an extra of {dollars(wish.extra)} a stage" }
  "{wish.stage.in_a_sentence()} on, with {extra}"
}

// Gives "motion, clean lines".
pub fn reopened_text(quote: Quote) -> Text {
  quote.reopened().map(stage => stage.in_a_sentence()).join(", ")
}
