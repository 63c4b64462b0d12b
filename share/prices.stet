// The animator's price list, and what a loop that's picked from it costs. The page and the server
// both use this, so they can't disagree about a price.
import ./stages { Stage }

pub type Usd = Decimal(2)

// A form shows the message that follows each `where`.
pub type Price = Usd where 0 <= it <= 1_000, "Enter a price from 0 to 1,000."

pub type Label = Text
  where not it.is_blank() and it.char_count() <= 40, "Enter up to 40 characters."

// `extra` is added to the option's stage, and again to each later one.
pub data Choice { key id: Int, label: Label, extra: Price }

pub type Choices = List<Choice>
  where 1 <= it.size <= 8 and are_distinct(it.map(choice => choice.id)),
    "An option needs 1 to 8 different choices."

// `stage` is where the option is settled.
pub data Option { key id: Int, name: Label, stage: Stage, choices: Choices }

pub type Options = List<Option>
  where it.size <= 8 and are_distinct(it.map(option => option.id)),
    "You can offer up to 8 different options."

fn are_distinct(ids: [Int]) -> Bool { ids.all(id => ids.count(other => other == id) == 1) }

// What each stage costs before any extras.
pub data BasePrices { sketch: Price, motion: Price, lines: Price, color: Price }

pub data PriceList { base: BasePrices, options: Options }

pub fn BasePrices.of_stage(self, stage: Stage) -> Price {
  match stage {
    :sketch => @sketch
    :motion => @motion
    :lines => @lines
    :color => @color
  }
}

// What a choice adds to a whole loop.
pub fn full_extra(extra: Price, settled_at: Stage) -> Usd {
  claim result.units == extra.units * (4 - Int(settled_at))

  Usd(extra) * Stage.all.count(stage => stage.builds_on(settled_at))
}

expect full_extra(3, :sketch) == 12 and full_extra(2.50, :lines) == 5
