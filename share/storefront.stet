// What the animator says about their shop. Anyone may see all of it.
import json { Json }
import ./prices { BasePrices, Choice, Label, Option, PriceList }

pub type About = Text where it.char_count() <= 500, "Keep this to 500 characters."
pub type Slots = Int where 1 <= it <= 50, "Choose from 1 to 50 slots."

// `slots` is how many commissions the animator will have on the go at once.
pub data Shop { name: Label, about: About, is_open: Bool, slots: Slots, prices: PriceList }

// The page is sent the saved value whole, so never add a private field to it.
pub Shop is Json

// A new server's shop is closed, so that nobody orders at prices that the animator hasn't seen.
pub const suggested_shop = Shop {
  name: "Little Loops",
  about: "Short hand-drawn loops of your characters, for avatars, streams and stickers.",
  is_open: false,
  slots: 5,
  prices: PriceList {
    base: BasePrices { sketch: 6, motion: 12, lines: 10, color: 8 },
    options: [
      Option {
        id: 1,
        name: "Characters",
        stage: :sketch,
        choices: [
          Choice { id: 11, label: "One", extra: 0 },
          Choice { id: 12, label: "Two", extra: 3 },
          Choice { id: 13, label: "Three", extra: 6 },
        ],
      },
      Option {
        id: 2,
        name: "Length",
        stage: :motion,
        choices: [
          Choice { id: 21, label: "2 seconds", extra: 0 },
          Choice { id: 22, label: "4 seconds", extra: 5 },
          Choice { id: 23, label: "6 seconds", extra: 9 },
        ],
      },
      Option {
        id: 3,
        name: "Background",
        stage: :lines,
        choices: [
          Choice { id: 31, label: "Transparent", extra: 0 },
          Choice { id: 32, label: "Simple pattern", extra: 2 },
          Choice { id: 33, label: "Full scene", extra: 7 },
        ],
      },
      Option {
        id: 4,
        name: "Shading",
        stage: :color,
        choices: [
          Choice { id: 41, label: "Flat", extra: 0 },
          Choice { id: 42, label: "Cel shaded", extra: 6 },
        ],
      },
    ],
  },
}
