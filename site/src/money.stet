// How amounts are written.
import ../../share/prices { Usd }

// Gives "$12" or "$12.50", with a minus sign in front if it's below zero.
pub fn dollars(amount: Usd) -> Text {
  digits = amount.abs().text().with_commas()
  sign = if amount < 0 { "−" } else { "" }
  "{sign}${digits.strip_suffix(".00") else digits}"
}

// For an amount that's added to another, or taken off it.
pub fn signed_dollars(amount: Usd) -> Text {
  if amount > 0 { "+{dollars(amount)}" } else { dollars(amount) }
}

expect dollars(1200) == "$1,200" and dollars(7.5) == "$7.50" and dollars(-0.05) == "−$0.05"
expect signed_dollars(3) == "+$3" and signed_dollars(0) == "$0" and signed_dollars(-3) == "−$3"
