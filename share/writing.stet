// What people type about a commission. A form shows the message that follows each `where`.

pub type Title = Text
  where not it.is_blank() and it.char_count() <= 60, "Give it a name of up to 60 characters."

pub type Message = Text
  where not it.is_blank() and it.char_count() <= 2_000, "Write up to 2,000 characters."

pub type Note = Text where it.char_count() <= 2_000, "Keep this to 2,000 characters."

// A change that isn't on the price list, as the client describes it.
pub type Words = Text
  where not it.is_blank() and it.char_count() <= 200, "Describe it in up to 200 characters."

// The art itself is kept elsewhere.
pub type Link = Text
  where is_link(it),
    "Enter a link that starts with https://, followed by up to 500 characters and no spaces."

// What follows https://, in any mix of capitals.
pub fn after_https(text: Str) -> Str? {
  (scheme, rest) = text.cut_text("://")
  if scheme.bytes.equals_no_case_ascii("https") { rest } else { none }
}

fn is_link(text: Str) -> Bool {
  rest = after_https(text) else return false
  1 <= rest.char_count() <= 500 and not rest.has(' ') and not rest.has_controls()
}

expect is_link("https://art.example/cat?take=2")
expect not is_link(each("", "https://", "javascript:alert(1)", "art.example", "https://a b"))
