// A character of each size, from one byte to four.
fn any_letter() -> Str { each("a", "é", "猫", "🎩") }

fn in_any_capitals(text: Str) -> Text {
  text.chars.list()
    .map(c => if c is 'a'..='z' and each(false, true) { "{c}".upper_ascii() } else { Text("{c}") })
    .join("")
}

test "a link is https:// in any capitals, and then 1 to 500 characters of any alphabet" {
  (scheme, count) = (each("https://", "http://", "https:/"), each(0, 1, 500, 501))
  link: Text = "{in_any_capitals(scheme)}{any_letter().repeat(count)}"
  expect (Link.of(link) is not none) == (scheme == "https://" and 1 <= count <= 500)
}

test "a link has no space or control character" {
  expect Link.of("{in_any_capitals("https://")}a{each(" ", "\n", "\u{85}")}b") is none
}

test "every other limit counts characters too" {
  (letter, extra) = (any_letter(), each(0, 1))
  fit = [
    Title.of(letter.repeat(60 + extra)) is not none,
    Words.of(letter.repeat(200 + extra)) is not none,
    Message.of(letter.repeat(2_000 + extra)) is not none,
    Note.of(letter.repeat(2_000 + extra)) is not none,
  ]

  expect fit.all(fits => fits == (extra == 0))
}
