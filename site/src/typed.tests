import unicode

// A character of each kind that Unicode's rules for direction tell apart.
table Kind        | char: Char {
  latin           | 'a'
  digit           | '1'
  space           | ' '
  hebrew          | 'ש'
  arabic_digit    | '٣'
  mark            | '\u{200f}'
  embedding       | '\u{202b}'
  end_embedding   | '\u{202c}'
  override        | '\u{202e}'
  isolate         | '\u{2067}'
  end_isolate     | '\u{2069}'
  line_break      | '\n'
  paragraph_break | '\u{2029}'
}

test "whatever is typed, it's all shown, and nothing that has a direction gets out" (
  kinds: List<Kind>,
) {
  var typed = "", wanted = ""
  for kind in kinds {
    typed.push_char(kind.char)
    if kind is not :embedding | :end_embedding | :override | :isolate | :end_isolate {
      wanted.push_char(kind.char)
    }
  }

  var is_inside = false, shown = ""
  for c in isolated(typed).chars {
    match c {
      '\u{2068}' | '\u{2069}' => {
        expect is_inside == (c == '\u{2069}')
        is_inside = not is_inside
        continue
      }
      'ש' | '٣' | '\u{200f}' => expect is_inside
      '\n' | '\u{2029}' => expect not is_inside
      else => {}
    }

    shown.push_char(c)
  }

  expect not is_inside and shown == wanted
}

test "every letter of a right-to-left script is isolated" {
  script = each("Hebrew", "Arabic", "Syriac", "Thaana", "Nko", "Samaritan", "Phoenician", "Adlam")
  ranges = unicode.property_ranges(script) else panic("there's no such script")
  for range in ranges.chunks(2) {
    for code in range[0]..=range[1] {
      letter = Char.of(code) else panic("a script has only characters")
      expect isolated("{letter}") == "\u{2068}{letter}\u{2069}"
    }
  }
}

expect isolated("Zoë 猫 🎩") == "Zoë 猫 🎩"
