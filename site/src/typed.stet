// How text that someone has typed goes into a line with the app's own. Text that's alone in its
// block needs none of this.

const start_isolate = "\u{2068}"  // Its direction is that of its first letter.
const end_isolate = "\u{2069}"

// Keeps the text from changing the order of what's around it. `<bdi>` wouldn't do, since the text
// could close that isolate itself, or leave one of its own open.
pub fn isolated(typed: Str) -> Text {
  needs_isolate = typed.chars.any(runs_right_to_left)
  var shown = ""
  for c in typed.chars {
    if sets_direction(c) { continue }
    if needs_isolate and ends_paragraph(c) {
      shown.add("{end_isolate}{c}{start_isolate}")  // No isolate outlasts its paragraph.
    } else {
      shown.push_char(c)
    }
  }

  if needs_isolate { "{start_isolate}{shown}{end_isolate}" } else { shown }
}

pub fn quoted(typed: Str) -> Text { "“{isolated(typed)}”" }

// These begin or end an embedding, an override or an isolate. They're invisible.
fn sets_direction(c: Char) -> Bool { c is '\u{202a}'..='\u{202e}' | '\u{2066}'..='\u{2069}' }

// The ranges that Unicode keeps for such scripts, and the right-to-left mark.
fn runs_right_to_left(c: Char) -> Bool {
  c is '\u{590}'..='\u{8ff}' | '\u{200f}' | '\u{fb1d}'..='\u{fdff}' | '\u{fe70}'..='\u{feff}'
    | '\u{10800}'..='\u{10fff}' | '\u{1e800}'..='\u{1efff}'
}

fn ends_paragraph(c: Char) -> Bool {
  c is '\n' | '\r' | '\u{1c}'..='\u{1e}' | '\u{85}' | '\u{2029}'
}
