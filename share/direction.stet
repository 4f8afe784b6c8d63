// How the name of a job, a cleanup or a person is shown, anywhere but in a box for typing it. It's
// saved as it was typed, which could turn it or the words beside it round.

// This gives text and not a <bdi>, since names also go in questions, refusals, labels and titles.
pub fn shown_name(name: Str) -> Text {
  claim never panics
  claim terminates

  plain = without_controls(name)
  if plain.chars.any(c => runs_right_to_left(c)) { "{isolate}{plain}{end_isolate}" } else { plain }
}

// A browser gives what's between these two its own direction, and orders the rest without it.
const isolate: Char = '\u{2068}'
const end_isolate: Char = '\u{2069}'

pub fn without_controls(name: Str) -> Text {
  var plain = ""
  for c in name.chars {
    if is_separator(c) {
      if c.is_space() { plain.push(' ') }
    } else if not controls_direction(c) {
      plain.push_char(c)
    }
  }

  plain
}

// Unicode's property Bidi_Control. Joiners aren't among them, so emoji and Persian keep theirs.
fn controls_direction(c: Char) -> Bool {
  c is '\u{61c}' | '\u{200e}' | '\u{200f}' | '\u{202a}'..='\u{202e}' | '\u{2066}'..='\u{2069}'
}

// Text is ordered afresh after one of these, even inside an isolate.
fn is_separator(c: Char) -> Bool {
  c is '\t'..='\r' | '\u{1c}'..='\u{1f}' | '\u{85}' | '\u{2029}'
}

// The blocks that Unicode keeps for such scripts, which also have the Arabic digits.
fn runs_right_to_left(c: Char) -> Bool {
  c is '\u{590}'..='\u{8ff}' | '\u{fb1d}'..='\u{fdff}' | '\u{fe70}'..='\u{fefe}'
    | '\u{10800}'..='\u{10fff}' | '\u{1e800}'..='\u{1efff}'
}
