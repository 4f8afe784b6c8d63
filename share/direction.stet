// A name as it was typed, and as it's shown. The name of a job, a cleanup or a person is saved as
// it was typed, which could turn it or the words beside it round. So outside a box for typing it,
// it's only shown through this file. The type says which of the two you hold:
// - A `Title`, a `UserName` or a `TypedName` is as typed.
// - A name that's plain Text, such as `Job.name`, `Heading.name` or `Housemate.name`, is as shown.

// A person's saved name. It can't be passed as text until you've said what it's for.
pub type TypedName = distinct Text

pub fn TypedName.shown(self) -> Text { shown_name(Str(self)) }

// An avatar takes its initials from the first characters, so these mustn't be an isolate's.
pub fn TypedName.for_avatar(self) -> Text { without_controls(Str(self)) }

// This gives text and not a <bdi>, since names also go in questions, refusals, labels and titles.
pub fn shown_name(typed: Str) -> Text {
  claim never panics
  claim terminates

  cleaned = without_controls(typed)
  if cleaned.chars.any(c => runs_right_to_left(c)) {
    "{isolate}{cleaned}{end_isolate}"
  } else {
    cleaned
  }
}

// A browser gives what's between these two its own direction, and orders the rest without it.
const isolate: Char = '\u{2068}'
const end_isolate: Char = '\u{2069}'

fn without_controls(typed: Str) -> Text {
  var cleaned = ""
  for c in typed.chars {
    if is_separator(c) {
      if c.is_space() { cleaned.push(' ') }
    } else if not controls_direction(c) {
      cleaned.push_char(c)
    }
  }

  cleaned
}

// Unicode's property Bidi_Control. Joiners aren't among them, so emoji and Persian keep theirs.
fn controls_direction(c: Char) -> Bool {
  c is '\u{61c}' | '\u{200e}' | '\u{200f}' | '\u{202a}'..='\u{202e}' | '\u{2066}'..='\u{2069}'
}

// Text is ordered afresh after one of these, even inside an isolate.
fn is_separator(c: Char) -> Bool {
  c is '\t'..='\r' | '\u{1c}'..='\u{1f}' | '\u{85}' | '\u{2029}'
}

// The blocks that Unicode keeps for such scripts, which also have the Arabic digits.
fn runs_right_to_left(c: Char) -> Bool {
  c is '\u{590}'..='\u{8ff}' | '\u{fb1d}'..='\u{fdff}' | '\u{fe70}'..='\u{fefe}'
    | '\u{10800}'..='\u{10fff}' | '\u{1e800}'..='\u{1efff}'
}
