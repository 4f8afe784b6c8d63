// What people type in. A form shows the message that follows each `where`.
import calls
import json { Json }
import time
import unicode
import ./direction { shown_name }
import ./name_matching { looks_blank }

// A job's or a cleanup's name, as it was typed. To show one, use `Job.name` or `Heading.name`.
pub type Title = Text
  where not unicode.trim(it).is_empty() and it.char_count() <= 60,
    "Enter a name of up to 60 characters."

// A Title can't refuse these itself, since some were saved that look blank.
pub fn check_shows(title: Str) {
  if looks_blank(title) { fail calls.invalid(blank_message<Title>, field: "title") }
}

// What a type of name says of an empty one. A `where` can't take its message from a constant, so
// this takes it from the `where`, when the program is built.
pub const blank_message<Name: Json + Owned>: Text = refusal_of_empty<Name>()

fn refusal_of_empty<Name: Json + Owned>() -> Text {
  _ = json.decode<Name>(`""`) catch error { return "{error.reason}" }
  panic("a name can't be empty")
}

// A cleanup's name, and the day that it's planned for.
pub data Heading { title: Title, day: time.Date? }

pub fn Heading.name(self) -> Text { shown_name(@title) }
