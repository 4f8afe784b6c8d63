// What people type in. A form shows the message that follows each `where`.
import time
import unicode

pub type Title = Text
  where not unicode.trim(it).is_empty() and it.char_count() <= 60,
    "Enter a name of up to 60 characters."

// Titles have the same key if they differ only in their case or their spacing.
pub fn title_key(title: Str) -> Text { unicode.name_key(unicode.words(title).join(" ")) }

// A cleanup's name, and the day that it's planned for.
pub data Heading { title: Title, day: time.Date? }
