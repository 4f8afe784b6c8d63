// What people type in. A form shows the message that follows each `where`.
import time
import unicode

pub type Title = Text
  where not unicode.trim(it).is_empty() and it.char_count() <= 60,
    "Enter a name of up to 60 characters."

// A cleanup's name, and the day that it's planned for.
pub data Heading { title: Title, day: time.Date? }
