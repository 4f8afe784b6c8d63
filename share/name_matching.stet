// Comparing names, by what a reader would see of them.
import unicode
import ./details { Title }

// Names have the same key if they differ only in their case, extra spaces or what doesn't show.
pub fn name_key(name: Str) -> Text {
  claim never panics
  claim terminates

  unicode.name_key(unicode.words(as_it_shows(name)).join(" "))
}

// A rule on every save can't assume that code returns, so this asks. The claims above say that it
// does.
pub spec fn read_alike(one: Title, other: Title) -> Bool {
  if name_key(one) returns key and name_key(other) returns other_key { key == other_key }
}

// Whether a reader would see nothing but space.
pub fn looks_blank(name: Str) -> Bool { unicode.trim(as_it_shows(name)).is_empty() }

fn as_it_shows(name: Str) -> Text {
  var shown = ""
  for c in name.chars {
    if c.is_space() or c == blank_braille_cell {
      shown.push(' ')
    } else if not is_invisible(c) {
      shown.push_char(c)
    }
  }

  shown
}

const blank_braille_cell: Char = '\u{2800}'

fn is_invisible(c: Char) -> Bool {
  marks_an_annotation = c is '\u{fff9}'..='\u{fffb}'
  unicode.is_default_ignorable(c) or unicode.category(c) is :control or marks_an_annotation
}
