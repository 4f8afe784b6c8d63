import unicode
import ./name_matching { name_key }

test "a name that runs left to right is shown as it was typed, but for its direction controls" {
  for name in ["Bins", " Sink\u{200b}", "Sámi", "掃除", "👩\u{200d}👧", "12 (2)"] {
    expect shown_name(name) == name
  }

  expect shown_name("Flat \u{202e}12\u{202c}") == "Flat 12"
}

test "nothing in a right-to-left name can end its isolate early" {
  expect shown_name("\u{2069}a\u{2029}b\nc\u{85}\u{1c}ד") == "\u{2068}a b c ד\u{2069}"
  expect shown_name("می\u{200c}نا") == "\u{2068}می\u{200c}نا\u{2069}"
}

test "the direction controls are Unicode's, and make no name different" {
  ranges = unicode.property_ranges("Bidi_Control") else panic("no such property")
  for range in ranges.chunks(2) {
    for code in range[0]..=range[1] {
      name = "a{Char(code)}b"
      expect shown_name(name) == "ab" and name_key(name) == name_key("ab")
    }
  }
}
