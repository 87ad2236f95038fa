// How the names of treatments and activities are tidied and compared.
import unicode

// Trims a name, and leaves one space between its words.
pub fn tidy(name: Str) -> Text {
  var tidied = ""
  for char in unicode.trim(name).chars {
    if not char.is_space() {
      tidied.push_char(char)
    } else if not tidied.ends_with(" ") {
      tidied.add(" ")
    }
  }

  tidied
}

// Two names that differ only in capitals or spacing have the same key.
pub fn key(name: Str) -> Text { unicode.name_key(tidy(name)) }

pub fn is_valid(name: Str) -> Bool {
  not unicode.trim(name).is_empty() and name.char_count() <= 60
}

expect tidy(" Hot \u{a0} drinks\n") == "Hot drinks"
expect key("HOT  drinks") == key("Hot drinks") and key("Hot drink") != key("Hot drinks")
expect not is_valid(each("", " ", "\u{a0}", "a".repeat(61)))
