// How the names of treatments and activities are tidied and compared.
import text_search
import unicode

// Trims a name, and leaves one space between its words.
pub fn tidy(name: Str) -> Text {
  var tidied = ""
  for char in unicode.trim(name).chars {
    if not char.is_space() {
      tidied.push_char(char)
    } else if not tidied.ends_with(" ") {
      tidied.add(" ")
    }
  }

  tidied
}

// Two treatments' names have the same key if they differ only in capitals or extra spaces.
pub fn key(name: Str) -> Text { unicode.name_key(tidy(name)) }

// Two names are for the same activity if they differ only in capitals, spaces, hyphens, dashes or
// invisible characters. But a gap between two digits counts, since "1-2 tablets" aren't 12.
pub fn activity_key(name: Str) -> Text {
  var kept = "", follows_digit = false, follows_gap = false
  for char in name.chars {
    if char.is_space() or char == blank_braille_cell or is_dash(char) {
      follows_gap = true
    } else if not is_invisible(char) {
      is_digit = unicode.is_digit(char)
      if is_digit and follows_digit and follows_gap { kept.add(" ") }
      kept.push_char(char)
      follows_digit = is_digit
      follows_gap = false
    }
  }

  unicode.name_key(kept)
}

pub fn is_same_activity(a: Str, b: Str) -> Bool { a == b or activity_key(a) == activity_key(b) }

// Whether what has been typed so far is part of an activity's name, however either is spelled.
pub fn activity_contains(name: Str, typed: Str) -> Bool {
  text_search.contains(activity_key(name), activity_key(typed))
}

// Unicode files the hyphen bullet, the swung dash and the minus signs under other categories.
fn is_dash(char: Char) -> Bool {
  unicode.category(char) is :dash_punctuation or char is '⁃' | '⁓' | '−' | '⁻' | '₋'
}

// Unicode calls this a symbol, but it looks just like a space.
const blank_braille_cell: Char = '\u{2800}'

// Browsers also draw nothing for the marks that pasted text has for an annotation or a picture.
fn is_invisible(char: Char) -> Bool {
  unicode.is_default_ignorable(char)
    or unicode.category(char) is :control
    or char is '\u{fff9}'..='\u{fffc}'
}

pub fn is_valid(name: Str) -> Bool {
  not unicode.trim(name).is_empty() and name.char_count() <= 60
}

expect tidy(" Hot \u{a0} drinks\n") == "Hot drinks"
expect key("HOT  drinks") == key("Hot drinks") and key("Hot drink") != key("Hot drinks")
expect not is_valid(each("", " ", "\u{a0}", "a".repeat(61)))
