test is_same_activity {
  "Salt-water rinses", "SALT WATER\u{a0}RINSES" => true
  "Café", "Cafe\u{200b}\u{301}"                 => true
  "1-2 tablets", "1 – 2tablets"                 => true
  "1-2 tablets", "1\u{200b} \u{200b}2 tablets"  => true
  "12 tablets", "1\u{ad}2 tablets"              => true
  "12 tablets", "1-2 tablets"                   => false
  "١٢", "١-٢"                                   => false
  "1-23", "12-3"                                => false
  "1.5 ml", "15 ml"                             => false
  "Rinse", "Rinse."                             => false
  "Baby's bottle", "Baby’s bottle"              => false
  "Rinse", "Rinses"                             => false
  "Sıcak içecek", "SICAK İÇECEK"                => false
  "Café", "Cafe"                                => false
}

test activity_contains {
  "Salt-water rinses", ""           => true
  "Salt-water rinses", "salt wat"   => true
  "Salt-water rinses", "WATERRINSE" => true
  "Taking 1-2 tablets", "1 –"       => true
  "Taking 1-2 tablets", "12"        => false
}

test "everything that Unicode calls a dash is one" {
  for range in (unicode.property_ranges("Dash") else panic("it's a property")).chunks(2) {
    for code in range[0]..=range[1] { expect Char.of(u32(code)) is some(char) and is_dash(char) }
  }
}

// These format characters are drawn, as signs before a number or among hieroglyphs.
fn is_drawn_format(code: Int) -> Bool {
  code is 0x600..=0x605 | 0x6dd | 0x70f | 0x890 | 0x891 | 0x8e2 | 0x110bd | 0x110cd
    | 0x13430..=0x1343f
}

// Chromium was given each assigned character below U+1FC00, and left no ink for these symbols.
const blank_symbols: List<Char> = ['\u{2800}', '\u{fffc}']

test "no character that leaves no ink makes another activity" {
  for code in 0..=0x10ffff {
    char = Char.of(u32(code)) else continue
    leaves_no_ink = match unicode.category(char) {
      :control | :space_separator | :line_separator | :paragraph_separator => true
      :format => not is_drawn_format(code)
      else => blank_symbols.has(char)
    }

    if leaves_no_ink {
      expect activity_key("{char}Mouth{char}wash{char}") == "mouthwash"
    }
  }
}

table Sign | small: Str | capital: Str | is_digit: Bool {
  a        | "a"        | "A"          | false
  accented | "é"        | "E\u{301}"   | false
  one      | "1"        | "1"          | true
  two      | "2"        | "2"          | true
}

table Filler       | typed: Str | is_gap: Bool {
  space            | " "        | true
  tab              | "\t"       | true
  no_break_space   | "\u{a0}"   | true
  braille_blank    | "\u{2800}" | true
  hyphen           | "-"        | true
  no_break_hyphen  | "\u{2011}" | true
  em_dash          | "\u{2014}" | true
  minus            | "\u{2212}" | true
  soft_hyphen      | "\u{ad}"   | false
  zero_width_space | "\u{200b}" | false
  direction_mark   | "\u{200e}" | false
  byte_order_mark  | "\u{feff}" | false
  placeholder      | "\u{fffc}" | false
  control          | "\u{1f}"   | false
}

data Stroke { before: List<Filler>, sign: Sign, is_capital: Bool }

test "a key has a name's signs, and its gaps between digits, and nothing else" (
  strokes: List<Stroke>,
  trailing: List<Filler>,
) {
  var typed = "", plain = ""
  for i, stroke in strokes {
    for filler in stroke.before { typed.add(filler.typed) }
    typed.add(if stroke.is_capital { stroke.sign.capital } else { stroke.sign.small })
    are_digits = i > 0 and strokes[i - 1].sign.is_digit and stroke.sign.is_digit
    if are_digits and stroke.before.any(it => it.is_gap) { plain.add(" ") }
    plain.add(stroke.sign.small)
  }

  for filler in trailing { typed.add(filler.typed) }
  expect activity_key(typed) == plain
}
