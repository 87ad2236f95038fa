// Lengths of time in words.
import ./lengths { Amount, Length }
import ./spans { Minutes, Span, minutes_per_day, minutes_per_hour }
import ./visits { Gap }

// A dentist chooses round lengths, which suit one unit. The gaps between visits make odd ones.
pub type Style = one_unit | mixed

fn parts_of(time: Minutes, style: Style) -> List<Length> {
  if style is :mixed and time > 0 { nonzero(lengths.mixed(time)) } else { [Length(time)] }
}

fn nonzero(parts: [Length]) -> List<Length> { parts.filter(it => it.amount > 0) }

fn in_words(parts: [Length]) -> List<Text> {
  parts.map(it => Text("{it.amount.with_commas()} {it.noun()}"))
}

// An amount for each unit, as in "5 hours" and "30 minutes".
pub fn length_parts(time: Minutes, style: Style) -> List<Text> { in_words(parts_of(time, style)) }

pub fn length(time: Minutes, style: Style = :one_unit) -> Text {
  length_parts(time, style).join(" ")
}

// Unlike an instruction, a gap may be longer than a year.
pub fn gap_length(gap: Gap) -> Text { in_words(nonzero(lengths.mixed(gap))).join(" ") }

// How far a finishing time is from the clock. This is about a slip in a date or a time, and not
// about healing, so its days begin at 24 hours, where they show that the date is wrong.
pub fn clock_difference(minutes: Amount) -> Text {
  in_words(nonzero(lengths.in_each_unit(minutes))).join(" and ")
}

// The parts of a length for a chart, as in "5 h" and "30 min".
pub fn short_length(time: Minutes, style: Style = :one_unit) -> List<Text> {
  if time == 0 { return ["0"] }
  parts_of(time, style).map(it => Text("{it.amount} {it.unit.short}"))
}

// Ends a sentence such as "Avoid it …".
pub fn during(span: Span, style: Style = :one_unit) -> Text {
  until = length(span.until, style: style)
  if span.from > 0 {
    return "from {length(span.from, style: style)} to {until} after"
  }

  if span.until == minutes_per_hour { "for the first hour" } else { "for the first {until}" }
}

// Says which visit something comes from.
pub fn visit(gap: Gap) -> Text {
  if gap == 0 { "this visit" } else { "{gap_length(gap)} earlier" }
}

expect [1, 90, 60, 4320, 5760, 5820].map(time => length(time))
  == ["1 minute", "90 minutes", "1 hour", "72 hours", "4 days", "97 hours"]

expect during(Span { from: 0, until: 30 }) == "for the first 30 minutes"
expect during(Span { from: 1440, until: 10_080 }) == "from 24 hours to 7 days after"

expect [1, 90, 330, 1440, 4319, 4320, 4321, 5820, 16_170].map(time => length(time, style: :mixed))
  == [
    "1 minute",
    "1 hour 30 minutes",
    "5 hours 30 minutes",
    "24 hours",
    "71 hours 59 minutes",
    "72 hours",
    "3 days 1 minute",
    "4 days 1 hour",
    "11 days 5 hours 30 minutes",
  ]

expect short_length(330) == ["330 min"] and short_length(330, style: :mixed) == ["5 h", "30 min"]
expect visit(400 * minutes_per_day + 1) == "400 days 1 minute earlier"

expect [61, 720, 1440, 1501, 3000].map(it => clock_difference(it)) == [
  "1 hour and 1 minute",
  "12 hours",
  "1 day",
  "1 day and 1 hour and 1 minute",
  "2 days and 2 hours",
]
