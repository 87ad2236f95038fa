// Times after a treatment, as a dentist would say them.
import ./spans { Minutes, Span, minutes_per_day, minutes_per_hour }
import ./visits { Gap }

pub table Unit | length: Int      | noun: Str | short: Str {
  minutes      | 1                | "minute"  | "min"
  hours        | minutes_per_hour | "hour"    | "h"
  days         | minutes_per_day  | "day"     | "d"
}

// The largest unit that's exact, except that dentists say "72 hours" and not "3 days".
pub fn unit_for(time: Minutes) -> Unit {
  claim time % result.length == 0

  if time > 3 * minutes_per_day and time % minutes_per_day == 0 { return :days }
  if time % minutes_per_hour == 0 { :hours } else { :minutes }
}

// A dentist chooses round lengths, which suit one unit. The gaps between visits make odd ones.
pub type Style = one_unit | mixed

// A length in days, hours and minutes. As above, days only begin after 72 hours.
pub fn split(time: Gap) -> (Int, Int, Int) {
  claim result.0 * minutes_per_day + result.1 * minutes_per_hour + result.2 == time
  claim 0 <= result.0 and 0 <= result.1 <= 72 and 0 <= result.2 < minutes_per_hour

  days = if time > 3 * minutes_per_day { time / minutes_per_day } else { 0 }
  (days, (time - days * minutes_per_day) / minutes_per_hour, time % minutes_per_hour)
}

fn amounts(time: Minutes, style: Style) -> List<(Int, Unit)> {
  if style is :mixed and time > 0 { return mixed_amounts(time) }
  unit = unit_for(time)
  [(time / unit.length, unit)]
}

fn mixed_amounts(time: Gap) -> List<(Int, Unit)> {
  (days, hours, minutes) = split(time)
  [(days, Unit.days), (hours, Unit.hours), (minutes, Unit.minutes)].filter(it => it.0 > 0)
}

fn in_words(parts: [(Int, Unit)]) -> List<Text> {
  parts.map(((amount, unit)) => amount.with_noun(unit.noun, unit.name))
}

// An amount for each unit, as in "5 hours" and "30 minutes".
pub fn length_parts(time: Minutes, style: Style) -> List<Text> { in_words(amounts(time, style)) }

pub fn length(time: Minutes, style: Style = :one_unit) -> Text {
  length_parts(time, style).join(" ")
}

// Unlike an instruction, a gap may be longer than a year.
pub fn gap_length(gap: Gap) -> Text { in_words(mixed_amounts(gap)).join(" ") }

// The parts of a length for a chart, as in "5 h" and "30 min".
pub fn short_length(time: Minutes, style: Style = :one_unit) -> List<Text> {
  if time == 0 { return ["0"] }
  amounts(time, style).map(((amount, unit)) => Text("{amount} {unit.short}"))
}

// Ends a sentence such as "Avoid it …".
pub fn during(span: Span, style: Style = :one_unit) -> Text {
  until = length(span.until, style: style)
  if span.from > 0 {
    return "from {length(span.from, style: style)} to {until} after"
  }

  if span.until == minutes_per_hour { "for the first hour" } else { "for the first {until}" }
}

// Says which visit something comes from.
pub fn visit(gap: Gap) -> Text {
  if gap == 0 { "this visit" } else { "{gap_length(gap)} earlier" }
}

expect [1, 90, 60, 4320, 5760, 5820].map(time => length(time))
  == ["1 minute", "90 minutes", "1 hour", "72 hours", "4 days", "97 hours"]

expect during(Span { from: 0, until: 30 }) == "for the first 30 minutes"
expect during(Span { from: 1440, until: 10_080 }) == "from 24 hours to 7 days after"

expect [1, 90, 330, 1440, 4319, 4320, 4321, 5820, 16_170].map(time => length(time, style: :mixed))
  == [
    "1 minute",
    "1 hour 30 minutes",
    "5 hours 30 minutes",
    "24 hours",
    "71 hours 59 minutes",
    "72 hours",
    "3 days 1 minute",
    "4 days 1 hour",
    "11 days 5 hours 30 minutes",
  ]

expect short_length(330) == ["330 min"] and short_length(330, style: :mixed) == ["5 h", "30 min"]
expect visit(400 * minutes_per_day + 1) == "400 days 1 minute earlier"
