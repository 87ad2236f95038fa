// Times after a treatment, as a dentist would say them.
import ./spans { Minutes, Span, minutes_per_day, minutes_per_hour }

pub table Unit | length: Int      | noun: Str | short: Str {
  minutes      | 1                | "minute"  | "min"
  hours        | minutes_per_hour | "hour"    | "h"
  days         | minutes_per_day  | "day"     | "d"
}

// The largest unit that's exact, except that dentists say "72 hours" and not "3 days".
pub fn unit_for(time: Minutes) -> Unit {
  claim time % result.length == 0

  if time > 3 * minutes_per_day and time % minutes_per_day == 0 { return :days }
  if time % minutes_per_hour == 0 { :hours } else { :minutes }
}

pub fn length(time: Minutes) -> Text {
  unit = unit_for(time)
  (time / unit.length).with_noun(unit.noun, unit.name)
}

pub fn short_length(time: Minutes) -> Text {
  unit = unit_for(time)
  if time == 0 { "0" } else { "{time / unit.length} {unit.short}" }
}

// Ends a sentence such as "Avoid it …".
pub fn during(span: Span) -> Text {
  if span.from > 0 {
    return "from {length(span.from)} to {length(span.until)} after"
  }

  if span.until == minutes_per_hour {
    "for the first hour"
  } else {
    "for the first {length(span.until)}"
  }
}

expect [1, 90, 60, 4320, 5760, 5820].map(time => length(time))
  == ["1 minute", "90 minutes", "1 hour", "72 hours", "4 days", "97 hours"]

expect during(Span { from: 0, until: 30 }) == "for the first 30 minutes"
expect during(Span { from: 1440, until: 10_080 }) == "from 24 hours to 7 days after"
