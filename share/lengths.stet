// A length of time as a number and a unit: which units suit it, and how a form holds it. The
// sentences about one are in wording.stet.
import ./spans { Minutes, minutes_per_day, minutes_per_hour }

pub table Unit | length: Int      | noun: Str | short: Str {
  minutes      | 1                | "minute"  | "min"
  hours        | minutes_per_hour | "hour"    | "h"
  days         | minutes_per_day  | "day"     | "d"
}

pub type Amount = Int where 0 <= it
pub data Length { amount: Amount, unit: Unit = :hours }

pub fn Length.minutes(self) -> Minutes? { Minutes.of(try @amount.checked_mul(@unit.length)) }

// The unit's name, as it follows this amount.
pub fn Length.noun(self) -> Str {
  if @amount == 1 { @unit.noun } else { @unit.name }
}

// ## Choosing units

// Dentists say "72 hours" and not "3 days", so days only begin after that.
const longest_in_hours = 3 * minutes_per_day

// A time in the largest unit that's exact.
pub fn Length.new(time: Minutes) -> Length {
  unit = unit_for(time)
  Length { amount: time / unit.length, unit }
}

fn unit_for(time: Minutes) -> Unit {
  claim time % result.length == 0

  if time > longest_in_hours and time % minutes_per_day == 0 { return :days }
  if time % minutes_per_hour == 0 { :hours } else { :minutes }
}

// A time's days, hours and minutes, as a dentist would count them.
pub fn mixed(time: Amount) -> [Length; 3] {
  claim result[0].amount * minutes_per_day + result[1].amount * minutes_per_hour + result[2].amount
    == time
  claim result[1].amount <= 72 and result[2].amount < minutes_per_hour

  in_each_unit(time, uses_days: time > longest_in_hours)
}

// A time's days, hours and minutes. Without days, the hours go on past 24.
pub fn in_each_unit(time: Amount, uses_days: Bool = true) -> [Length; 3] {
  days = if uses_days { time / minutes_per_day } else { 0 }
  [
    Length { amount: days, unit: :days },
    Length { amount: (time - days * minutes_per_day) / minutes_per_hour, unit: :hours },
    Length { amount: time % minutes_per_hour, unit: :minutes },
  ]
}

// ## In a form

// A form and its calls hold a length as text, such as "1439 minutes". That has to be read back, so
// unlike a sentence it has no commas.
pub Length is Shown {
  fn text(self) -> Text { "{@amount} {@noun()}" }
}

// This makes a length one part of a form. Otherwise two dentists' edits would be merged field by
// field, into one's number and the other's unit.
pub Length is FromText {
  misfit = "must be a whole number, from 0 up"

  fn read(text: Str) -> Length? {
    (amount, unit) = try amount_and_unit(text)
    unmarked = amount.trim()  // This takes off any `touched_mark`.
    Length { amount: try Amount.of(try unmarked.to_int()), unit }
  }
}

// The two halves of a length's text, whether or not the first is a valid number.
pub fn amount_and_unit(text: Str) -> (Str, Unit)? {
  (amount, word) = text.cut_last(' ')
  (amount, try Unit.all.first_where(unit => word == unit.name or word == unit.noun))
}

// A form takes a part whose text is as it began for untouched, and lets a colleague's edit replace
// it. No saved length's text has this after its amount, so one that's changed back still differs.
const touched_mark = " "

// The text for a length that the dentist has touched.
pub fn touched_text(amount: Str, unit: Unit) -> Text { "{amount}{touched_mark} {unit.name}" }
