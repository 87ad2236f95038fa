// A time after a treatment, as a dentist enters it.
import ./spans { Minutes }
import ./wording { Unit }

pub type Amount = Int where 0 <= it
pub data Length { amount: Amount, unit: Unit = :hours }

pub fn Length.new(time: Minutes) -> Length {
  unit = wording.unit_for(time)
  Length { amount: time / unit.length, unit }
}

pub fn Length.minutes(self) -> Minutes? { Minutes.of(try @amount.checked_mul(@unit.length)) }

pub Length is Shown {
  fn text(self) -> Text {
    "{@amount} {if @amount == 1 { @unit.noun } else { @unit.name }}"
  }
}

// This makes a length one part of a form. Otherwise two dentists' edits would be merged field by
// field, into one's number and the other's unit.
pub Length is FromText {
  misfit = "must be a whole number, from 0 up"

  fn read(text: Str) -> Length? {
    (amount, unit) = try split(text)
    Length { amount: try Amount.of(try amount.trim().to_int()), unit }
  }
}

// A length's number, whether or not it's valid, and its unit.
pub fn split(text: Str) -> (Str, Unit)? {
  (amount, word) = text.cut_last(' ')
  (amount, try Unit.all.first_where(unit => word == unit.name or word == unit.noun))
}
