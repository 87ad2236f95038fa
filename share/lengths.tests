test "a form shows any time exactly" (time: Minutes) { expect Length(time).minutes() == time }

test "a length is read back from its text" (length: Length) {
  expect Length.read("{length}") == length
}

test "a touched length reads the same, but never has a saved length's text" (length: Length) {
  touched = touched_text("{length.amount}", length.unit)
  expect Length.read(touched) == length and touched != "{length}"
}

test "a length has a whole number and a unit" {
  expect Length.read(each("", "14", "days", " days", "-1 days", "1.5 days", "14 weeks")) is none
}
