pub fn hours(from: Int, until: Int) -> Span { Span { from: from * 60, until: until * 60 } }

test "spans that only touch don't overlap" {
  expect not hours(0, 24).overlaps(hours(24, 48))
  expect hours(0, 24).shared_with(hours(2, 48)) == hours(2, 24)
}

test "a cut may leave both ends, one or neither" {
  expect without([hours(0, 24)], hours(2, 6)) == [hours(0, 2), hours(6, 24)]
  expect without([hours(0, 24)], hours(0, 6)) == [hours(6, 24)]
  expect without([hours(0, 24)], hours(24, 30)) == [hours(0, 24)]
  expect without([hours(2, 24)], hours(0, 24)).is_empty()
}

test "a span joins those that it overlaps or touches" {
  expect joined([hours(0, 2), hours(6, 8), hours(9, 10)], hours(2, 7))
    == [hours(9, 10), hours(0, 8)]
  expect joined([hours(0, 72)], hours(2, 24)) == [hours(0, 72)]
}

expect turning_points([hours(3, 4), hours(1, 3)]) == [0, 60, 180, 240]
