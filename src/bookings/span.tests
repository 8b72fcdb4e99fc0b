import ./samples { hours }

test "spans that only touch share nothing" {
  expect not hours(10, 12).overlaps(hours(12, 13))
  expect hours(10, 12).shared_with(hours(12, 13)) is none
  expect hours(10, 12).shared_with(hours(11, 13)) == hours(11, 12)
}

test "taking one span from another leaves none, one or two stretches" {
  expect hours(10, 12).without(hours(9, 12)).is_empty()
  expect hours(10, 12).without(hours(14, 15)) == [hours(10, 12)]
  expect hours(10, 14).without(hours(11, 12)) == [hours(10, 11), hours(12, 14)]
}
