test "a third and two thirds make exactly one" {
  (sum, one) = (Distance(1, 3).plus(Distance(2, 3)), Distance(1, 1))
  expect sum.is_at_most(one) and one.is_at_most(sum)
}

test "nothing is lost from a sum that outgrows an Int" {
  parts = 1_000_000_000_039
  var sum = Distance(1, 1)
  for _ in 1..30 {
    sum = sum.plus(Distance(parts - 1, parts)).plus(Distance(1, parts))
  }

  expect sum.is_at_most(Distance(30, 1))
  expect not sum.plus(Distance(1, Int.max_value())).is_at_most(Distance(30, 1))
}
