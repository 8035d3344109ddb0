fn expect_numeral(number: Int) {
  var line = List.filled(line_room, u8('#'))
  end = put_number(edit line, 1, number)
  expect line[..end] == "#{number}".bytes
}

// Each entry of the table is used by itself, and as the last four digits of a longer number.
test "every number below twice the table's size is written as it is" {
  for number in 0..2 * numerals.size { expect_numeral(number) }
}

test "a number of any size is written as it is" (bits: u64) { expect_numeral(Int(bits >> 1)) }

test "the first and last numbers of each length are written as they are" {
  expect_numeral(10.pow(each(0..=18)) + each(-1, 0))
}

// It would take millions of trinkets to reach these through a plan.
test "the percentage of an arm with a huge load is rounded to the nearest tenth" {
  expect thousandths(Int.max_value() - 1, Int.max_value()) == 1000
  scale = 1 << each(35, 36, 37, 58)
  expect thousandths(9 * scale, 16 * scale) == 562
  expect thousandths(9 * scale + 1, 16 * scale) == 563
  expect thousandths(11 * scale, 16 * scale) == 688
}
