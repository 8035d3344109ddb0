fn expect_numeral(number: Int) {
  var line = List.filled(line_room, u8('#'))
  end = put_number(edit line, 1, number)
  expect line[..end] == "#{number}".bytes
}

// Each entry of the table is used by itself, and as the last four digits of a longer number.
test "every number below twice the table's size is written as it is" {
  for number in 0..2 * numerals.size { expect_numeral(number) }
}

test "so is a number of any size" (bits: u64) { expect_numeral(Int(bits >> 1)) }
