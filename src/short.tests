import ./plain

type Group = List<plain.UpToAKilogram> where it.size <= 10
type Bit = Int where 0 <= it < bits_in_16

fn trinkets(weights: [Int]) -> List<Trinket> { weights.map(grams => Trinket { name_at: 0, grams }) }

// Compares each search of the shortest vector with one that asks about a total at a time.
fn expect_plain_answers(weights: [Int], bit: Bit) {
  (front, back) = (weights[..weights.size / 2], weights[weights.size / 2..])
  (whole_made, front_made) = (plain.totals(weights, bits_in_16), plain.totals(front, bits_in_16))
  back_made = plain.totals(back, bits_in_16)
  bits = List.filled_by(bits_in_16, total => total)

  expect largest_total<16>(trinkets(weights), bit)
    == bits[..bit + 1].find_last_where(total => plain.has(whole_made, total))
  expect largest_share<16>(trinkets(front), trinkets(back), bit) == bits[..bit + 1].find_last_where(
    share => plain.has(front_made, share) and plain.has(back_made, bit - share)
  )
  expect smallest_in_both<16>(trinkets(front), 0, trinkets(back), bit) == bits.find_where(
    total => total >= bit and plain.has(front_made, total) and plain.has(back_made, total - bit)
  )
}

test "it gives the plain version's answers" (group: Group, bit: Bit) {
  expect_plain_answers(group.map(weight => Int(weight)), bit)
}

test "shifts to the edge of a word, of eight words and of the vector" {
  weight = each(1, 63, 64, 65, 511, 512, 513, 1023, 1024, 1 << 60)
  expect_plain_answers([weight, 2, 61, 300, weight, 450], each(0, 63, 64, 512, 575, 1023))
}
