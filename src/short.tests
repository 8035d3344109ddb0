import ./plain
import ./samples { numbered }

type Weight = Int where 1 <= it <= 2000
type Group = List<Weight> where it.size <= 10
type Bit = Int where 0 <= it < bits_in_64

// Compares each search of a vector of `n` words with one that asks about a total at a time.
fn expect_plain_answers<n>(weights: [Int], bit: Bit) {
  length = n * word_bits
  (front, back) = (weights[..weights.size / 2], weights[weights.size / 2..])
  (whole_made, front_made) = (plain.totals(weights, length), plain.totals(front, length))
  back_made = plain.totals(back, length)
  bits = List.filled_by(length, total => total)

  expect largest_total<n>(numbered(weights), bit)
    == bits[..bit + 1].find_last_where(total => plain.has(whole_made, total))
  expect largest_share<n>(numbered(front), numbered(back), bit) == bits[..bit + 1].find_last_where(
    share => plain.has(front_made, share) and plain.has(back_made, bit - share)
  )
  expect smallest_in_both<n>(numbered(front), 0, numbered(back), bit) == bits.find_where(
    total => total >= bit and plain.has(front_made, total) and plain.has(back_made, total - bit)
  )
  expect smallest_in_both<n>(numbered(front), bit, numbered(back), 0) == bits.find_where(
    total => total >= bit and plain.has(front_made, total - bit) and plain.has(back_made, total)
  )
}

// Uses every length of vector that has room for the bit.
fn expect_plain_answers_at_each_length(weights: [Int], bit: Bit) {
  if bit < bits_in_16 { expect_plain_answers<16>(weights, bit) }
  if bit < bits_in_32 { expect_plain_answers<32>(weights, bit) }
  expect_plain_answers<64>(weights, bit)
}

test "a short vector gives the plain version's answers" (group: Group, bit: Bit) {
  weights = group.map(weight => Int(weight))
  expect_plain_answers<16>(weights, bit % bits_in_16)
  expect_plain_answers<32>(weights, bit % bits_in_32)
  expect_plain_answers<64>(weights, bit)
}

test "a short vector is right after a shift to the edge of a word, of eight words or of sixteen" {
  weight = each(1, 63, 64, 65, 511, 512, 513, 1023, 1024, 100_000)
  expect_plain_answers_at_each_length(
    [weight, 2, 61, 300, weight, 450],
    each(0, 63, 64, 512, 575, 1023),
  )
}

// The first three trinkets of each half have their bits set directly, and the rest are shifted.
test "a weight at the end of a short vector is counted, whether it's set directly or shifted" {
  length = each(bits_in_16, bits_in_32, bits_in_64)
  weight = length + each(-513, -65, -64, -2, -1, 0, 1)
  weights = each([weight, 1, 64, 450, weight, 1, 63, 513], [1, 64, 450, weight, 1, 63, 513, weight])
  for bit in [0, length - 65, length - 64, length - 1] {
    expect_plain_answers_at_each_length(weights, bit)
  }
}
