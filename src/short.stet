// The bit vector of totals.stet, for totals of up to a few kilograms.
//
// Most arms only need those. This vector has a fixed length of `n` words and is on the stack, so a
// shift is a few vector instructions with no loop.
import cpu/simd512
import ./trinket { Grams, Trinket }

const word_bits = 64

// How many totals each length of vector has room for.
pub const bits_in_16 = 16 * word_bits
pub const bits_in_32 = 32 * word_bits
pub const bits_in_64 = 64 * word_bits

// Returns the group's largest total that's at most `ceiling`.
pub simd fn largest_total<n>(group: [Trinket], ceiling: Size) -> Int {
  require ceiling < n * word_bits

  simd512.enable()
  var totals = [u64(0); 2 * n]
  done = begin<n>(edit totals[n..], group, 0, :up)
  for trinket in group[done..] { or_shifted_up<n>(edit totals, trinket.grams) }

  last = ceiling / word_bits
  totals[n + last] &= u64.max_value() >> (word_bits - 1 - ceiling % word_bits)
  in_use = words_in_use<n>(k => totals[n + k]) & (u64.max_value() >> (word_bits - 1 - last))
  index = in_use.bit_width() - 1
  index * word_bits + totals[n + index].bit_width() - 1
}

// Returns the largest total of the front that the back can make up to `target`, if there is one.
// The back's vector starts at the target and is shifted down, so the shares are the bits in both.
pub simd fn largest_share<n>(front: [Trinket], back: [Trinket], target: Size) -> Int? {
  require target < n * word_bits, front.size <= back.size

  simd512.enable()
  var made = [u64(0); 2 * n], needed = [u64(0); 2 * n]
  done = begin<n>(edit made[n..], front, 0, :up)
  _ = begin<n>(edit needed[..n], back[..done], target, :down)

  // Each shift waits for the one before it, so the two vectors take turns.
  for i in done..back.size {
    if i < front.size { or_shifted_up<n>(edit made, front[i].grams) }
    or_shifted_down<n>(edit needed, back[i].grams)
  }

  in_both = words_in_use<n>(k => made[n + k] & needed[k])
  if in_both == 0 { return none }
  index = in_both.bit_width() - 1
  index * word_bits + (made[n + index] & needed[index]).bit_width() - 1
}

// Returns the smallest total that the front and the back can both make, if each begins with its
// head start, and if the vector is long enough to have it.
pub simd fn smallest_in_both<n>(
  front: [Trinket],
  front_start: Size,
  back: [Trinket],
  back_start: Size,
) -> Int? {
  require front_start < n * word_bits, back_start < n * word_bits, front.size <= back.size

  simd512.enable()
  var front_totals = [u64(0); 2 * n], back_totals = [u64(0); 2 * n]
  done = begin<n>(edit front_totals[n..], front, front_start, :up)
  _ = begin<n>(edit back_totals[n..], back[..done], back_start, :up)
  for i in done..back.size {
    if i < front.size { or_shifted_up<n>(edit front_totals, front[i].grams) }
    or_shifted_up<n>(edit back_totals, back[i].grams)
  }

  in_both = words_in_use<n>(k => front_totals[n + k] & back_totals[n + k])
  if in_both == 0 { return none }
  index = in_both.trailing_zeros()
  index * word_bits + (front_totals[n + index] & back_totals[n + index]).trailing_zeros()
}

table Direction | sign: Int {
  up            | 1
  down          | -1
}

// Sets the bit for `start` in an empty vector, and returns how many trinkets it has also shifted it
// by. The first three shifts only move seven bits, so it's quicker to set those one at a time.
inline fn begin<n>(edit words: [u64], group: [Trinket], start: Size, direction: Direction) -> Size {
  require words.size == n

  set_bit<n>(edit words, start)
  [first, second, third, ..] = group else return 0
  sign = direction.sign
  (a, b, c) = (sign * first.grams, sign * second.grams, sign * third.grams)
  set_bit<n>(edit words, start + a)
  set_bit<n>(edit words, start + b)
  set_bit<n>(edit words, start + a + b)
  set_bit<n>(edit words, start + c)
  set_bit<n>(edit words, start + a + c)
  set_bit<n>(edit words, start + b + c)
  set_bit<n>(edit words, start + a + b + c)
  3
}

// A bit that's past either end is dropped, as in a shift. That can't be predicted, so it ORs a zero
// into some word in place of a branch.
inline fn set_bit<n>(edit words: [u64], bit: Int) {
  require words.size == n

  fits = (bit >= 0) & (bit < n * word_bits)
  words[(bit >> 6) & (n - 1)] |= u64(fits) << (bit & (word_bits - 1))
}

// Returns a bit for each word that isn't zero.
inline fn words_in_use<n>(word: fn(Int) -> u64) -> u64 {
  var in_use: u64 = 0
  for k in 0..n {
    in_use |= if word(k) != 0 { u64(1) << k } else { 0 }
  }

  in_use
}

// The vector is the upper half of `words`, and the lower half has the zeros that are shifted in.
inline fn or_shifted_up<n>(edit words: [u64; 2 * n], distance: Grams) {
  if distance >= n * word_bits { return }

  (whole, bits) = (distance / word_bits, distance % word_bits)
  for block in reverse 0..n / 8 {
    at = n + block * 8
    var row = [u64(0); 8]
    for k in 0..8 {
      (word, below) = (words[at + k - whole], words[at + k - whole - 1])
      row[k] = words[at + k] | (word <<% bits) | ((below >> 1) >> (word_bits - 1 - bits))
    }

    for k in 0..8 { words[at + k] = row[k] }
  }
}

// Here the vector is the lower half, and the zeros are above it.
inline fn or_shifted_down<n>(edit words: [u64; 2 * n], distance: Grams) {
  if distance >= n * word_bits { return }

  (whole, bits) = (distance / word_bits, distance % word_bits)
  for block in 0..n / 8 {
    at = block * 8
    var row = [u64(0); 8]
    for k in 0..8 {
      (word, above) = (words[at + k + whole], words[at + k + whole + 1])
      row[k] = words[at + k] | (word >> bits) | ((above <<% 1) <<% (word_bits - 1 - bits))
    }

    for k in 0..8 { words[at + k] = row[k] }
  }
}
