// The bit vector of totals.stet, for totals of up to a few kilograms.
//
// Most arms only need those. This vector has a fixed length of `n` words and is on the stack, so a
// shift is a few vector instructions with no loop.
part proofs/short

import cpu/simd512
import ./bits as vector { is_set }
import ./shift { shifted_down, shifted_up, word_bits }
import ./subsets { has_total }
import ./trinket { Grams, Trinket, weight }

// How many totals each length of vector has room for.
pub const bits_in_16 = 16 * word_bits
pub const bits_in_32 = 32 * word_bits
pub const bits_in_64 = 64 * word_bits

// Returns the group's largest total that's at most `ceiling`.
pub simd fn largest_total<n>(group: [Trinket], ceiling: Size) -> Int {
  require ceiling < n * word_bits
  proved require weight(group) <= Int.max_value()
  claim result <= ceiling and has_total(group, result)
  claim every total in result + 1..=ceiling { not has_total(group, total) }

  simd512.enable()
  var totals = [u64(0); 2 * n]
  done = begin<n>(edit totals[n..], group, 0, :up)
  for i in done..group.size {
    invariant shows_totals(totals, group[..i], n * word_bits, :up)

    add_up<n>(edit totals, group, i, proof_only(0))
  }

  proof subsets.total_is_in_range(group, 0)
  last = ceiling / word_bits
  totals[n + last] &= u64.max_value() >> (word_bits - 1 - ceiling % word_bits)
  in_use = words_in_use<n>(k => totals[n + k]) & (u64.max_value() >> (word_bits - 1 - last))
  index = in_use.bit_width() - 1
  prove every k in 0..=last { has_bit(in_use, k) == (totals[n + k] != 0) }
  prove every total in 0..(last + 1) * word_bits {
    has_bit(totals[n + total / word_bits], total % word_bits)
      == (total <= ceiling and has_total(group, total))
  }

  prove has_bit(in_use, 0)
  proof vector.highest_bit(in_use)
  prove index <= last
  proof vector.highest_bit(totals[n + index])
  index * word_bits + totals[n + index].bit_width() - 1
}

// Returns the largest total of the front that the back can make up to `target`, if there is one.
// The back's vector starts at the target and is shifted down, so the shares are the bits in both.
pub simd fn largest_share<n>(front: [Trinket], back: [Trinket], target: Size) -> Int? {
  require target < n * word_bits, front.size <= back.size
  proved require weight(front) + weight(back) <= Int.max_value()
  claim if result is some(share) {
    0 <= share <= target and has_total(front, share) and has_total(back, target - share)
  }

  claim every share in 0..=target {
    if has_total(front, share) and has_total(back, target - share) {
      result is some(largest) and share <= largest
    }
  }

  simd512.enable()
  var made = [u64(0); 2 * n], needed = [u64(0); 2 * n]
  done = begin<n>(edit made[n..], front, 0, :up)
  _ = begin<n>(edit needed[..n], back[..done], target, :down)
  proof zeros_below(made, n, front[..done], 0)
  proof zeros_above(needed, n, back[..done], target)

  // Each shift waits for the one before it, so the two vectors take turns.
  for i in done..back.size {
    invariant shows_totals(made, front[..min(i, front.size)], n * word_bits, :up)

    // Bit t is set if the back's trinkets so far can make t up to the target.
    invariant shows_totals(needed, back[..i], target, :down)

    if i < front.size { add_up<n>(edit made, front, i, proof_only(0)) }
    add_down<n>(edit needed, back, i, proof_only(target))
  }

  prove every share in 0..n * word_bits {
    has_bit(made[n + share / word_bits] & needed[share / word_bits], share % word_bits)
      == (has_total(front, share) and has_total(back, target - share))
  } by {
    prove is_set(made, n * word_bits + share) == has_total(front, share)
    prove is_set(needed, share) == has_total(back, target - share)
  }

  in_both = words_in_use<n>(k => made[n + k] & needed[k])
  if in_both == 0 { return none }
  index = in_both.bit_width() - 1
  proof vector.highest_bit(in_both)
  top_word = made[n + index] & needed[index]
  proof vector.highest_bit(top_word)
  largest = index * word_bits + top_word.bit_width() - 1
  proof subsets.total_is_in_range(back, target - largest)
  largest
}

// Returns the smallest total that the front and the back can both make, if each begins with its
// head start, and if the vector is long enough to have it.
pub simd fn smallest_in_both<n>(
  front: [Trinket],
  front_start: Size,
  back: [Trinket],
  back_start: Size,
) -> Int? {
  require front_start < n * word_bits, back_start < n * word_bits, front.size <= back.size
  proved require max(front_start + weight(front), back_start + weight(back)) <= Int.max_value()
  claim if result is some(total) {
    has_total(front, total - front_start) and has_total(back, total - back_start)
  }

  claim every total in 0..n * word_bits {
    if has_total(front, total - front_start) and has_total(back, total - back_start) {
      result is some(least) and least <= total
    }
  }

  simd512.enable()
  var front_totals = [u64(0); 2 * n], back_totals = [u64(0); 2 * n]
  done = begin<n>(edit front_totals[n..], front, front_start, :up)
  _ = begin<n>(edit back_totals[n..], back[..done], back_start, :up)
  proof zeros_below(front_totals, n, front[..done], front_start)
  proof zeros_below(back_totals, n, back[..done], back_start)
  for i in done..back.size {
    invariant shows_totals(
      front_totals,
      front[..min(i, front.size)],
      n * word_bits + front_start,
      :up,
    )

    // The back may have more trinkets than the front, so it's the one that `i` counts.
    invariant shows_totals(back_totals, back[..i], n * word_bits + back_start, :up)

    if i < front.size {
      add_up<n>(edit front_totals, front, i, proof_only(front_start))
    }

    add_up<n>(edit back_totals, back, i, proof_only(back_start))
  }

  prove every total in 0..n * word_bits {
    has_bit(
      front_totals[n + total / word_bits] & back_totals[n + total / word_bits],
      total % word_bits,
    ) == (has_total(front, total - front_start) and has_total(back, total - back_start))
  } by {
    prove is_set(front_totals, n * word_bits + total) == has_total(front, total - front_start)
    prove is_set(back_totals, n * word_bits + total) == has_total(back, total - back_start)
  }

  in_both = words_in_use<n>(k => front_totals[n + k] & back_totals[n + k])
  if in_both == 0 { return none }
  index = in_both.trailing_zeros()
  proof vector.lowest_bit(in_both)
  bottom_word = front_totals[n + index] & back_totals[n + index]
  proof vector.lowest_bit(bottom_word)
  index * word_bits + bottom_word.trailing_zeros()
}

table Direction | sign: Int {
  up            | 1
  down          | -1
}

// Sets the bit for `start` in an empty vector, and returns how many trinkets it has also shifted it
// by. The first three shifts only move seven bits, so it's quicker to set those one at a time.
inline fn begin<n>(edit words: [u64], group: [Trinket], start: Size, direction: Direction) -> Size {
  require words.size == n
  proved require every word in words { word == 0 }
  proved require weight(group) + (if direction is :up { start } else { 0 }) <= Int.max_value()
  claim result == if group.size < 3 { 0 } else { 3 }
  claim shows_totals(words, group[..result], start, direction)

  set_bit<n>(edit words, start)
  [first, second, third, ..] = group else return 0
  prove first.grams + second.grams + third.grams == weight(group[..3])
  sign = direction.sign
  (a, b, c) = (sign * first.grams, sign * second.grams, sign * third.grams)
  set_bit<n>(edit words, start + a)
  set_bit<n>(edit words, start + b)
  set_bit<n>(edit words, start + a + b)
  set_bit<n>(edit words, start + c)
  set_bit<n>(edit words, start + a + c)
  set_bit<n>(edit words, start + b + c)
  set_bit<n>(edit words, start + a + b + c)
  prove every bit in 0..n * word_bits {
    is_set(words, bit)
      == has_total(group[..3], if direction is :up { bit - start } else { start - bit })
  } by {
    subsets.totals_of_three(group, if direction is :up { bit - start } else { start - bit })
  }

  3
}

// A bit that's past either end is dropped, as in a shift. That can't be predicted, so it ORs a zero
// into some word in place of a branch.
inline fn set_bit<n>(edit words: [u64], bit: Int) {
  require words.size == n
  claim every other in 0..n * word_bits {
    is_set(words, other) == (is_set(old words, other) or other == bit)
  }

  fits = (bit >= 0) & (bit < n * word_bits)
  words[(bit >> 6) & (n - 1)] |= u64(fits) << (bit & (word_bits - 1))
}

// Returns a bit for each word that isn't zero.
inline fn words_in_use<n>(word: fn(Int) -> u64) -> u64 {
  claim every k in 0..word_bits { has_bit(result, k) == (k < n and word(k) != 0) }

  var in_use: u64 = 0
  for k in 0..n {
    invariant every j in 0..word_bits { has_bit(in_use, j) == (j < k and word(j) != 0) }

    in_use |= if word(k) != 0 { u64(1) << k } else { 0 }
  }

  in_use
}

// These take a vector of the totals of `group[..i]` on to those with `group[i]`.
inline fn add_up<n>(edit words: [u64; 2 * n], group: [Trinket], i: Size, start: ProofOnly<Int>) {
  proved require 0 <= start < n * word_bits,
    i < group.size,
    shows_totals(words, group[..i], n * word_bits + start, :up)
  claim shows_totals(words, group[..i + 1], n * word_bits + start, :up)

  spec before = words
  proof is_empty_before_start(before, group[..i], n * word_bits + start, :up)
  or_shifted_up<n>(edit words, group[i].grams)
  proof shift_adds_trinket(words, before, group, i, n * word_bits + start, :up)
}

inline fn add_down<n>(edit words: [u64; 2 * n], group: [Trinket], i: Size, start: ProofOnly<Int>) {
  proved require 0 <= start < n * word_bits,
    i < group.size,
    shows_totals(words, group[..i], start, :down)
  claim shows_totals(words, group[..i + 1], start, :down)

  spec before = words
  proof is_empty_before_start(before, group[..i], start, :down)
  or_shifted_down<n>(edit words, group[i].grams)
}

// The vector is the upper half of `words`, and the lower half has the zeros that are shifted in.
inline fn or_shifted_up<n>(edit words: [u64; 2 * n], distance: Grams) {
  proved require has_no_bits(words, 0, n)
  claim is_or_shifted(words, old words, distance)

  if distance >= n * word_bits { return }

  (whole, bits) = (distance / word_bits, distance % word_bits)
  for block in reverse 0..n / 8 {
    invariant every j in 0..n + block * 8 { words[j] == (old words)[j] }
    invariant every j in n + block * 8..2 * n {
      words[j]
        == (old words)[j] | shifted_up((old words)[j - whole], (old words)[j - whole - 1], bits)
    }

    at = n + block * 8
    var row = [u64(0); 8]
    for k in 0..8 {
      (word, below) = (words[at + k - whole], words[at + k - whole - 1])
      row[k] = words[at + k] | shifted_up(word, below, bits)
    }

    for k in 0..8 { words[at + k] = row[k] }
  }
}

// Here the vector is the lower half, and the zeros are above it.
inline fn or_shifted_down<n>(edit words: [u64; 2 * n], distance: Grams) {
  proved require has_no_bits(words, n, 2 * n)
  claim is_or_shifted(words, old words, -distance)

  if distance >= n * word_bits { return }

  (whole, bits) = (distance / word_bits, distance % word_bits)
  for block in 0..n / 8 {
    invariant every j in block * 8..2 * n { words[j] == (old words)[j] }
    invariant every j in 0..block * 8 {
      words[j]
        == (old words)[j] | shifted_down((old words)[j + whole], (old words)[j + whole + 1], bits)
    }

    at = block * 8
    var row = [u64(0); 8]
    for k in 0..8 {
      (word, above) = (words[at + k + whole], words[at + k + whole + 1])
      row[k] = words[at + k] | shifted_down(word, above, bits)
    }

    for k in 0..8 { words[at + k] = row[k] }
  }
}
