// Finds every total that some of a group's weights add up to, with one long bit vector.
//
// Bit t is set if a subset weighs t. At first only bit 0 is, for the empty subset. A new weight may
// be left out or added, so the vector is shifted up by that weight and ORed back into itself.
part proofs/totals

import cpu/simd512
import ./bits as vector { is_set }
import ./shift { shifted_down, shifted_up, word_bits }
import ./subsets { can_make, has_total }
import ./trinket { Grams, Trinket }

// Only the totals from 0 to `limit` are known. The words stop early if no subset gets that far.
pub type Totals { words: List<u64>, pub readonly limit: Int } where words.size > 0 and limit >= 0
  claim is_set(@words, 0)

pub spec fn Totals.has_bit_for(self, total: Int) -> Bool { is_set(@words, total) }

pub fn Totals.new(weights: [Grams], limit: Int) -> Totals {
  require limit >= 0
  proved require weights.sum() <= Int.max_value()

  // A bit is set just when a subset makes that total.
  claim every total in 0..=limit { result.has_bit_for(total) == can_make(weights, total) }
  claim result.limit == limit

  usable = bundles(weights, limit)
  top = min(usable.sum(), limit)
  var words = List.filled(top / word_bits + 1, u64(0)), highest = 0
  words[0] = 1
  for i, weight in usable {
    invariant words.size == top / word_bits + 1 and highest == min(usable[..i].sum(), top)

    // The vector has the totals of the weights so far.
    invariant every total in 0..=limit { is_set(words, total) == can_make(usable[..i], total) }

    spec before = words
    prove weight <= top
    highest = min(highest + weight, top)
    or_shifted(edit words[..highest / word_bits + 1], weight)
    prove every total in 0..=limit { is_set(words, total) == can_make(usable[..i + 1], total) } by {
      subsets.is_in_range(usable[..i], total - weight)
      prove if total / 64 <= highest / 64 {
        is_set(words[..highest / 64 + 1], total)
          == (is_set(before, total) or is_set(before, total - weight))
      }
    }
  }

  Totals { words, limit }
}

// Returns weights that make the same totals up to `limit`, but with fewer shifts. Equal weights are
// bundled in ones, twos, fours and so on, since those can make any number of them.
//
// A weight over the limit is in no total that matters, so it takes neither room nor time. Going
// from light to heavy keeps the part of the vector that's in use short for as long as possible.
fn bundles(weights: [Grams], limit: Int) -> List<Grams> {
  proved require weights.sum() <= Int.max_value()
  claim every total in 0..=limit { can_make(result, total) == can_make(weights, total) }
  claim result.sum() <= weights.sum() and every bundle in result { bundle <= limit }

  light = weights.filter(weight => weight <= limit).sorted()
  runs = light.chunks_by(weight => weight)
  prove runs.flat_map(run => run) == light
  prove light.sum() <= weights.sum()
  var made = List<Grams>()
  for i, equal in runs {
    invariant have_same_totals(made, runs[..i].flat_map(run => run), limit)
    invariant made.sum() <= runs[..i].flat_map(run => run).sum()

    spec done = runs[..i].flat_map(run => run)
    prove are_equal(equal)
    prove light == done + equal + runs[i + 1..].flat_map(run => run)
    prove equal.sum() == equal.size * equal[0] by {
      sum_bounds(equal, weight => Int(weight), equal[0], equal[0])
    }

    prove done.sum() + equal.sum() <= light.sum()
    var left = equal.size, count = 1
    while left > 0 {
      invariant left <= equal.size and count == equal.size - left + 1
      invariant have_same_totals(made, done + equal[..equal.size - max(left, 0)], limit)
      invariant made.sum() <= done.sum() + (equal.size - max(left, 0)) * equal[0]

      proof add_bundle(made, done, equal, count - 1, min(count, left), limit)
      prove min(count, left) * equal[0] <= equal.size * equal[0]
      bundle = min(count, left) * equal[0]
      if bundle <= limit { made.push(bundle) }
      left -= count
      count *= 2
    }

    prove runs[..i + 1].flat_map(run => run) == done + equal
  }

  spec unsorted = made
  sorted = made.sorted()
  prove every total in 0..=limit { can_make(sorted, total) == can_make(weights, total) } by {
    subsets.order_is_ignored(sorted, unsorted, total)
    subsets.order_is_ignored(light, weights.filter(weight => weight <= limit), total)
    heavy_ones_are_unused(weights, limit, total)
  }

  sorted
}

pub fn Totals.of(group: [Trinket], limit: Int) -> Totals {
  proved require limit >= 0, subsets.weights_of(group).sum() <= Int.max_value()
  claim every total in 0..=limit { result.has_bit_for(total) == has_total(group, total) }
  claim result.limit == limit

  Totals(group.map(trinket => trinket.grams), limit)
}

// Returns the bits for `start` and the 63 totals above it. Any that are over the limit mean
// nothing.
pub fn Totals.word_from(self, start: Int) -> u64 {
  claim every k in 0..word_bits { has_bit(result, k) == @has_bit_for(start + k) }

  index = start.floor_div(word_bits)
  bits = start.floor_mod(word_bits)
  shifted_down(@words.get(index) else 0, @words.get(index + 1) else 0, bits)
}

// Returns the largest total that's at most `ceiling`. There always is one, since 0 is a total.
pub fn Totals.largest_up_to(self, ceiling: Int) -> Int {
  require 0 <= ceiling <= @limit
  claim result <= ceiling and @has_bit_for(result)
  claim every total in result + 1..=ceiling { not @has_bit_for(total) }

  last_bit = min(ceiling, @words.size * word_bits - 1)
  var index = last_bit / word_bits
  var word = @words[index] & (u64.max_value() >> (word_bits - 1 - last_bit % word_bits))
  while word == 0 {
    invariant every k in 0..word_bits {
      has_bit(word, k) == (index * word_bits + k <= ceiling and has_bit(@words[index], k))
    }

    invariant every total in (index + 1) * word_bits..=ceiling { not @has_bit_for(total) }

    index -= 1
    word = @words[index]
  }

  proof vector.highest_bit(word)
  index * word_bits + word.bit_width() - 1
}

// Returns the smallest total from `floor` to the limit, if there is one.
pub fn Totals.smallest_from(self, floor: Int) -> Int? {
  require floor >= 0
  claim if result is some(total) { floor <= total <= @limit and @has_bit_for(total) }
  claim every total in floor..=@limit {
    if @has_bit_for(total) { result is some(least) and least <= total }
  }

  var index = floor / word_bits
  var word = (try @words.get(index)) & (u64.max_value() <<% (floor % word_bits))
  while word == 0 {
    invariant floor / word_bits <= index < @words.size
    invariant every k in 0..word_bits {
      has_bit(word, k) == (index * word_bits + k >= floor and has_bit(@words[index], k))
    }

    index += 1
    word = try @words.get(index)
  }

  total = index * word_bits + word.trailing_zeros()
  if total <= @limit { total } else { none }
}

// Does `words |= words << distance` in place, and drops the bits that pass the end. It has to go
// from the top down, so that each word is read before it's changed, or a weight would be used
// twice.
simd fn or_shifted(edit words: [u64], distance: Grams) {
  require distance / word_bits < words.size
  claim every bit in 0..word_bits * words.size {
    is_set(words, bit) == (is_set(old words, bit) or is_set(old words, bit - distance))
  }

  simd512.enable()
  whole = distance / word_bits
  bits = distance % word_bits
  for i in reverse whole + 1..words.size {
    words[i] |= shifted_up(words[i - whole], words[i - whole - 1], bits)
  }

  words[whole] |= shifted_up(words[0], 0, bits)
}
