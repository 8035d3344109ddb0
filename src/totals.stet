// Finds every total that some of a group's weights add up to, with one long bit vector.
//
// Bit t is set if a subset weighs t. At first only bit 0 is, for the empty subset. A new weight may
// be left out or added, so the vector is shifted up by that weight and ORed back into itself.
import cpu/simd512
import ./trinket { Grams, Trinket }

pub const word_bits = 64

// Only the totals from 0 to `limit` are known. The words stop early if no subset gets that far.
pub type Totals { words: List<u64>, pub readonly limit: Int } where words.size > 0 and limit >= 0

pub fn Totals.new(weights: [Grams], limit: Int) -> Totals {
  require limit >= 0

  usable = bundles(weights, limit)
  top = min(usable.sum(), limit)
  var words = List.filled(top / word_bits + 1, u64(0)), reach = 0
  words[0] = 1
  for weight in usable {
    reach = min(reach + weight, top)
    or_shifted(edit words[..reach / word_bits + 1], weight)
  }

  Totals { words, limit }
}

// Returns weights that make the same totals up to `limit`, but with fewer shifts. Equal weights are
// bundled in ones, twos, fours and so on, since those can make any number of them.
//
// A weight over the limit is in no total that matters, so it takes neither room nor time. Going
// from light to heavy keeps the part of the vector that's in use short for as long as possible.
fn bundles(weights: [Grams], limit: Int) -> List<Grams> {
  var made = List<Grams>()
  for equal in weights.filter(weight => weight <= limit).sorted().chunks_by(weight => weight) {
    var left = equal.size, count = 1
    while left > 0 {
      bundle = min(count, left) * equal[0]
      if bundle <= limit { made.push(bundle) }
      left -= count
      count *= 2
    }
  }

  made.sorted()
}

pub fn Totals.of(group: [Trinket], limit: Int) -> Totals {
  Totals(group.map(trinket => trinket.grams), limit)
}

// Returns the bits for `start` and the 63 totals above it. Any that are over the limit mean
// nothing.
pub fn Totals.word_from(self, start: Int) -> u64 {
  index = start.floor_div(word_bits)
  bits = start.floor_mod(word_bits)
  (word, above) = (@words.get(index) else 0, @words.get(index + 1) else 0)
  (word >> bits) | ((above <<% 1) <<% (word_bits - 1 - bits))
}

// Returns the largest total that's at most `ceiling`. There always is one, since 0 is a total.
pub fn Totals.largest_up_to(self, ceiling: Int) -> Int {
  require 0 <= ceiling <= @limit

  last_bit = min(ceiling, @words.size * word_bits - 1)
  var index = last_bit / word_bits
  var word = @words[index] & (u64.max_value() >> (word_bits - 1 - last_bit % word_bits))
  while word == 0 {
    index -= 1
    word = @words[index]
  }

  index * word_bits + word.bit_width() - 1
}

// Returns the smallest total from `floor` to the limit, if there is one.
pub fn Totals.smallest_from(self, floor: Int) -> Int? {
  require floor >= 0

  var index = floor / word_bits
  var word = (try @words.get(index)) & (u64.max_value() <<% (floor % word_bits))
  while word == 0 {
    index += 1
    word = try @words.get(index)
  }

  total = index * word_bits + word.trailing_zeros()
  if total <= @limit { total } else { none }
}

// Does `words |= words << distance` in place, and drops the bits that pass the end. It has to go
// from the top down, so that each word is read before it's changed, or a weight would be used
// twice.
simd fn or_shifted(edit words: [u64], distance: Grams) {
  require distance / word_bits < words.size

  simd512.enable()
  whole = distance / word_bits
  bits = distance % word_bits
  for i in reverse whole + 1..words.size {
    words[i] |= shifted(words[i - whole], words[i - whole - 1], bits)
  }

  words[whole] |= shifted(words[0], 0, bits)
}

// Shifts a word up, and fills the gap from the word below it. That one moves in two steps, because
// one shift can't be by 64.
inline fn shifted(word: u64, below: u64, bits: Int) -> u64 {
  require 0 <= bits < word_bits

  (word <<% bits) | ((below >> 1) >> (word_bits - 1 - bits))
}
