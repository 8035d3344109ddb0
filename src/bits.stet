// Says what a list of words means as one long vector of bits. None of this is compiled.

pub spec fn is_set(words: [u64], bit: Int) -> Bool {
  0 <= bit < 64 * words.size and has_bit(words[bit / 64], bit % 64)
}

pub proof fn highest_bit(word: u64) {
  claim if word != 0 { has_bit(word, word.bit_width() - 1) }
  claim every k in 0..64 {
    if has_bit(word, k) { k < word.bit_width() }
  }
}

pub proof fn lowest_bit(word: u64) {
  claim if word != 0 { has_bit(word, word.trailing_zeros()) }
  claim every k in 0..64 {
    if has_bit(word, k) { word != 0 and k >= word.trailing_zeros() }
  }
}

// The bits of two words, as if they were one of 128.
pub spec fn has_wide_bit(low: u64, high: u64, k: Int) -> Bool {
  if k < 64 { has_bit(low, k) } else { has_bit(high, k - 64) }
}

pub proof fn shifted_up(word: u64, below: u64, bits: Int) {
  require 0 <= bits < 64
  claim every k in 0..64 {
    has_bit((word <<% bits) | ((below >> 1) >> (63 - bits)), k)
      == has_wide_bit(below, word, 64 + k - bits)
  }
}

pub proof fn shifted_down(word: u64, above: u64, bits: Int) {
  require 0 <= bits < 64
  claim every k in 0..64 {
    has_bit((word >> bits) | ((above <<% 1) <<% (63 - bits)), k)
      == has_wide_bit(word, above, k + bits)
  }
}

pub proof fn reversed_bits(word: u64) {
  claim every k in 0..64 { has_bit(word.reverse_bits(), k) == has_bit(word, 63 - k) }
}
