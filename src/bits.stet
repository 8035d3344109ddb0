// Says what a list of words means as one long vector of bits. None of this is compiled.

pub spec fn is_set(words: [u64], bit: Int) -> Bool {
  0 <= bit < 64 * words.size and has_bit(words[bit / 64], bit % 64)
}

pub proof fn highest_bit(word: u64) {
  claim if word != 0 { has_bit(word, word.bit_width() - 1) }
  claim every k in 0..64 {
    if has_bit(word, k) { k < word.bit_width() }
  }
}

pub proof fn lowest_bit(word: u64) {
  claim if word != 0 { has_bit(word, word.trailing_zeros()) }
  claim every k in 0..64 {
    if has_bit(word, k) { word != 0 and k >= word.trailing_zeros() }
  }
}

// The bits of two words, as if they were one of 128.
pub spec fn has_wide_bit(low: u64, high: u64, k: Int) -> Bool {
  if k < 64 { has_bit(low, k) } else { has_bit(high, k - 64) }
}

pub proof fn reversed_bits(word: u64) {
  claim every k in 0..64 { has_bit(word.reverse_bits(), k) == has_bit(word, 63 - k) }
}
