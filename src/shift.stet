// Shifts one word of a long vector of bits, and fills the gap from its neighbour.
//
// The neighbour has to move by `64 - bits`. It does that in two steps, because `bits` may be 0 and
// one shift can't be by 64.
import ./bits as vector { has_wide_bit }

pub const word_bits = 64

pub inline fn shifted_up(word: u64, below: u64, bits: Int) -> u64 {
  require 0 <= bits < word_bits
  claim every k in 0..word_bits {
    has_bit(result, k) == has_wide_bit(below, word, word_bits + k - bits)
  }

  (word <<% bits) | ((below >> 1) >> (word_bits - 1 - bits))
}

pub inline fn shifted_down(word: u64, above: u64, bits: Int) -> u64 {
  require 0 <= bits < word_bits
  claim every k in 0..word_bits { has_bit(result, k) == has_wide_bit(word, above, k + bits) }

  (word >> bits) | ((above <<% 1) <<% (word_bits - 1 - bits))
}
