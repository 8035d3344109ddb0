// The terms and lemmas that short.stet's proofs use.
part of short

// True if the vector has a bit for just the group's totals, counting from `start`.
spec fn shows_totals(words: [u64], group: [Trinket], start: Int, direction: Direction) -> Bool {
  every bit in 0..word_bits * words.size {
    is_set(words, bit) == has_total(group, if direction is :up { bit - start } else { start - bit })
  }
}

// True if `after` is `before | before << distance`, where a negative distance shifts down.
spec fn is_or_shifted(after: [u64], before: [u64], distance: Int) -> Bool {
  after.size == before.size and every bit in 0..word_bits * after.size {
    is_set(after, bit) == (is_set(before, bit) or is_set(before, bit - distance))
  }
}

spec fn has_no_bits(words: [u64], from: Int, to: Int) -> Bool {
  every bit in from * word_bits..to * word_bits { not is_set(words, bit) }
}

proof fn is_empty_before_start(words: [u64], group: [Trinket], start: Int, direction: Direction) {
  require shows_totals(words, group, start, direction)
  claim every bit in 0..word_bits * words.size {
    if is_set(words, bit) {
      if direction is :up { bit >= start } else { bit <= start }
    }
  }

  prove every bit in 0..word_bits * words.size {
    if is_set(words, bit) {
      if direction is :up { bit >= start } else { bit <= start }
    }
  } by {
    subsets.total_is_in_range(group, if direction is :up { bit - start } else { start - bit })
  }
}

proof fn shift_adds_trinket(
  after: [u64],
  before: [u64],
  group: [Trinket],
  i: Int,
  start: Int,
  direction: Direction,
) {
  require 0 <= i < group.size, 0 <= start < word_bits * before.size
  require shows_totals(before, group[..i], start, direction)
  require is_or_shifted(
    after,
    before,
    if direction is :up { group[i].grams } else { -group[i].grams },
  )
  claim shows_totals(after, group[..i + 1], start, direction)

  prove every bit in 0..word_bits * after.size {
    is_set(after, bit)
      == has_total(group[..i + 1], if direction is :up { bit - start } else { start - bit })
  } by {
    total = if direction is :up { bit - start } else { start - bit }
    subsets.total_is_in_range(group[..i], total - group[i].grams)
  }
}

// The half of `words` that `begin` wasn't given is zeros, which are right too.
proof fn zeros_below(words: [u64], n: Int, group: [Trinket], start: Int) {
  require n >= 0, words.size == 2 * n, start >= 0, every k in 0..n { words[k] == 0 }
  require shows_totals(words[n..], group, start, :up)
  claim shows_totals(words, group, n * word_bits + start, :up)

  prove every bit in 0..word_bits * words.size {
    is_set(words, bit) == has_total(group, bit - n * word_bits - start)
  } by {
    subsets.total_is_in_range(group, bit - n * word_bits - start)
  }
}

proof fn zeros_above(words: [u64], n: Int, group: [Trinket], start: Int) {
  require n >= 0, words.size == 2 * n, start < n * word_bits, every k in n..2 * n { words[k] == 0 }
  require shows_totals(words[..n], group, start, :down)
  claim shows_totals(words, group, start, :down)

  prove every bit in 0..word_bits * words.size {
    is_set(words, bit) == has_total(group, start - bit)
  } by {
    subsets.total_is_in_range(group, start - bit)
  }
}
