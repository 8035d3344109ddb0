// Splits a group of trinkets into two sides that are as even as they can be.
import ./handful
import ./recover
import ./short
import ./subsets { has_total }
import ./totals { Totals }
import ./trinket { Trinket, weight }

// Moves the lighter side of the most even split to the start of a group that weighs `grams`, and
// returns that side's size and weight. Each side keeps its trinkets in their order.
pub fn lighter_side_first(edit group: [Trinket], grams: Int) -> (Int, Int) {
  proved require grams == weight(group), group.size >= 2
  claim is_permutation(group, old group)
  claim 0 <= result.0 <= group.size and result.1 == weight(group[..result.0])
  claim is_largest_total(old group, grams / 2, result.1)

  if group.size == 2 {
    // There's only one split.
    prove every total in 0..=grams {
      has_total(group, total)
        == (total == 0 or total == group[0].grams or total == group[1].grams or total == grams)
    }

    lighter = Int(group[1].grams < group[0].grams)
    (first, second) = (group[lighter], group[1 - lighter])
    (group[0], group[1]) = (first, second)
    return (1, first.grams)
  }

  if group.size == 3 { return split_three(edit group, grams) }

  // The sides add up to the whole, so the total that's nearest to half from below is as near as
  // any from above.
  var ceiling = grams / 2

  // With about as many subsets as grams, the ceiling is probably a total. The vectors that recover
  // its trinkets also show whether it is, which saves shifting one for the whole group.
  if group.size > handful.most_trinkets and group.size + 2 >= grams.bit_width() {
    ceiling = round_to_divisor(ceiling, group)
    if recover.gather(edit group, grams, ceiling, :start) is some(size) {
      proof subsets.side_is_a_total(old group, group[..size], group[size..])
      return (size, ceiling)
    }
  }

  prove every total in 0..=grams { has_total(group, total) == has_total(old group, total) } by {
    subsets.same_trinkets(group, old group, total)
  }

  target = largest_total(group, ceiling)
  size = recover.gather(edit group, grams, target, :start) else panic("no subset makes the total")
  (size, target)
}

// One of three has to hang alone, and the heaviest is always the best, so this needs no vector.
fn split_three(edit group: [Trinket], grams: Int) -> (Int, Int) {
  proved require grams == weight(group), group.size == 3
  claim is_permutation(group, old group)
  claim 0 <= result.0 <= group.size and result.1 == weight(group[..result.0])
  claim is_largest_total(old group, grams / 2, result.1)

  (a, b, c) = (group[0], group[1], group[2])
  heaviest = max(a.grams, max(b.grams, c.grams))
  (alone, first, second) = if a.grams == heaviest {
    (a, b, c)
  } else if b.grams == heaviest {
    (b, a, c)
  } else {
    (c, a, b)
  }

  // If the sides weigh the same, the one with the group's first trinket goes first.
  pair = grams - heaviest
  if heaviest < pair or (heaviest == pair and a.grams == heaviest) {
    (group[0], group[1], group[2]) = (alone, first, second)
    (1, heaviest)
  } else {
    (group[0], group[1], group[2]) = (first, second, alone)
    (2, pair)
  }
}

// True if some of the trinkets weigh `total`, and none weigh more without passing the ceiling.
pub spec fn is_largest_total(group: [Trinket], ceiling: Int, total: Int) -> Bool {
  0 <= total <= ceiling
    and has_total(group, total)
    and every more in total + 1..=ceiling { not has_total(group, more) }
}

fn largest_total(group: [Trinket], ceiling: Int) -> Int {
  proved require 0 <= ceiling <= weight(group) <= Int.max_value()
  claim is_largest_total(group, ceiling, result)

  if ceiling < short.bits_in_32 { return short.largest_total<32>(group, ceiling) }
  if ceiling < short.bits_in_64 { return short.largest_total<64>(group, ceiling) }
  Totals.of(group, ceiling).largest_up_to(ceiling)
}

// Every total is a multiple of the weights' common divisor, so this rounds down to one.
fn round_to_divisor(ceiling: Int, group: [Trinket]) -> Int {
  proved require ceiling >= 0, group.size > 0
  claim 0 <= result <= ceiling
  claim every total in result + 1..=ceiling { not has_total(group, total) }

  var common = 0
  for i, trinket in group {
    invariant common >= 0 and (common > 0) == (i > 0)

    // It divides every weight so far.
    invariant every j in 0..i { group[j].grams % common == 0 }

    if common > 0 and trinket.grams % common == 0 { continue }
    common = common.gcd(trinket.grams)
    if ceiling % common == 0 { break }
  }

  prove every total in ceiling - ceiling % common + 1..=ceiling { not has_total(group, total) } by {
    subsets.shares_divisor(group, common, total)
  }

  ceiling - ceiling % common
}
