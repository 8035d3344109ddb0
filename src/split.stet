// Splits a group of trinkets into two sides that are as even as they can be.
import ./handful
import ./recover
import ./short
import ./totals { Totals }
import ./trinket { Trinket, weight }

// Moves the lighter side of the most even split to the start of a group that weighs `grams`, and
// returns that side's size and weight. Each side keeps its trinkets in their order.
pub fn lighter_side_first(edit group: [Trinket], grams: Int) -> (Int, Int) {
  proved require grams == weight(group)
  claim is_permutation(group, old group)
  claim 0 <= result.0 <= group.size and result.1 == weight(group[..result.0])

  if group.size == 2 {
    // There's only one split.
    lighter = Int(group[1].grams < group[0].grams)
    (first, second) = (group[lighter], group[1 - lighter])
    (group[0], group[1]) = (first, second)
    return (1, first.grams)
  }

  // The sides add up to the whole, so the total that's nearest to half from below is as near as
  // any from above.
  var ceiling = grams / 2

  // With about as many subsets as grams, the ceiling is probably a total. The vectors that recover
  // its trinkets also show whether it is, which saves shifting one for the whole group.
  if group.size > handful.most_trinkets and group.size + 2 >= grams.bit_width() {
    ceiling = round_to_divisor(ceiling, group)
    if recover.gather(edit group, grams, ceiling, :start) is some(size) { return (size, ceiling) }
  }

  target = largest_total(group, ceiling)
  size = recover.gather(edit group, grams, target, :start) else panic("no subset makes the total")
  (size, target)
}

fn largest_total(group: [Trinket], ceiling: Int) -> Int {
  if group is [a, b, c] {
    // One of three has to hang alone, and the heaviest is always the best.
    heaviest = max(a.grams, max(b.grams, c.grams))
    return min(heaviest, a.grams + b.grams + c.grams - heaviest)
  }

  if ceiling < short.bits_in_32 { return short.largest_total<32>(group, ceiling) }
  if ceiling < short.bits_in_64 { return short.largest_total<64>(group, ceiling) }
  Totals.of(group, ceiling).largest_up_to(ceiling)
}

// Every total is a multiple of the weights' common divisor, so this rounds down to one.
fn round_to_divisor(ceiling: Int, group: [Trinket]) -> Int {
  var common = 0
  for trinket in group {
    if common > 0 and trinket.grams % common == 0 { continue }
    common = common.gcd(trinket.grams)
    if ceiling % common == 0 { break }
  }

  ceiling - ceiling % common
}
