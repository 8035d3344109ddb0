// Says what it means for some of a group's weights to make a total, with no bit vector. The
// searches are proved against this, and none of it is compiled.
import ./trinket { Trinket, weight }

// True if a subset of the weights adds up to `total`. The last one is either left out or used.
pub spec fn can_make(weights: [Int], total: Int) -> Bool {
  last = weights.last() else return total == 0
  rest = weights[..weights.size - 1]
  can_make(rest, total) or can_make(rest, total - last)
}

pub spec fn weights_of(group: [Trinket]) -> [Int] { group.map(trinket => Int(trinket.grams)) }

// True if some of the group's trinkets weigh `total`.
pub spec fn has_total(group: [Trinket], total: Int) -> Bool { can_make(weights_of(group), total) }

pub spec fn are_positive(weights: [Int]) -> Bool {
  every grams in weights { grams > 0 }
}

proof fn none_or_all(weights: [Int]) {
  claim can_make(weights, 0) and can_make(weights, weights.sum())
}

pub proof fn is_in_range(weights: [Int], total: Int) {
  require are_positive(weights)
  claim if can_make(weights, total) { 0 <= total <= weights.sum() }

  if weights.last() is some(last) {
    is_in_range(weights[..weights.size - 1], total)
    is_in_range(weights[..weights.size - 1], total - last)
  }
}

// A total of the front and one of the back add up to a total of the whole.
proof fn shares_add_up(front: [Int], back: [Int], share: Int, rest: Int) {
  claim if can_make(front, share) and can_make(back, rest) { can_make(front + back, share + rest) }

  if back.last() is some(last) {
    shares_add_up(front, back[..back.size - 1], share, rest)
    shares_add_up(front, back[..back.size - 1], share, rest - last)
  }
}

// Every total of the whole is made in that way, and this is a share that the front can take.
pub spec fn share_of(front: [Int], back: [Int], total: Int) -> Int {
  claim if can_make(front + back, total) {
    can_make(front, result) and can_make(back, total - result)
  }

  last = back.last() else return total
  rest = back[..back.size - 1]
  prove (front + back)[..front.size + back.size - 1] == front + rest
  share_of(front, rest, if can_make(front + rest, total) { total } else { total - last })
}

// Any weight can be the one that's left out or used, and not just the last.
proof fn take_out(weights: [Int], at: Int, total: Int) {
  require 0 <= at < weights.size
  claim can_make(weights, total)
    == (can_make(weights.without(at), total) or can_make(weights.without(at), total - weights[at]))

  (rest, last) = (weights[..weights.size - 1], weights[weights.size - 1])
  if at < rest.size {
    take_out(rest, at, total)
    take_out(rest, at, total - last)
  }
}

pub proof fn zeros_are_ignored(weights: [Int], total: Int) {
  claim can_make(weights.filter(grams => grams != 0), total) == can_make(weights, total)

  if weights.last() is some(last) {
    rest = weights[..weights.size - 1]
    zeros_are_ignored(rest, total)
    zeros_are_ignored(rest, total - last)
  }
}

pub proof fn order_is_ignored(a: [Int], b: [Int], total: Int) {
  require is_permutation(a, b)
  claim can_make(a, total) == can_make(b, total)
  decreases a.size

  if a.last() is some(last) {
    if b.find(last) is some(at) {
      rest = a[..a.size - 1]
      take_out(b, at, total)
      order_is_ignored(rest, b.without(at), total)
      order_is_ignored(rest, b.without(at), total - last)
    }
  }
}

// The lemmas from here on are about groups of trinkets.
pub proof fn total_is_in_range(group: [Trinket], total: Int) {
  claim has_total(group, 0) and has_total(group, weight(group))
  claim if has_total(group, total) { 0 <= total <= weight(group) }

  none_or_all(weights_of(group))
  is_in_range(weights_of(group), total)
}

pub proof fn totals_of_three(group: [Trinket], total: Int) {
  require group.size >= 3

  spec (a, b, c) = (group[0].grams, group[1].grams, group[2].grams)
  claim has_total(group[..3], total)
    == (total == 0
      or total == a
      or total == b
      or total == a + b
      or total == c
      or total == a + c
      or total == b + c
      or total == a + b + c)
}

pub proof fn same_trinkets(a: [Trinket], b: [Trinket], total: Int) {
  require is_permutation(a, b)
  claim has_total(a, total) == has_total(b, total)

  order_is_ignored(weights_of(a), weights_of(b), total)
}

// What a subset leaves out is a subset too.
pub proof fn rest_is_a_total(group: [Trinket], total: Int) {
  claim has_total(group, total) == has_total(group, weight(group) - total)
}

// However the trinkets are dealt into two sides, each side's weight is one of the totals. So
// `has_total` overlooks no split.
pub proof fn side_is_a_total(group: [Trinket], side: [Trinket], rest: [Trinket]) {
  require is_permutation(side + rest, group)
  claim has_total(group, weight(side)) and weight(side) + weight(rest) == weight(group)

  total_is_in_range(side, 0)
  total_is_in_range(rest, 0)
  shares_add_up(weights_of(side), weights_of(rest), weight(side), 0)
  same_trinkets(side + rest, group, weight(side))
}

// What divides every weight divides every total.
pub proof fn shares_divisor(group: [Trinket], divisor: Int, total: Int) {
  require divisor > 0, every trinket in group { trinket.grams % divisor == 0 }
  claim if has_total(group, total) { total % divisor == 0 }

  if group.last() is some(last) {
    rest = group[..group.size - 1]
    shares_divisor(rest, divisor, total)
    shares_divisor(rest, divisor, total - last.grams)
  }
}

// True if the front can make `share` and the back can make it up to `total`.
pub spec fn is_share(front: [Trinket], back: [Trinket], total: Int, share: Int) -> Bool {
  has_total(front, share) and has_total(back, total - share)
}

// Wherever a group is cut in two, each of its totals can be shared between the parts.
pub proof fn has_a_share(group: [Trinket], middle: Int, total: Int) {
  require 0 <= middle <= group.size
  claim if has_total(group, total) {
    any share in 0..=total { is_share(group[..middle], group[middle..], total, share) }
  }

  (front, back) = (group[..middle], group[middle..])
  share = share_of(weights_of(front), weights_of(back), total)
  total_is_in_range(front, share)
  total_is_in_range(back, total - share)
}
