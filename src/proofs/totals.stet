// Why bundling equal weights doesn't change the totals.
part of totals

spec fn have_same_totals(a: [Int], b: [Int], limit: Int) -> Bool {
  every total in 0..=limit { can_make(a, total) == can_make(b, total) }
}

spec fn are_equal(weights: [Int]) -> Bool {
  every weight in weights { weight == weights[0] }
}

proof fn heavy_ones_are_unused(weights: [Int], limit: Int, total: Int) {
  require subsets.are_positive(weights), total <= limit
  claim can_make(weights.filter(weight => weight <= limit), total) == can_make(weights, total)

  if weights.last() is some(last) {
    rest = weights[..weights.size - 1]
    heavy_ones_are_unused(rest, limit, total)
    heavy_ones_are_unused(rest, limit, total - last)
    subsets.is_in_range(rest, total - last)
  }
}

// How many of the first `count` equal weights go into a total.
spec fn number_used(others: [Int], equal: [Int], count: Int, total: Int) -> Int {
  require are_equal(equal), 0 <= count <= equal.size, equal.size > 0
  claim 0 <= result <= count
  claim if can_make(others + equal[..count], total) { can_make(others, total - result * equal[0]) }

  if count == 0 { return 0 }
  fewer = others + equal[..count - 1]
  prove (others + equal[..count])[..fewer.size] == fewer
  if can_make(fewer, total) { return number_used(others, equal, count - 1, total) }
  1 + number_used(others, equal, count - 1, total - equal[0])
}

proof fn any_number_can_be_used(others: [Int], equal: [Int], count: Int, used: Int, total: Int) {
  require are_equal(equal), 0 <= count <= equal.size, equal.size > 0
  claim if 0 <= used <= count and can_make(others, total - used * equal[0]) {
    can_make(others + equal[..count], total)
  }

  decreases count

  if count > 0 {
    any_number_can_be_used(others, equal, count - 1, used, total)
    any_number_can_be_used(others, equal, count - 1, used - 1, total - equal[0])
  }
}

// After `count` equal weights, up to one more than that can go in as a single bundle.
proof fn bundle_stands_for(others: [Int], equal: [Int], count: Int, more: Int, total: Int) {
  require are_equal(equal), 0 < more <= count + 1, count + more <= equal.size
  claim can_make(others + equal[..count + more], total)
    == (can_make(others + equal[..count], total)
      or can_make(others + equal[..count], total - more * equal[0]))

  rest = total - more * equal[0]
  used = number_used(others, equal, count + more, total)
  any_number_can_be_used(others, equal, count, used, total)
  any_number_can_be_used(others, equal, count, used - more, rest)
  any_number_can_be_used(
    others,
    equal,
    count + more,
    number_used(others, equal, count, total),
    total,
  )
  any_number_can_be_used(
    others,
    equal,
    count + more,
    number_used(others, equal, count, rest) + more,
    total,
  )
}

proof fn add_bundle(made: [Int], others: [Int], equal: [Int], count: Int, more: Int, limit: Int) {
  require are_equal(equal), 0 < more <= count + 1, count + more <= equal.size
  require subsets.are_positive(made), subsets.are_positive(others + equal)
  require have_same_totals(made, others + equal[..count], limit)
  claim have_same_totals(
    if more * equal[0] <= limit { made + [more * equal[0]] } else { made },
    others + equal[..count + more],
    limit,
  )

  bundle = more * equal[0]
  prove every total in 0..=limit {
    can_make(if bundle <= limit { made + [bundle] } else { made }, total)
      == can_make(others + equal[..count + more], total)
  } by {
    bundle_stands_for(others, equal, count, more, total)
    subsets.is_in_range(made, total - bundle)
    subsets.is_in_range(others + equal[..count], total - bundle)
  }
}
