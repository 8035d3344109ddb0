// Why halving finds the shortest rod that has room for a knot, and why a reach is always enough.
part of rod

// True if a rod of this length balances at least 5 mm from both ends. That compares the moment
// about each end with the whole weight.
spec fn leaves_room(length: Int, left: Load, right: Load, settings: Settings) -> Bool {
  own_weight = settings.grams_per_metre * length
  whole = left.milligrams + own_weight + right.milligrams
  length * (2 * right.milligrams + own_weight) >= 10 * whole
    and length * (2 * left.milligrams + own_weight) >= 10 * whole
}

proof fn longer_leaves_room(short: Int, long: Int, left: Load, right: Load, settings: Settings) {
  claim if 1 <= short <= long and leaves_room(short, left, right, settings) {
    leaves_room(long, left, right, settings)
  }

  // A rod needs 5 mm on each side of its knot.
  if 1 <= short <= long and leaves_room(short, left, right, settings) { prove short >= 10 }
}

// A rod balances at just one point, however its fraction is written.
proof fn room_at_balance(length: Int, pivot: Pivot, left: Load, right: Load, settings: Settings) {
  require length >= 1, balances(length, pivot, left, right, settings)
  claim is_clear_of_ends(length, pivot) == leaves_room(length, left, right, settings)

  own_weight = settings.grams_per_metre * length
  whole = 2 * (left.milligrams + own_weight + right.milligrams)
  parts = pivot.denominator
  same_share(length, pivot.numerator, parts, 2 * right.milligrams + own_weight, whole)
  same_share(length, parts - pivot.numerator, parts, 2 * left.milligrams + own_weight, whole)
}

// The shares are a/b and c/d.
proof fn same_share(length: Int, a: Int, b: Int, c: Int, d: Int) {
  require b > 0, d > 0, a * d == c * b
  claim (length * a >= 5 * b) == (length * c >= 5 * d)
}

proof fn reaches_keep_the_gap(length: Int, left: Load, right: Load, settings: Settings) {
  require length >= left.reach + settings.gap + right.reach
  claim keeps_gap(length, left, right, settings)

  distance.sum_is_at_most(
    left.radius.value(),
    right.radius.value(),
    left.reach,
    right.reach,
    length - settings.gap,
  )
}

proof fn radius_is_within_reach(
  radius: Distance,
  reach: Int,
  length: Int,
  pivot: Pivot,
  left: Load,
  right: Load,
) {
  require is_radius(radius, length, pivot, left, right)
  require length * pivot.numerator <= (reach - left.reach) * pivot.denominator
  require length * (pivot.denominator - pivot.numerator)
    <= (reach - right.reach) * pivot.denominator
  claim radius.value().is_at_most(fraction(reach, 1))

  to_left = fraction(length * pivot.numerator, pivot.denominator)
  to_right = fraction(length * (pivot.denominator - pivot.numerator), pivot.denominator)
  distance.sum_is_at_most(to_left, left.radius.value(), reach - left.reach, left.reach, reach)
  distance.sum_is_at_most(to_right, right.radius.value(), reach - right.reach, right.reach, reach)
}
