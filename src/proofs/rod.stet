// Why halving finds the shortest rod that has room for a knot.
part of rod

// True if a rod of this length balances at least 5 mm from both ends. That compares the moment
// about each end with the whole weight.
spec fn leaves_room(length: Int, left: Load, right: Load, settings: Settings) -> Bool {
  own_weight = settings.grams_per_metre * length
  whole = left.milligrams + own_weight + right.milligrams
  length * (2 * right.milligrams + own_weight) >= 10 * whole
    and length * (2 * left.milligrams + own_weight) >= 10 * whole
}

proof fn longer_leaves_room(short: Int, long: Int, left: Load, right: Load, settings: Settings) {
  claim if 1 <= short <= long and leaves_room(short, left, right, settings) {
    leaves_room(long, left, right, settings)
  }

  if 1 <= short <= long and leaves_room(short, left, right, settings) { prove short >= 10 }
}

// A rod balances at just one point, however its fraction is written.
proof fn room_at_balance(length: Int, pivot: Pivot, left: Load, right: Load, settings: Settings) {
  require length >= 1, balances(length, pivot, left, right, settings)
  claim is_clear_of_ends(length, pivot) == leaves_room(length, left, right, settings)

  own_weight = settings.grams_per_metre * length
  whole = 2 * (left.milligrams + own_weight + right.milligrams)
  parts = pivot.denominator
  same_share(length, pivot.numerator, parts, 2 * right.milligrams + own_weight, whole)
  same_share(length, parts - pivot.numerator, parts, 2 * left.milligrams + own_weight, whole)
}

// The shares are a/b and c/d.
proof fn same_share(length: Int, a: Int, b: Int, c: Int, d: Int) {
  require b > 0, d > 0, a * d == c * b
  claim (length * a >= 5 * b) == (length * c >= 5 * d)
}
