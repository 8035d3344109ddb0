// Fits a real rod to two loads: how long to cut it, and where to tie it.
//
// Lengths are in millimetres and weights in milligrams. A gram per metre is a milligram per
// millimetre, so every weight is a whole number.
part proofs/rod

import ./distance { Distance, fraction }
import ./trinket { TrinketGrams, Width }

pub const longest = 100_000

// The least distance from a pivot to an end.
const knot_room = 5

pub type Gap = Int where 0 <= it <= 1000
pub type GramsPerMetre = Int where 0 <= it <= 1000
pub type Step = Int where 1 <= it <= 1000
pub type Length = Int where 1 <= it <= longest
pub type Positive = Int where it >= 1

pub data Settings { gap: Gap, grams_per_metre: GramsPerMetre, step: Step }

// All that hangs from one thread. As it turns, it gets as far as `radius` from that thread. `reach`
// is the sheet's figure for that, which is rounded up at each trinket and arm.
pub type Load {
  pub readonly milligrams: Positive,
  pub readonly reach: Positive,
  pub readonly radius: Distance,
}
  claim @radius.value().is_at_most(fraction(@reach, 1))

// An exact share of a rod's length, from its left end.
pub data Pivot { numerator: Int, denominator: Int } where 0 < numerator < denominator

// `loaded` is the rod together with both its loads.
pub data Rod { length: Length, pivot: Pivot, loaded: Load }

pub fn Load.of_trinket(grams: TrinketGrams, width: Width) -> Load {
  claim result.milligrams == 1000 * grams and width <= 2 * result.reach <= width + 1
  claim result.radius.value() == fraction(width, 2)

  Load { milligrams: 1000 * grams, reach: width.ceil_div(2), radius: Distance(width, 2) }
}

// The rules for a rod, in terms of the loads at its ends.
pub spec fn is_right_for(rod: Rod, left: Load, right: Load, settings: Settings) -> Bool {
  Rod { length, pivot, loaded } = rod
  to_left = (length * pivot.numerator).ceil_div(pivot.denominator)
  to_right = (length * (pivot.denominator - pivot.numerator)).ceil_div(pivot.denominator)
  balances(length, pivot, left, right, settings)
    and is_clear_of_ends(length, pivot)
    and suits_loads(length, left, right, settings)
    and loaded.milligrams == left.milligrams + settings.grams_per_metre * length + right.milligrams
    and loaded.reach == max(to_left + left.reach, to_right + right.reach)
    and is_radius(loaded.radius, length, pivot, left, right)
}

// A length is a whole number of steps. That may be less than half a step short of the loads'
// reaches and the gap, but it's never short of their radii and the gap.
spec fn suits_loads(length: Int, left: Load, right: Load, settings: Settings) -> Bool {
  length % settings.step == 0
    and 2 * (left.reach + settings.gap + right.reach - length) < settings.step
    and keeps_gap(length, left, right, settings)
}

spec fn keeps_gap(length: Int, left: Load, right: Load, settings: Settings) -> Bool {
  left.radius.value().plus(right.radius.value()).is_at_most(fraction(length - settings.gap, 1))
}

// True if this is the greater, of a rod's two ends, of the distance from the pivot plus that load's
// radius.
spec fn is_radius(radius: Distance, length: Int, pivot: Pivot, left: Load, right: Load) -> Bool {
  Pivot { numerator, denominator } = pivot
  by_left = fraction(length * numerator, denominator).plus(left.radius.value())
  by_right = fraction(length * (denominator - numerator), denominator).plus(right.radius.value())
  radius.value() == if by_left.is_at_most(by_right) { by_right } else { by_left }
}

// The distances are in equal parts of the rod, whose middle is half their difference from the
// pivot.
spec fn balances(length: Int, pivot: Pivot, left: Load, right: Load, settings: Settings) -> Bool {
  own_weight = settings.grams_per_metre * length
  (to_left, to_right) = (pivot.numerator, pivot.denominator - pivot.numerator)
  2 * left.milligrams * to_left
    == 2 * right.milligrams * to_right + own_weight * (to_right - to_left)
}

spec fn is_clear_of_ends(length: Int, pivot: Pivot) -> Bool {
  length * pivot.numerator >= 5 * pivot.denominator
    and length * (pivot.denominator - pivot.numerator) >= 5 * pivot.denominator
}

// Returns the shortest rod that keeps the rules, or none if it would be over `longest`.
pub fn fit(left: Load, right: Load, settings: Settings) -> Rod? {
  claim if result is some(rod) { is_right_for(rod, left, right, settings) }
  claim every other: Rod {
    if is_right_for(other, left, right, settings) {
      result is some(rod) and rod.length <= other.length
    }
  }

  // A rod balances at just one point, so one that keeps the rules has a length that's searched for.
  prove every other: Rod {
    if is_right_for(other, left, right, settings) {
      leaves_room(other.length, left, right, settings)
    }
  } by {
    // At that point, being clear of the ends is the same as leaving room.
    room_at_balance(other.length, other.pivot, left, right, settings)
  }

  length = try least_length(left, right, settings)
  pivot = in_lowest_terms(balance_point(length, left, right, settings))
  proof room_at_balance(length, pivot, left, right, settings)
  reach = max(
    pivot.distance(length, :ceiling) + left.reach,
    length - pivot.distance(length, :floor) + right.reach,
  )

  radius = loaded_radius(length, pivot, left, right)
  proof radius_is_within_reach(radius, reach, length, pivot, left, right)
  milligrams = left.milligrams + settings.grams_per_metre * length + right.milligrams
  Rod { length, pivot, loaded: Load { milligrams, reach, radius } }
}

fn loaded_radius(length: Length, pivot: Pivot, left: Load, right: Load) -> Distance {
  claim is_radius(result, length, pivot, left, right)

  Pivot { numerator, denominator } = pivot
  by_left = Distance(length * numerator, denominator).plus(left.radius)
  by_right = Distance(length * (denominator - numerator), denominator).plus(right.radius)
  if by_left.is_at_most(by_right) { by_right } else { by_left }
}

// Any rod that's longer than one with room for a knot has room too, so this can search by halving.
// A length that the knot decides always goes up to a step, since a shorter one has no room.
fn least_length(left: Load, right: Load, settings: Settings) -> Length? {
  claim if result is some(length) {
    suits_loads(length, left, right, settings) and leaves_room(length, left, right, settings)
  }

  claim every other in 1..=longest {
    if suits_loads(other, left, right, settings) and leaves_room(other, left, right, settings) {
      result is some(length) and length <= other
    }
  }

  clear = try Length.of(length_for_loads(left, right, settings))
  extra = (longest + 1 - clear).partition_point(
    more => not has_room_for_knot(clear + more, left, right, settings)
  )

  prove every other in clear..clear + extra { not leaves_room(other, left, right, settings) } by {
    longer_leaves_room(other, clear + extra - 1, left, right, settings)
  }

  length = try Length.of((clear + extra).round_up(settings.step))
  proof longer_leaves_room(clear + extra, length, left, right, settings)
  length
}

// Rounds the loads' reaches and the gap to the nearest step, or to the next one up if the loads
// would then come closer than the gap.
fn length_for_loads(left: Load, right: Load, settings: Settings) -> Int {
  claim result >= 1 and suits_loads(result, left, right, settings)
  claim every other in 1..result { not suits_loads(other, left, right, settings) }

  Settings { gap, step, .. } = settings
  unrounded = left.reach + gap + right.reach
  nearest = (unrounded + step / 2) / step * step
  proof reaches_keep_the_gap(max(nearest, unrounded), left, right, settings)
  proof reaches_keep_the_gap(nearest + step, left, right, settings)
  is_safe = nearest >= unrounded
    or (nearest > gap and left.radius.plus(right.radius).is_at_most(Distance(nearest - gap, 1)))
  if is_safe { nearest } else { nearest + step }
}

fn has_room_for_knot(length: Length, left: Load, right: Load, settings: Settings) -> Bool {
  claim result == leaves_room(length, left, right, settings)

  pivot = balance_point(length, left, right, settings)
  pivot.distance(length, :floor) >= knot_room
    and pivot.distance(length, :ceiling) <= length - knot_room
}

// The rod's weight acts at its middle, which is the same as half of it at each end.
fn balance_point(length: Length, left: Load, right: Load, settings: Settings) -> Pivot {
  own_weight = settings.grams_per_metre * length
  Pivot {
    numerator: 2 * right.milligrams + own_weight,
    denominator: 2 * (left.milligrams + own_weight + right.milligrams),
  }
}

fn in_lowest_terms(pivot: Pivot) -> Pivot {
  claim result.numerator * pivot.denominator == pivot.numerator * result.denominator

  common = pivot.numerator.gcd(pivot.denominator)
  Pivot { numerator: pivot.numerator / common, denominator: pivot.denominator / common }
}

// How far the pivot is from the left end, in the units of `length`.
fn Pivot.distance(self, length: Positive, rounding: Round) -> Int {
  length.mul_div(@numerator, @denominator, rounding) else never
}

pub fn Rod.mark_in_tenths(self) -> Int {
  // It's off by half a tenth at most.
  claim -@pivot.denominator
    <= 2 * (result * @pivot.denominator - 10 * @length * @pivot.numerator)
    <= @pivot.denominator

  @pivot.distance(10 * @length, :half_even)
}
