// Designs a mobile an arm at a time: splits the arm's trinkets, and places its pivot.
import ./split
import ./subsets
import ./trinket { Grams, Trinket, weight }

// An arm as it's planned, with no length or weight. The trinkets before `cut` hang from the left
// end, and the rest from the right.
pub data Arm { cut: Size, left: End, right: End }

// One end of an arm. `grams` is the weight of its whole load, since arms and threads weigh nothing.
pub data End { grams: Grams, distance: Parts }

// A number of equal parts of an arm. Only the ratio of its ends' distances from the pivot matters,
// so whole numbers can give it exactly.
pub type Parts = Int where it >= 1

// The rules for an arm, in terms of the trinkets that hang from it. Something hangs from both ends,
// and each end's `grams` is what really hangs there. The arm balances, with its lighter side on the
// left, and the trinkets couldn't have been split more evenly.
pub spec fn is_right_for(arm: Arm, group: [Trinket]) -> Bool {
  if not (0 < arm.cut < group.size) { return false }

  (left, right) = (weight(group[..arm.cut]), weight(group[arm.cut..]))
  arm.left.grams == left
    and arm.right.grams == right
    and left * arm.left.distance == right * arm.right.distance
    and left <= right
    and no_split_is_closer(group, right - left)
}

// True if, however the group is dealt into two sides, they differ by at least this much.
pub spec fn no_split_is_closer(group: [Trinket], difference: Int) -> Bool {
  every a: List<Trinket> {
    every b: List<Trinket> {
      if is_permutation(a + b, group) {
        max(weight(a) - weight(b), weight(b) - weight(a)) >= difference
      }
    }
  }
}

// Hangs a group that weighs `grams` from one arm, and puts the left end's trinkets first.
pub fn hang(edit group: [Trinket], grams: Int) -> Arm {
  require group.size >= 2
  proved require grams == weight(group)

  // It comes up with an arm, unless memory or stack runs out or the pivot's own checks fail.
  claim terminates
  claim never panics except [pivot_distances, "deep recursion"]

  // Every trinket hangs from exactly one end, and nothing else does.
  claim is_permutation(group, old group)
  claim result.left.grams + result.right.grams == grams

  claim is_right_for(result, group)

  (cut, lighter) = split.lighter_side_first(edit group, grams)
  prove every a: List<Trinket> {
    every b: List<Trinket> {
      if is_permutation(a + b, group) {
        min(weight(a), weight(b)) <= lighter and weight(a) + weight(b) == grams
      }
    }
  } by {
    subsets.side_is_a_total(old group, a, b)
    subsets.rest_is_a_total(old group, weight(a))
  }

  // The first trinket could hang alone, so the best split has something on each end.
  proof subsets.side_is_a_total(old group, (old group)[..1], (old group)[1..])
  proof subsets.rest_is_a_total(old group, (old group)[0].grams)
  prove weight((old group)[1..]) >= (old group)[1].grams
  (left_distance, right_distance) = pivot_distances(lighter, grams - lighter)
  Arm {
    cut,
    left: End { grams: lighter, distance: left_distance },
    right: End { grams: grams - lighter, distance: right_distance },
  }
}

// Returns the left and right distances, in lowest terms. Each is in proportion to the weight on the
// other side.
fn pivot_distances(left: Grams, right: Grams) -> (Parts, Parts) {
  claim left * result.0 == right * result.1

  // A u64's gcd is quicker than an Int's, but doesn't claim to divide them. The divisions below
  // give the remainders anyway.
  common = Int(u64(left).gcd(u64(right)))
  if left % common != 0 or right % common != 0 { panic("the gcd doesn't divide the weights") }
  (right / common, left / common)
}
