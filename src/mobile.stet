// Designs a mobile: splits the trinkets down to single pieces, and places each arm's pivot.
import ./split
import ./trinket { Grams, Trinket, weigh }

pub type Mobile = piece(Trinket) | arm(left: End, right: End)

// One end of an arm. `grams` is the weight of its whole load, since arms and threads weigh nothing.
pub data End { load: Mobile, grams: Grams, distance: Distance }

// How far an end is from its pivot, in equal parts of that arm. Only the ratio of an arm's two
// distances matters, so whole numbers can give it exactly.
pub type Distance = Int where it >= 1

pub fn design(trinkets: [Trinket]) -> Mobile {
  require trinkets.size > 0

  // Every trinket hangs exactly once, and nothing else does.
  tested claim is_permutation(pieces(result), trinkets)
  tested claim every_arm_balances(result)

  var group = copy trinkets
  hang(edit group, weigh(trinkets))
}

fn hang(edit group: [Trinket], grams: Int) -> Mobile {
  if group.size == 1 { return :piece(group[0]) }

  (cut, left_grams) = split.lighter_side_first(edit group, grams)
  right_grams = grams - left_grams
  (left_distance, right_distance) = pivot_distances(left_grams, right_grams)
  left = hang(edit group[..cut], left_grams)
  right = hang(edit group[cut..], right_grams)
  :arm(left: End { load: left, grams: left_grams, distance: left_distance }, right: End {
    load: right,
    grams: right_grams,
    distance: right_distance,
  })
}

// Returns the left and right distances, in lowest terms. Each is in proportion to the weight on the
// other side.
fn pivot_distances(left: Grams, right: Grams) -> (Distance, Distance) {
  claim left * result.0 == right * result.1

  common = left.gcd(right)
  (right / common, left / common)
}

// All that hangs from a mobile, from left to right.
spec fn pieces(mobile: Mobile) -> [Trinket] {
  match mobile {
    :piece(trinket) => [trinket]
    :arm(left, right) => pieces(left.load) + pieces(right.load)
  }
}

spec fn weight(mobile: Mobile) -> Int { pieces(mobile).sum(trinket => trinket.grams) }

// This weighs the trinkets that really hang from each end, and holds the end's `grams` to that.
spec fn every_arm_balances(mobile: Mobile) -> Bool {
  match mobile {
    :piece(_) => true
    :arm(left, right) => weight(left.load) * left.distance == weight(right.load) * right.distance
      and left.grams == weight(left.load)
      and right.grams == weight(right.load)
      and every_arm_balances(left.load)
      and every_arm_balances(right.load)
  }
}
