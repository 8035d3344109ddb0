import random
import tasks
import ./plain { SmallGroup }
import ./samples { numbered }
import ./trinket { weigh }

// Hangs a group down to single trinkets, and holds each arm to the rules.
fn inspect(edit group: [Trinket]) {
  if group.size == 1 { return }

  Arm { cut, left, right } = hang(edit group, weigh(group))
  (left_grams, right_grams) = (weigh(group[..cut]), weigh(group[cut..]))
  expect i128(left_grams) * left.distance == i128(right_grams) * right.distance
  expect left.distance.gcd(right.distance) == 1
  expect right_grams - left_grams
    == plain.least_difference(group.map(trinket => Int(trinket.grams)))
  inspect(edit group[..cut])
  inspect(edit group[cut..])
}

fn expect_good_mobile(weights: [Int]) {
  var group = numbered(weights)
  inspect(edit group)
  expect group.sorted_by(trinket => trinket.name_at) == numbered(weights)
}

test "the pivot moves toward the heavier side" {
  var group = numbered([30, 24])
  expect hang(edit group, 54)
    == Arm { cut: 1, left: End { grams: 24, distance: 5 }, right: End { grams: 30, distance: 4 } }
  expect group == numbered([30, 24]).reversed()
}

test "every arm balances and is as even as the best of all subsets" (group: SmallGroup) {
  expect_good_mobile(group.map(weight => Int(weight)))
}

test "equal weights, and weights that double, are hung evenly and in balance" {
  expect_good_mobile(List.filled(each(2..10), 7))
  expect_good_mobile(List.filled_by(10, i => 1 << i))
}

// These may be equal, close together or far apart.
fn three_of_any_scale(seed: u64) -> List<Int> {
  var rng = random.new(seed)
  base = rng.between(1, 50_000 >> rng.between(0, 15))
  List.filled_by(3, _ => base * rng.between(0, 1) + rng.between(1, 50_000 >> rng.between(0, 15)))
}

test "two or three trinkets are hung in a megabyte, whatever their weights and order" (seed: u64) {
  weights = three_of_any_scale(seed)
  tasks.isolated(limits: tasks.Limits { memory: 1 << 20 }, () => {
    expect_good_mobile(weights[..2])
    for first in 0..3 { expect_good_mobile(weights[first..] + weights[..first]) }
  })
}
