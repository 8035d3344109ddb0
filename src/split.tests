import random
import ./plain { SmallGroup }
import ./samples { numbered }
import ./shapes { Shape }
import ./trinket { weigh }

// Says of each weight whether it was put on the lighter side, and checks the order of both sides.
fn lighter_side(weights: [Int]) -> List<Bool> {
  trinkets = numbered(weights)
  var group = copy trinkets
  (cut, grams) = lighter_side_first(edit group, weights.sum())
  (left, right) = (group[..cut], group[cut..])
  expect grams == weigh(left)
  expect left == trinkets.filter(trinket => left.has(trinket))
  expect right == trinkets.filter(trinket => not left.has(trinket))
  trinkets.map(trinket => left.has(trinket))
}

// Returns how much heavier the side that wasn't chosen is.
fn difference(weights: [Int]) -> Int {
  chosen = lighter_side(weights)
  var total = 0
  for i, weight in weights {
    total += if chosen[i] { -weight } else { weight }
  }

  total
}

test "the split is found that dealing out the heaviest first would miss" {
  expect lighter_side([8, 7, 6, 5, 4]) == [true, true, false, false, false]
}

test "a trinket that outweighs the rest hangs alone, however heavy it is" {
  expect lighter_side([3, 100_000, 4]) == [true, false, true]
}

test "a split is as even as the best of all subsets" (group: SmallGroup) {
  weights = group.map(weight => Int(weight))
  expect difference(weights) == plain.least_difference(weights)
}

test "any four weights of up to 6 g are split as evenly as they can be" {
  for code in 0..6.pow(4) {
    weights = List.filled_by(4, i => code / 6.pow(i) % 6 + 1)
    expect difference(weights) == plain.least_difference(weights)
  }
}

// Few of these can be split evenly, so the best total is far from half.
test "a few heavy weights are split as evenly as they can be" (seed: u16) {
  var rng = random.new(seed)
  weights = List.filled_by(rng.between(2, 8), _ => rng.between(1, 20_000))
  expect difference(weights) == plain.least_difference(weights)
}

test "a large group with an even split hidden in it is split evenly" (seed: u16) {
  var rng = random.new(seed), weights = List<Int>()
  for _ in 0..20 {
    (a, b) = (rng.between(1, 500), rng.between(1, 500))
    weights.extend([a, b, a + b])
  }

  rng.shuffle(edit weights)
  expect difference(weights) == 0
}

test "an odd number of equal weights leaves one over" {
  expect difference(List.filled(101, 64)) == 64
}

fn expect_plain_split(weights: [Int]) {
  expect lighter_side(weights) == plain.lighter_side(weights)
}

type GroupSize = Int where 2 <= it <= 100

test "a group gets the plain version's split" (shape: Shape, size: GroupSize, seed: u16) {
  expect_plain_split(shapes.weights(shape, size, seed))
}

test "three weights of up to 6 g get the plain version's split, with every kind of tie" {
  for code in 0..6.pow(3) {
    expect_plain_split(List.filled_by(3, i => code / 6.pow(i) % 6 + 1))
  }
}

test "each shape of drawer gets the plain version's split" {
  expect_plain_split(shapes.weights(each(Shape.all), each(5, 8, 9, 16, 17, 33, 70), 1))
}

// The best split is `below` grams short of half, so it's the last bit or near the last word.
test "the best split is found where one length of vector gives way to the next" {
  half = each(short.bits_in_16, short.bits_in_32, short.bits_in_64) + each(-1, 0, 1)
  (below, odd) = (each(0, 1, 63, 64), each(0, 1))
  weights = [200, half + below + odd - 500, 500, half - below - 200]
  expect difference(weights) == 2 * below + odd
  expect_plain_split(weights)
}
