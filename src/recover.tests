import ./plain
import ./samples { numbered }
import ./shapes { Shape }

// Gathers a subset, and expects the plain version's, or none if no subset makes the target.
fn expect_plain_subset(weights: [Int], target: Int, place: Place) {
  trinkets = numbered(weights)
  var group = copy trinkets
  cut = gather(edit group, weights.sum(), target, place)
  if not plain.can_make(weights, target) {
    expect cut is none and group == trinkets
    return
  }

  chosen = plain.choose(weights, target)
  first = trinkets.filter(trinket => chosen[trinket.name_at] == (place is :start))
  last = trinkets.filter(trinket => chosen[trinket.name_at] != (place is :start))
  expect cut == first.size and group == first + last
}

test "gather breaks ties as the plain version does, for every target among up to eight trinkets" {
  set_time_limit(120s)
  size = each(1..=8)
  for code in 0..1 << size {
    weights = List.filled_by(size, i => ((code >> i) & 1) + 1)
    for target in 0..=weights.sum() { expect_plain_subset(weights, target, :start) }
  }
}

type GroupSize = Int where 1 <= it <= 40

test "gather picks the plain version's subset, or finds that there's none" (
  shape: Shape,
  size: GroupSize,
  seed: u16,
  target: u16,
  place: Place,
) {
  weights = shapes.weights(shape, size, seed)
  expect_plain_subset(weights, min(Int(target) / 4, weights.sum()), place)
}

test "the heaviest trinkets fit in a lane" {
  place = each(Place.all)
  expect_plain_subset([2, 100_000, 3, 1, 3], each(4, 5), place)
  expect_plain_subset(List.filled(handful.most_trinkets, 100_000), each(399_999, 400_000), place)
}

// These are too heavy for a short vector, and have too few totals for the first search to find one.
test "a search that has to widen finds the plain version's subset" {
  weights =
    shapes.weights(each(Shape.heavy, Shape.nearly_equal), each(9, 14, 40), 2).map(w => w + 3000)
  expect_plain_subset(weights, weights[1..].sum() / 2, :start)
  expect_plain_subset(weights, weights[weights.size - each(2, 4)..].sum(), :end)
}

// The weights are over twice the target in all, so it's the target that picks the vector. Only the
// front can make it if `share` is all of it, and only the back if that's 0.
test "a target is gathered where one length of vector gives way to the next" {
  target = each(short.bits_in_16, short.bits_in_32, short.bits_in_64) + each(-1, 0, 1)
  share = each(0, 1, 64, target - 1, target)
  (front, back) = (weights_making(share), weights_making(target - share))
  expect_plain_subset(front + back, target, each(Place.all))
  expect_plain_subset(front + back, target + 2, :start)
}

// Returns five weights, of which only the last is light enough to be in a short vector.
fn weights_making(total: Int) -> List<Int> {
  [5000, 5001, 5002, 5003, if total == 0 { 5004 } else { total }]
}

// A heavy target is still found with a short vector if the front weighs nearly the same.
test "a target is gathered when it and the front differ by about the longest short vector" {
  excess = each(-1, 1) * (short.bits_in_64 + each(-2, -1, 0, 1))
  (front, left_out) = ([9000, 1, 9001, 4095, 9003], each(0, 1, 4095, 4096))
  target = front.sum() - excess
  back = [40_000, 40_001, 40_002, 40_003, max(left_out - excess, 1)]
  expect_plain_subset(front[..] + back, target, :start)
}
