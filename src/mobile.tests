import ./plain { SmallGroup }

fn numbered(weights: [Int]) -> List<Trinket> {
  List.filled_by(weights.size, i => Trinket { name: "trinket {i}", grams: weights[i] })
}

// Holds each arm to the rules, and returns the trinkets that hang from the mobile.
fn inspect(mobile: Mobile) -> List<Trinket> {
  match mobile {
    :piece(trinket) => [trinket]
    :arm(left, right) => {
      (on_left, on_right) = (inspect(left.load), inspect(right.load))
      left_grams = on_left.sum(trinket => trinket.grams)
      right_grams = on_right.sum(trinket => trinket.grams)
      expect left_grams * left.distance == right_grams * right.distance
      expect left.distance.gcd(right.distance) == 1

      both = on_left + on_right
      expect right_grams - left_grams
        == plain.least_difference(both.map(trinket => Int(trinket.grams)))
      both
    }
  }
}

fn expect_good_mobile(weights: [Int]) {
  trinkets = numbered(weights)
  expect inspect(design(trinkets)).sorted_by(trinket => trinket.name[..])
    == trinkets.sorted_by(trinket => trinket.name[..])
}

test "one trinket hangs by itself" {
  expect design(numbered([5])) == :piece(Trinket { name: "trinket 0", grams: 5 })
}

test "the pivot moves toward the heavier side" {
  trinkets = numbered([30, 24])
  expect design(trinkets)
    == :arm(left: End { load: :piece(trinkets[1]), grams: 24, distance: 5 }, right: End {
      load: :piece(trinkets[0]),
      grams: 30,
      distance: 4,
    })
}

test "every arm balances and is as even as the best of all subsets" (group: SmallGroup) {
  expect_good_mobile(group.map(weight => Int(weight)))
}

test "ties, and weights that double so that every split is lopsided" {
  expect_good_mobile(List.filled(each(2..10), 7))
  expect_good_mobile(List.filled_by(10, i => 1 << i))
}
