// Slow and obvious versions for the tests to compare with. They call none of the program's code.

pub type UpToAKilogram = Int where 1 <= it <= 1000
pub type SmallGroup = List<UpToAKilogram> where 2 <= it.size <= 12

// Tries every subset, and returns the least difference between it and the rest.
pub fn least_difference(weights: [Int]) -> Int {
  var least = weights.sum()
  for subset in 0..1 << weights.size {
    var difference = 0
    for i, weight in weights {
      difference += if (subset >> i) & 1 == 1 { weight } else { -weight }
    }

    least = min(least, difference.abs())
  }

  least
}
