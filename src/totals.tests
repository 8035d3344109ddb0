// These are heavy enough to fill dozens of words, and light enough for the plain version.
type SmallGrams = Int where 1 <= it <= 700
type SmallLimit = Int where 0 <= it <= 3000

// The plain version, with a Bool for each total and a new list for each weight.
fn plain_totals(weights: [Int], limit: Int) -> List<Bool> {
  var made = List.filled_by(limit + 1, total => total == 0)
  for weight in weights {
    made =
      List.filled_by(limit + 1, total => made[total] or (total >= weight and made[total - weight]))
  }

  made
}

fn Totals.has(self, total: Int) -> Bool { @word_from(total) & 1 == 1 }

fn expect_plain_totals(weights: [Grams], limit: Int) {
  totals = Totals(weights, limit)
  made = plain_totals(weights.map(weight => Int(weight)), limit)
  var largest = 0
  for total, is_made in made {
    if is_made { largest = total }
    expect totals.has(total) == is_made
    expect totals.largest_up_to(total) == largest
  }

  var smallest: Int? = none
  for total, is_made in reverse made {
    if is_made { smallest = total }
    expect totals.smallest_from(total) == smallest
  }

  for start in -70..limit - 62 by 7 {
    word = totals.word_from(start)
    for k in 0..64 {
      expect ((word >> k) & 1 == 1) == (start + k >= 0 and made[start + k])
    }
  }
}

test "each weight is used at most once" {
  totals = Totals([3, 5, 5], 20)
  expect List.filled_by(21, total => total).filter(total => totals.has(total))
    == [0, 3, 5, 8, 10, 13]
}

test "the long vector has the plain version's totals" (
  weights: List<SmallGrams>,
  limit: SmallLimit,
) {
  expect_plain_totals(weights.map(weight => Grams(weight)), limit)
}

test "the totals are right for shifts and limits at the edge of a word, or of eight words" {
  weight = each(1, 63, 64, 65, 128, 511, 512, 513)
  expect_plain_totals([weight, 2, 61, 300, weight, 450, 577], each(575, 576, 1087, 1088, 2500))
}

// Weights are sorted, so it takes many light ones for a shift to read words next to those it
// changes.
test "a short shift of a long vector uses no weight twice" {
  lightest = each(37, 64, 101)
  expect_plain_totals(List.filled_by(40, i => Grams(lightest + i)), 4200)
}

test "equal weights make the same totals when they're bundled" {
  expect_plain_totals(List.filled(40, Grams(each(37, 64, 101))), 4200)
  expect_plain_totals(List.filled(each(1..=16), Grams(7)) + [14, 3], each(30, 130))
}

test "a weight over the limit takes no room" {
  totals = Totals([7, 1 << 60], 1 << 59)
  expect totals.words.size == 1
  expect totals.largest_up_to(1 << 59) == 7 and not totals.has(1 << 59)
}
