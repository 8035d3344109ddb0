// Slow and obvious versions for the tests to compare with. They call none of the program's code.

import big

pub type UpToAKilogram = Int where 1 <= it <= 1000
pub type SmallGroup = List<UpToAKilogram> where 2 <= it.size <= 12

// Tries every subset, and returns the least difference between it and the rest.
pub fn least_difference(weights: [Int]) -> Int {
  var least = weights.sum()
  for subset in 0..1 << weights.size {
    var difference = 0
    for i, weight in weights {
      difference += if (subset >> i) & 1 == 1 { weight } else { -weight }
    }

    least = min(least, difference.abs())
  }

  least
}

// Returns a bit for each total up to `limit`, and makes a new list for each weight.
pub fn totals(weights: [Int], limit: Int) -> List<u64> {
  var words = List.filled(min(limit, weights.filter(w => w <= limit).sum()) / 64 + 1, u64(0))
  words[0] = 1
  for weight in weights {
    var next = copy words
    for i in weight / 64..words.size {
      next[i] |= words[i - weight / 64] <<% (weight % 64)
      if weight % 64 > 0 and i + 1 < words.size {
        next[i + 1] |= words[i - weight / 64] >> (64 - weight % 64)
      }
    }

    words = next
  }

  words
}

pub fn has(words: [u64], total: Int) -> Bool {
  total / 64 < words.size and (words[total / 64] >> (total % 64)) & 1 == 1
}

// Says of each weight whether it hangs on the left. Of equally even splits, this is the one that
// the program has to pick, so that a drawer's plan never changes.
pub fn lighter_side(weights: [Int]) -> List<Bool> {
  made = totals(weights, weights.sum() / 2)
  var target = min(weights.sum() / 2, made.size * 64)
  while not has(made, target) { target -= 1 }
  choose(weights, target)
}

pub fn can_make(weights: [Int], target: Int) -> Bool { has(totals(weights, target), target) }

// Says of each weight whether it's in a subset that weighs `target`. There has to be one.
pub fn choose(weights: [Int], target: Int) -> List<Bool> {
  rest = weights.sum() - target
  if target == 0 { return List.filled(weights.size, false) }
  if rest < target { return choose(weights, rest).map(is_chosen => not is_chosen) }

  (front, back) = (weights[..weights.size / 2], weights[weights.size / 2..])
  (front_totals, back_totals) = (totals(front, target), totals(back, target))
  var share = min(target, front_totals.size * 64)
  while not (has(front_totals, share) and has(back_totals, target - share)) { share -= 1 }
  choose(front, share) + choose(back, target - share)
}

// The tests have their own copy, so that they notice a change to the program's.
pub const legend = """
  Each ┬ is an arm, with its left end listed first. Its pivot is measured from the
  left end, and is followed by weight × distance for each side.
  """

// Returns the whole plan for trinkets that are given by name and weight.
pub fn plan(trinkets: [(Text, Int)]) -> Text {
  if trinkets.size == 1 { return "One trinket needs no arm.\n\n{branch(trinkets, "")}" }

  """
    {trinkets.size} trinkets, {trinkets.sum(trinket => trinket.1)} g in all.
    {legend}

    {branch(trinkets, "")}
    """
}

fn branch(trinkets: [(Text, Int)], margin: Str) -> Text {
  if trinkets is [(name, grams)] { return "─ {name}: {grams} g\n" }

  var left = List<(Text, Int)>(), right = List<(Text, Int)>()
  for i, goes_left in lighter_side(trinkets.map(trinket => trinket.1)) {
    if goes_left { left.push(trinkets[i]) } else { right.push(trinkets[i]) }
  }

  (left_grams, right_grams) = (left.sum(trinket => trinket.1), right.sum(trinket => trinket.1))
  common = left_grams.gcd(right_grams)
  (left_distance, right_distance) = (right_grams / common, left_grams / common)
  length = left_distance + right_distance
  per_mille = Int(1000).mul_div(left_distance, length, :half_even) else never
  is_near_end = 10_000 * left_distance >= 9995 * length
  percent = if is_near_end { "over 99.9" } else { "{per_mille / 10}.{per_mille % 10}" }
  "┬ pivot at {left_distance}/{length} ({percent}%): "
    + "{left_grams} g × {left_distance} = {right_grams} g × {right_distance}\n"
    + "{margin}├─{branch(left, "{margin}│ ")}"
    + "{margin}└─{branch(right, "{margin}  ")}"
}

// True if the pivot is 5 mm from both ends. The loads are in milligrams.
fn can_tie(length: Int, left: Int, right: Int, grams_per_metre: Int) -> Bool {
  rod = grams_per_metre * length
  (twice_moment, twice_weight) = (2 * right * length + rod * length, 2 * (left + rod + right))
  5 * twice_weight <= twice_moment <= (length - 5) * twice_weight
}

// Tries each length in turn, from `clear`, until it can be tied, and rounds that to the nearest
// step. From there it goes up in steps, until the rod can be tied and is at least `safe`.
pub fn cut_length(
  clear: Int,
  safe: Int,
  left: Int,
  right: Int,
  grams_per_metre: Int,
  step: Int,
) -> Int? {
  var length = clear
  while not can_tie(length, left, right, grams_per_metre) {
    if length > 100_000 + step { return none }
    length += 1
  }

  over = length % step
  length += if 2 * over >= step { step - over } else { -over }
  while length < safe or not can_tie(length, left, right, grams_per_metre) { length += step }
  if length <= 100_000 { length } else { none }
}

// What hangs from the first arm that would be too long, in the words of the message.
pub data TooLong { loads: Text }

// Returns the whole build sheet for two or more trinkets that are given by name, weight and width.
pub fn sheet(trinkets: [(Text, Int, Int)], gap: Int, grams_per_metre: Int, step: Int) -> Text {
  var arms = List<Text>()
  top = build(edit arms, trinkets, gap, grams_per_metre, step)
  "{arms.join("")}Rod: {top.rod_length} mm. Turning circle: {2 * top.reach} mm.\n"
}

fn load_in_words(trinkets: [(Text, Int, Int)]) -> Text {
  if trinkets is [(name, grams, _)] { return "{name} ({grams} g)" }
  "{trinkets.size} trinkets ({trinkets.sum(trinket => trinket.1)} g)"
}

// A load can really swing `swing / unit` millimetres from its thread.
data Built {
  label: Text,
  milligrams: Int,
  reach: Int,
  rod_length: Int,
  swing: big.Integer,
  unit: big.Integer,
}

fn build(
  edit arms: List<Text>,
  trinkets: [(Text, Int, Int)],
  gap: Int,
  grams_per_metre: Int,
  step: Int,
) -> Built {
  if trinkets is [(name, grams, width)] {
    label = "{name}: {grams} g, {width} mm"
    (swing, unit) = (big.Integer.from_int(width), big.Integer.from_int(2))
    return Built {
      label,
      milligrams: grams * 1000,
      reach: (width + 1) / 2,
      rod_length: 0,
      swing,
      unit,
    }
  }

  var on_left = List<(Text, Int, Int)>(), on_right = List<(Text, Int, Int)>()
  for i, goes_left in lighter_side(trinkets.map(trinket => trinket.1)) {
    if goes_left { on_left.push(trinkets[i]) } else { on_right.push(trinkets[i]) }
  }

  left = build(edit arms, on_left, gap, grams_per_metre, step)
  right = build(edit arms, on_right, gap, grams_per_metre, step)
  clear = left.reach + right.reach + gap
  unit = left.unit.mul(right.unit)
  (left_swing, right_swing) = (left.swing.mul(right.unit), right.swing.mul(left.unit))
  safe =
    gap + (left_swing.add(right_swing).div_rounded(unit, :ceiling)?.to_int() else panic("too far"))
  length = cut_length(clear, safe, left.milligrams, right.milligrams, grams_per_metre, step)
    else fail TooLong { loads: "{load_in_words(on_left)} opposite {load_in_words(on_right)}" }
  rod_length = left.rod_length + right.rod_length + length
  milligrams = 1000 * trinkets.sum(trinket => trinket.1) + grams_per_metre * rod_length

  // The pivot is `moment / whole` millimetres from the left end.
  moment = 2 * right.milligrams * length + grams_per_metre * length * length
  whole = 2 * milligrams
  (below, over) = (10 * moment / whole, 10 * moment % whole)
  tenths = below + Int(2 * over > whole or (2 * over == whole and below % 2 == 1))
  common = moment.gcd(whole * length)
  farthest = max(moment + left.reach * whole, (length + right.reach) * whole - moment)
  arms.push(
    "Arm {arms.size + 1}: cut {length} mm, mark {(F64(tenths) / 10.0).to_fixed(1)} mm "
      + "({moment / common}/{whole * length / common}), "
      + "weighs {(F64(milligrams) / 1000.0).to_fixed(3)} g\n"
      + "  left: {left.label}\n  right: {right.label}\n"
  )

  by_left = unit.mul_int(moment).add(left_swing.mul_int(whole))
  by_right = unit.mul_int(length * whole - moment).add(right_swing.mul_int(whole))
  Built {
    label: "arm {arms.size}",
    milligrams,
    reach: farthest.ceil_div(whole),
    rod_length,
    swing: if by_left.compare(by_right) > 0 { by_left } else { by_right },
    unit: unit.mul_int(whole),
  }
}
