import random
import ./plain

const weightless = Settings { gap: 10, grams_per_metre: 0, step: 1 }

fn load(milligrams: Positive, reach: Positive) -> Load {
  Load { milligrams, reach, radius: Distance(reach, 1) }
}

fn Load.has_radius(self, exact: Distance) -> Bool {
  @radius.is_at_most(exact) and exact.is_at_most(@radius)
}

test "the rod's own weight moves the pivot toward its middle" {
  (cork, cone) = (Load.of_trinket(9, 40), Load.of_trinket(22, 60))
  expect fit(cork, cone, weightless)?.pivot == Pivot { numerator: 22, denominator: 31 }
  rod = fit(cork, cone, Settings { ..weightless, grams_per_metre: 25 }) else panic("no rod fits")
  expect rod.length == 60 and rod.pivot == Pivot { numerator: 7, denominator: 10 }
  expect rod.loaded.milligrams == 32_500 and rod.loaded.reach == 62
}

test "a radius isn't rounded, whichever end it goes by" {
  (light, heavy) = (Load.of_trinket(1, 41), Load.of_trinket(2, 41))
  (left, right) = each((light, heavy), (heavy, light))
  rod = fit(left, right, weightless) else panic("no rod fits")

  // That's two thirds of 52 mm, and half of 41.
  expect rod.loaded.reach == 56 and rod.loaded.has_radius(Distance(331, 6))
}

test "each odd width is rounded up by itself" {
  expect fit(Load.of_trinket(5, 41), Load.of_trinket(5, 41), weightless)?.length == 52
}

test "a rod is made longer to leave room for a knot, at either end" {
  (bead, key) = (Load.of_trinket(3, 12), Load.of_trinket(30, 55))
  expect fit(bead, key, weightless)?.length == 55
  expect fit(key, bead, weightless)?.length == 55
}

test "a rod may be 100000 mm and no more, for the knot or for the loads" {
  bead = Load.of_trinket(1, 30)
  expect fit(bead, Load.of_trinket(19_999, 30), weightless)?.length == 100_000
  expect fit(bead, Load.of_trinket(20_000, 30), weightless) is none
  expect fit(bead, load(1000, 99_975), weightless)?.length == 100_000
  expect fit(bead, load(1000, 99_976), weightless) is none
}

test "a mark that's exactly between two tenths is rounded to the even one" {
  (light, heavy) = (Load.of_trinket(1, 20), Load.of_trinket(3, 20))
  expect fit(light, heavy, Settings { ..weightless, gap: 1 })?.mark_in_tenths() == 158
  expect fit(light, heavy, Settings { ..weightless, gap: 3 })?.mark_in_tenths() == 172
}

fn cut_for(left: Load, right: Load, step: Step) -> Int? {
  fit(left, right, Settings { ..weightless, step }).map(rod => Int(rod.length))
}

fn cut_for_widths(left: Width, right: Width, step: Step) -> Int? {
  cut_for(Load.of_trinket(5, left), Load.of_trinket(5, right), step)
}

test "a length goes to the nearest step, and up from halfway" {
  expect cut_for_widths(86, 88, 10) == 100
  expect cut_for_widths(30, 60, 10) == 60
  expect cut_for_widths(40, 60, 10) == 60

  // 51 mm is halfway, so it goes up even though 50 would keep the gap.
  expect cut_for_widths(35, 45, 2) == 52
}

test "a length goes down just when the loads still keep the gap" {
  expect cut_for_widths(35, 45, 1) == 51
  expect cut_for_widths(35, 45, 10) == 50
  expect cut_for_widths(36, 45, 10) == 60
  expect cut_for_widths(42, 42, 10) == 60
}

test "a length doesn't go down to leave no room for a knot, or no rod" {
  (bead, key) = (Load.of_trinket(3, 12), Load.of_trinket(28, 12))
  expect cut_for(bead, key, 1) == 52
  expect cut_for(bead, key, 10) == 60 and cut_for(key, bead, 10) == 60
  expect cut_for_widths(40, 60, 1000) == 1000

  // Here the loads decide the 51 mm and would fit in 50, but the knot wouldn't.
  expect cut_for(Load.of_trinket(10, 35), Load.of_trinket(91, 45), 1) == 51
  expect cut_for(Load.of_trinket(10, 35), Load.of_trinket(91, 45), 10) == 60
}

test "the limit of 100000 mm goes by the rod as it's cut" {
  (bead, anvil) = (Load.of_trinket(1, 30), Load.of_trinket(19_999, 30))
  expect cut_for(bead, anvil, 1000) == 100_000
  expect cut_for(bead, anvil, 60) is none

  wide = Load { milligrams: 1000, reach: 99_976, radius: Distance(99_975, 1) }
  expect cut_for(bead, wide, 1) is none
  expect cut_for(bead, wide, 10) == 100_000
  expect cut_for(bead, load(1000, 99_976), 10) is none
}

fn any_scale(edit rng: random.Rng, most: Int) -> Int {
  rng.between(1, most >> rng.below(most.bit_width()))
}

test "a rod's length is the first that fits, for loads and rods of any scale" (seed: u64) {
  var rng = random.new(seed)
  left = load(any_scale(edit rng, 1 << 40), any_scale(edit rng, 70_000))
  right = load(any_scale(edit rng, 1 << 40), any_scale(edit rng, 70_000))
  (gap, grams_per_metre) = (any_scale(edit rng, 1001) - 1, any_scale(edit rng, 1001) - 1)
  clear = left.reach + gap + right.reach
  for step in [1, any_scale(edit rng, 1000)] {
    expect fit(left, right, Settings { gap, grams_per_metre, step }).map(rod => Int(rod.length))
      == plain.cut_length(clear, clear, left.milligrams, right.milligrams, grams_per_metre, step)
  }
}
