import random
import tasks
import ./drawer
import ./plain
import ./samples { drawer_text }
import ./shapes { Shape }

fn plan_of(trinkets: [(Text, Int)], section_size: Int = 256) -> Text {
  parsed = drawer.parse(drawer_text(trinkets).into_bytes())
  var plan = Plan(parsed.trinkets, parsed.grams, section_size), text = List<u8>()
  while plan.next() is some(section) { text.append(section.draw(parsed.names)) }
  text.into_text() else panic("the plan isn't UTF-8")
}

test "arms hang from both ends of an arm" {
  expect plan_of([("key", 30), ("shell", 24), ("bell", 41), ("bead", 3), ("cork", 9)]) == """
    5 trinkets, 107 g in all.
    {plain.legend}

    ┬ pivot at 54/107 (50.5%): 53 g × 54 = 54 g × 53
    ├─┬ pivot at 41/53 (77.4%): 12 g × 41 = 41 g × 12
    │ ├─┬ pivot at 3/4 (75.0%): 3 g × 3 = 9 g × 1
    │ │ ├── bead: 3 g
    │ │ └── cork: 9 g
    │ └── bell: 41 g
    └─┬ pivot at 5/9 (55.6%): 24 g × 5 = 30 g × 4
      ├── shell: 24 g
      └── key: 30 g

    """
}

test "one trinket has no arm" {
  expect plan_of([("key", 30)]) == "One trinket needs no arm.\n\n─ key: 30 g\n"
}

test "the fraction stays exact when the percentage can't" {
  expect plan_of([("bead", 1), ("anvil", 100_000)]).contains("pivot at 100000/100001 (over 99.9%)")
}

fn expect_plain_plan(weights: [Int], section_size: Int) {
  trinkets = List.filled_by(weights.size, i => ("n°{i}{"x".repeat(i * i % 50)}", weights[i]))
  expect plan_of(trinkets, section_size) == plain.plan(trinkets)
}

test "numbers and names of every length are drawn as the plain version draws them" {
  grams = 10.pow(each(0..=5)) + each(-1, 0)
  name = "x".repeat(each(1, 30, 31, 32, 33, 5000))
  trinkets: List<(Text, Int)> = [(name, max(grams, 1)), ("bead", 1), (name, 7)]
  expect plan_of(trinkets) == plain.plan(trinkets)
}

// The last three doublings are too heavy for one trinket, so they take two, four and eight.
test "a margin that's wider than a block is drawn whole" {
  weights = List.filled_by(17, i => 1 << i) + List.filled(2 + 4 + 8, 1 << 16)
  expect plan_of(weights.map(grams => ("bead", grams))).contains("│ ".repeat(18))
  expect_plain_plan(weights, each(1, 2, 256))
}

test "a percentage that's exactly between two is rounded to the even one" {
  expect plan_of([("bead", 7), ("key", 9)]).contains("9/16 (56.2%)")
  expect plan_of([("bead", 5), ("key", 11)]).contains("11/16 (68.8%)")
}

// Fifty grams is the most that can hang opposite 1999 times as much in one trinket.
test "a pivot is over 99.9% just from 99.95% on, and is never at an end" {
  for light in 1..=50 {
    for heavy in [1999 * light - 1, 1999 * light, 1999 * light + 1, 100_000] {
      text = plan_of([("anvil", heavy), ("bead", light)])
      expect not text.contains("(100.0%)") and not text.contains("(0.0%)")
      expect text.contains(if heavy >= 1999 * light { "(over 99.9%)" } else { "(99.9%)" })
    }
  }
}

type DrawerSize = Int where 1 <= it <= 50

test "the plan is the plain version's, however it's cut into sections" (
  shape: Shape,
  size: DrawerSize,
  seed: u16,
  section_size: DrawerSize,
) {
  expect_plain_plan(shapes.weights(shape, size, seed), section_size)
}

// A vector for half of two thousand trinkets is some 60 KB, so one for each would be 120 MB.
fn expect_little_memory(weights: [Int]) {
  parsed = drawer.parse(drawer_text(weights.map(grams => ("bead", grams))).into_bytes())
  lines = tasks.isolated(limits: tasks.Limits { memory: 1 << 20 }, () => {
    var plan = Plan(parsed.trinkets, parsed.grams), count = 0
    while plan.next() is some(section) {
      count += section.draw(parsed.names).count(byte => byte == '\n')
    }

    count
  })

  expect lines == 4 + 2 * weights.size - 1
}

test "two thousand trinkets are hung in a megabyte" {
  set_time_limit(120s)
  expect_little_memory(shapes.weights(each(Shape.spread, Shape.lightest_first), 2000, 1))
}

// Most drawers never need a whole vector. Here every total is a multiple of 3 or one more, and half
// is neither, so all the searches have to run to their ends.
test "two thousand trinkets that can't be split in half are hung in a megabyte" {
  set_time_limit(120s)
  var rng = random.new(1)
  var weights = List.filled_by(1998, _ => 3 * rng.between(1, 333))
  weights.extend([1, if weights.sum() % 2 == 0 { 3 } else { 6 }])
  expect weights.sum() % 6 == 4
  expect_little_memory(weights)
}

test "up to twelve trinkets of any scale are hung in a megabyte" (seed: u64) {
  var rng = random.new(seed)
  heaviest = 10.pow(rng.between(0, 5))
  expect_little_memory(List.filled_by(rng.between(2, 12), _ => rng.between(1, heaviest)))
}

test "three heavy trinkets whose heaviest isn't listed first are hung in a megabyte" {
  expect_little_memory([40_000, 80_000, 100_000])
}
