// Splits a group of trinkets into two sides that are as even as they can be.
import ./recover
import ./short
import ./totals { Totals }
import ./trinket { Trinket, weigh }

// About this many trinkets can make nearly every total that's close to half of their weight.
const first_sample = 13

// Moves the lighter side of the most even split to the start of a group that weighs `grams`, and
// returns that side's size and weight. Each side keeps its trinkets in their order.
pub fn lighter_side_first(edit group: [Trinket], grams: Int) -> (Int, Int) {
  target = best_total(group, grams)
  size = recover.gather(edit group, grams, target, :start) else panic("no subset makes the total")
  (size, target)
}

// The sides add up to the whole, so the total that's nearest to half from below is as near as any
// from above.
fn best_total(group: [Trinket], grams: Int) -> Int {
  var ceiling = grams / 2
  if group.size > first_sample {
    ceiling -= ceiling % common_divisor(group)

    // Nothing can beat the ceiling, so the shifting can stop as soon as it's known to be a total.
    var sample = first_sample
    while sample < group.size {
      gap = gap_for(group[..sample], group[sample..], ceiling)
      if largest_total(group[..sample], gap) == gap { return ceiling }
      sample *= 2
    }
  }

  largest_total(group, ceiling)
}

// Takes some of `others` toward `target`, and returns what that leaves for `sample` to make. It
// stops near half of the sample's weight, where its totals are closest together.
fn gap_for(sample: [Trinket], others: [Trinket], target: Int) -> Int {
  aim = weigh(sample) / 2
  var gap = target
  for trinket in others {
    if gap <= aim { break }
    if trinket.grams <= gap { gap -= trinket.grams }
  }

  gap
}

fn largest_total(group: [Trinket], ceiling: Int) -> Int {
  if ceiling < short.bits_in_32 { return short.largest_total<32>(group, ceiling) }
  if ceiling < short.bits_in_64 { return short.largest_total<64>(group, ceiling) }
  Totals.of(group, ceiling).largest_up_to(ceiling)
}

// Every total is a multiple of this.
fn common_divisor(group: [Trinket]) -> Int {
  var common: Int = group[0].grams
  for trinket in group[1..] {
    if common == 1 { break }
    common = common.gcd(trinket.grams % common)
  }

  common
}
