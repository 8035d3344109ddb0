// The terms and lemmas that handful.stet's proofs use.
part of handful

spec fn has(subset: Int, slot: Int) -> Bool { 0 <= slot < 8 and (subset >> slot) & 1 == 1 }

// The weight of a subset of four slots.
spec fn subset_weight(subset: Int, a: Int, b: Int, c: Int, d: Int) -> Int {
  (if has(subset, 3) { a } else { 0 })
    + (if has(subset, 2) { b } else { 0 })
    + (if has(subset, 1) { c } else { 0 })
    + (if has(subset, 0) { d } else { 0 })
}

// The weight of those of the first `count` trinkets whose slots are in the subset.
spec fn picked_weight(group: [Trinket], slots: [Slot], subset: Int, count: Int) -> Int {
  require 0 <= count <= group.size, count <= slots.size

  if count == 0 { return 0 }
  picked_weight(group, slots, subset, count - 1)
    + if has(subset, Int(slots[count - 1])) { group[count - 1].grams } else { 0 }
}

// Two subsets that agree on every slot weigh the same, and two that never do share out the group.
proof fn picks_or_leaves(group: [Trinket], slots: [Slot], a: Int, b: Int, agree: Bool, count: Int) {
  require 0 <= count <= group.size, count <= slots.size
  require every i in 0..count { has(b, Int(slots[i])) == (has(a, Int(slots[i])) == agree) }
  claim picked_weight(group, slots, b, count)
    == if agree {
      picked_weight(group, slots, a, count)
    } else {
      weight(group[..count]) - picked_weight(group, slots, a, count)
    }
}

spec fn Four.has_lane_for(self, total: Int) -> Bool {
  any k in 0..16 { @totals[k] == total }
}

// The sixteen lanes have all the totals of four weights.
proof fn four_has_lane(weights: [Int], total: Int) {
  require weights.size == 4
  claim if can_make(weights, total) {
    any k in 0..16 {
      subset_weight(k, weights[0], weights[1], weights[2], weights[3]) == total
    }
  }
}

spec fn front_of(weights: [Weight; 8]) -> [Int] { [weights[7], weights[6], weights[5], weights[4]] }
spec fn back_of(weights: [Weight; 8]) -> [Int] { [weights[3], weights[2], weights[1], weights[0]] }

spec fn slots_weight(subset: Int, weights: [Weight; 8]) -> Int {
  subset_weight(subset >> 4, weights[7], weights[6], weights[5], weights[4])
    + subset_weight(subset & 15, weights[3], weights[2], weights[1], weights[0])
}

// True if each trinket's weight is in its slot, and the other slots weigh nothing.
spec fn is_laid_out(weights: [Weight; 8], group: [Trinket]) -> Bool {
  if group.size > most_trinkets { return false }

  Layout { slots, used } = layout_by_size[group.size]
  (every i in 0..group.size { weights[Int(slots[i])] == group[i].grams })
    and every slot in 0..8 { weights[slot] == 0 or has(Int(used), slot) }
}

proof fn slots_have_the_totals(weights: [Weight; 8], group: [Trinket], total: Int) {
  require is_laid_out(weights, group)
  claim can_make(front_of(weights) + back_of(weights), total) == has_total(group, total)
  claim if group.size <= 4 { front_of(weights) == [0, 0, 0, 0] } by { cases group.size }

  all = front_of(weights) + back_of(weights)
  Layout { slots, used } = layout_by_size[group.size]
  prove every slot in 0..8 { (weights[slot] != 0) == has(Int(used), slot) } by { cases group.size }
  listed = slots[..group.size].map(slot => Int(weights[Int(slot)]))
  prove listed == subsets.weights_of(group)
  prove all.filter(grams => grams != 0) == listed by { cases group.size }
  subsets.zeros_are_ignored(all, total)
}

proof fn subset_picks_trinkets(
  weights: [Weight; 8],
  group: [Trinket],
  before: [Trinket; most_trinkets],
  subset: Int,
) {
  require is_laid_out(weights, group), before[..group.size] == group, 0 <= subset < 256

  spec slots = layout_by_size[group.size].slots
  claim picked_weight(before, slots, subset, group.size) == slots_weight(subset, weights) by {
    unfold picked_weight(before, slots, subset, group.size) 9
  }
}

// The slots that go first are those in use that are in the subset, or else those that aren't.
proof fn first_slots(size: Int, subset: Int, goes_first: Bool, first: Int) {
  require 0 <= size <= most_trinkets, 0 <= subset < 256
  require first == (if goes_first { subset } else { ~subset }) & Int(layout_by_size[size].used)

  spec slots = layout_by_size[size].slots
  claim first.count_ones() == slots[..size].count(slot => has(first, Int(slot)))
  claim every i in 0..size {
    has(first, Int(slots[i])) == (has(subset, Int(slots[i])) == goes_first)
  }
}
