// The terms and lemmas that handful.stet's proofs use.
part of handful

spec fn has(subset: Int, slot: Int) -> Bool { 0 <= slot < 8 and (subset >> slot) & 1 == 1 }

// The weight of a subset of four slots.
spec fn subset_weight(subset: Int, a: Int, b: Int, c: Int, d: Int) -> Int {
  (if has(subset, 3) { a } else { 0 })
    + (if has(subset, 2) { b } else { 0 })
    + (if has(subset, 1) { c } else { 0 })
    + (if has(subset, 0) { d } else { 0 })
}

// The weight of those of the first `count` trinkets whose slots are in the subset.
spec fn picked_weight(group: [Trinket], slots: [Slot], subset: Int, count: Int) -> Int {
  require 0 <= count <= group.size, count <= slots.size

  if count == 0 { return 0 }
  picked_weight(group, slots, subset, count - 1)
    + if has(subset, Int(slots[count - 1])) { group[count - 1].grams } else { 0 }
}

// Two subsets that agree on every slot weigh the same, and two that never do share out the group.
proof fn picks_or_leaves(group: [Trinket], slots: [Slot], a: Int, b: Int, agree: Bool, count: Int) {
  require 0 <= count <= group.size, count <= slots.size
  require every i in 0..count { has(b, Int(slots[i])) == (has(a, Int(slots[i])) == agree) }
  claim picked_weight(group, slots, b, count)
    == if agree {
      picked_weight(group, slots, a, count)
    } else {
      weight(group[..count]) - picked_weight(group, slots, a, count)
    }
}
