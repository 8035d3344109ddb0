// Does the job of recover.gather for up to eight trinkets, and picks the same subset.
//
// Four trinkets have sixteen subsets, whose weights fit in the lanes of one vector, so they can all
// be compared with a target at once.
part proofs/handful

import cpu/simd512
import ./recover { Place, is_gathered }
import ./subsets { can_make, has_total }
import ./trinket { Trinket, weight }

pub const most_trinkets = 8

// This leaves room in a lane for a sum of weights and a subset's four bits.
pub const most_grams = 1 << 24

type Weight = i32 where 0 <= it <= most_grams
type Total = i32 where 0 <= it <= 4 * most_grams

// A subset has a bit for each of eight slots. The front of the group goes in slots 7 to 4 and the
// back in 3 to 0, and each is shared between its two pairs of slots in the same way. A group of up
// to four only needs slots 3 to 0. The slots that are left over weigh nothing.
type Slot = u8 where it < 8
type Layout { slots: [Slot; most_trinkets], used: u8 }

const layout_by_size: [Layout; most_trinkets + 1] = [
  layout([]),
  layout([1]),
  layout([3, 1]),
  layout([3, 1, 0]),
  layout([3, 2, 1, 0]),
  layout([7, 5, 3, 1, 0]),
  layout([7, 5, 4, 3, 1, 0]),
  layout([7, 5, 4, 3, 2, 1, 0]),
  layout([7, 6, 5, 4, 3, 2, 1, 0]),
]

fn layout(slots: [Slot]) -> Layout {
  var made = Layout { slots: [0; most_trinkets], used: 0 }
  for i, slot in slots {
    made.slots[i] = slot
    made.used |= 1 << Int(slot)
  }

  made
}

pub simd fn gather(edit group: [Trinket], target: Int, place: Place) -> Int? {
  require group.size <= most_trinkets, 0 <= target <= most_grams
  proved require weight(group) <= most_grams
  claim is_permutation(group, old group)
  claim if result is some(cut) { is_gathered(group, cut, target, place) }
  claim if has_total(old group, target) { result is not none }

  simd512.enable()
  Layout { slots, used } = layout_by_size[group.size]
  var weights = [Weight(0); 8], before = [Trinket { name_at: 0, grams: 1 }; most_trinkets]
  for i, trinket in group {
    invariant before[..i] == group[..i]
    invariant every j in 0..i { weights[Int(slots[j])] == group[j].grams }

    // A slot that has no trinket weighs nothing.
    invariant every slot in 0..8 { weights[slot] == 0 or has(Int(used), slot) }

    weights[Int(slots[i])] = Weight(trinket.grams)
    before[i] = trinket
  }

  proof slots_have_the_totals(weights, group, target)
  chosen = try choose(weights, group.size, target)
  first = (if place is :start { chosen } else { ~chosen }) & Int(used)
  cut = first.count_ones()
  proof subset_picks_trinkets(weights, group, before, chosen)
  proof first_slots(group.size, chosen, place is :start, first)
  proof picks_or_leaves(before, slots, chosen, first, place is :start, group.size)
  put_first(edit group, before, slots, first, cut)
  cut
}

// Returns a subset of the slots that weighs `target`, if there is one.
inline fn choose(weights: [Weight; 8], size: Size, target: Int) -> Int? {
  proved require if size <= 4 { front_of(weights) == [0, 0, 0, 0] }
  proved require 0 <= target <= most_grams
  claim if result is some(subset) {
    0 <= subset < 256 and slots_weight(subset, weights) == target
  }

  claim if can_make(front_of(weights) + back_of(weights), target) { result is not none }

  spec some_share = subsets.share_of(front_of(weights), back_of(weights), target)
  proof four_has_lane(front_of(weights), some_share)
  proof four_has_lane(back_of(weights), target - some_share)

  back = Four.of(weights[3], weights[2], weights[1], weights[0])
  if size <= 4 { return back.subset(i32(target)) }

  front = Four.of(weights[7], weights[6], weights[5], weights[4])
  share = try front_share(front, back, Weight(target))
  (in_front, in_back) = (try front.subset(share), try back.subset(i32(target) - share))
  (in_front << 4) | in_back
}

// Fills the group from `before`, starting with the `cut` trinkets whose slots are in `first`.
inline fn put_first(
  edit group: [Trinket],
  before: [Trinket; most_trinkets],
  slots: [Slot; most_trinkets],
  first: Int,
  cut: Int,
) {
  proved require group.size <= most_trinkets
  proved require cut == slots[..group.size].count(slot => has(first, Int(slot)))
  claim is_permutation(group, before[..group.size])
  claim weight(group[..cut]) == picked_weight(before, slots, first, group.size)

  // Which way a trinket goes can't be predicted, so its place is worked out without a branch.
  var placed_first = 0
  for i in 0..group.size {
    invariant placed_first == slots[..i].count(slot => has(first, Int(slot)))

    // Neither side outgrows its part of the group.
    invariant placed_first <= cut and cut + i - placed_first <= group.size
    invariant is_permutation(
      group[..placed_first] + group[cut..cut + i - placed_first],
      before[..i],
    )
    invariant weight(group[..placed_first]) == picked_weight(before, slots, first, i)

    spec (left, right) = (group[..placed_first], group[cut..cut + i - placed_first])
    is_first = (first >> Int(slots[i])) & 1
    prove if is_first == 1 { placed_first < cut } else { cut + i - placed_first < group.size }
    place_if_last = cut + i - placed_first
    group[place_if_last + is_first * (placed_first - place_if_last)] = before[i]
    placed_first += is_first
    prove group[..placed_first] == if is_first == 1 { left + [before[i]] } else { left }
    prove group[cut..cut + i + 1 - placed_first]
      == if is_first == 1 { right } else { right + [before[i]] }
  }
}

// The weight of each subset of four slots, and of its part in the front pair.
type Four { totals: [Total; 16], front_totals: [Total; 16], grams: Total }

inline fn Four.of(a: Weight, b: Weight, c: Weight, d: Weight) -> Four {
  claim every k in 0..16 { result.totals[k] == subset_weight(k, a, b, c, d) }
  claim result.grams == a + b + c + d

  var totals = [Total(0); 16], front_totals = [Total(0); 16]
  for k in 0..16 {
    front = (a & has_slot[3][k]) + (b & has_slot[2][k])
    front_totals[k] = front
    totals[k] = front + (c & has_slot[1][k]) + (d & has_slot[0][k])
  }

  Four { totals, front_totals, grams: a + b + c + d }
}

// A slot's row is all ones in the lanes of the subsets that have it.
const has_slot: [[i32; 16]; 4] = [
  [0, -1, 0, -1, 0, -1, 0, -1, 0, -1, 0, -1, 0, -1, 0, -1],
  [0, 0, -1, -1, 0, 0, -1, -1, 0, 0, -1, -1, 0, 0, -1, -1],
  [0, 0, 0, 0, -1, -1, -1, -1, 0, 0, 0, 0, -1, -1, -1, -1],
  [0, 0, 0, 0, 0, 0, 0, 0, -1, -1, -1, -1, -1, -1, -1, -1],
]

// As in recover.gather, it looks for the lighter of the subset and what that leaves out, and gives
// the front pair the largest share. Of two equal weights in a pair, it takes the first.
inline fn Four.subset(self, target: i32) -> Int? {
  proved require every k in 0..16 { @totals[k] + @totals[15 - k] == @grams }
  claim if result is some(k) { 0 <= k < 16 and @totals[k] == target }
  claim if @has_lane_for(target) { result is not none }

  by_left_out = @grams - target < target
  wanted = min(target, @grams - target)
  var best = i32(-1)
  for k in 0..16 {
    best = max(best, if @totals[k] == wanted { @front_totals[k] * 16 + i32(k) } else { -1 })
  }

  if best < 0 { none } else { Int(best & 15) ^ (15 * Int(by_left_out)) }
}

inline fn front_share(front: Four, back: Four, target: Weight) -> i32? {
  claim if result is some(share) {
    front.has_lane_for(share) and back.has_lane_for(target - share)
  }

  claim every k in 0..16 {
    if back.has_lane_for(target - front.totals[k]) { result is not none }
  }

  var wanted = [i32(0); 16], shares = [i32(-1); 16]
  for k in 0..16 { wanted[k] = target - front.totals[k] }
  for j in 0..16 {
    for k in 0..16 {
      shares[k] = if wanted[k] == back.totals[j] { front.totals[k] } else { shares[k] }
    }
  }

  var largest = i32(-1)
  for k in 0..16 { largest = max(largest, shares[k]) }
  if largest < 0 { none } else { largest }
}
