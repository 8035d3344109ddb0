// Finds the trinkets that make a total.
//
// The bit vector says which totals can be made, but not by whom. To find out without keeping a copy
// of it for each trinket, the group is cut into a front and a back. The front takes the largest
// share of the total that the back can make up, and then each is asked for its share in the same
// way. No more than two vectors exist at a time.
import ./bits
import ./handful
import ./shift { word_bits }
import ./short
import ./subsets { has_total, is_share }
import ./totals { Totals }
import ./trinket { Trinket, weigh, weight }

// In a group of more trinkets than this, the largest share is tried before any vector is shifted.
const large_group = 32

// How far below the largest possible share the first search looks, in grams.
const first_span = 2048

pub table Place | opposite: Place {
  start         | :end
  end           | :start
}

// True if `cut` divides the group so that the part at `place` weighs `target`.
pub spec fn is_gathered(group: [Trinket], cut: Int, target: Int, place: Place) -> Bool {
  0 <= cut <= group.size
    and target == if place is :start { weight(group[..cut]) } else { weight(group[cut..]) }
}

// Moves a subset that weighs `target` to one end of a group that weighs `grams`. Both it and the
// rest keep their order. Returns the index where they meet, or none, with nothing moved, if there's
// no such subset.
pub fn gather(edit group: [Trinket], grams: Int, target: Int, place: Place) -> Int? {
  require 0 <= target <= grams
  proved require grams == weight(group)
  claim is_permutation(group, old group)
  claim if result is some(cut) { is_gathered(group, cut, target, place) }
  claim if has_total(old group, target) { result is not none }
  decreases (group.size, target, 1)

  // It takes shorter vectors to find the trinkets that are left out.
  if grams - target < target {
    proof subsets.rest_is_a_total(group, target)
    return gather(edit group, grams, grams - target, place.opposite)
  }

  if target == 0 {
    return if place is :start { 0 } else { group.size }
  }

  if group.size <= handful.most_trinkets and grams <= handful.most_grams {
    return handful.gather(edit group, target, place)
  }

  if group.size == 1 { return none }

  // The largest share would take all of the front or none of the back, which leaves a small target
  // in just one of them. In a large group that nearly always works, so it's tried first. The other
  // one has nothing to move and can't fail, so a failure leaves the group as it was.
  front_grams = weigh(group[..group.size / 2])
  if group.size > large_group {
    most = min(front_grams, target)
    cut = gather_shares(edit group, grams, front_grams, target, most, place)
    if cut is not none { return cut }
  }

  proof subsets.same_trinkets(group, old group, target)
  proof subsets.has_a_share(group, group.size / 2, target)
  share = try front_share(group[..group.size / 2], front_grams, group[group.size / 2..], target)
  proof subsets.total_is_in_range(group[..group.size / 2], share)
  proof subsets.total_is_in_range(group[group.size / 2..], target - share)
  gather_shares(edit group, grams, front_grams, target, share, place)
}

// Gathers `share` in the front and the rest of `target` in the back, and brings the two together.
fn gather_shares(
  edit group: [Trinket],
  grams: Int,
  front_grams: Int,
  target: Int,
  share: Int,
  place: Place,
) -> Int? {
  proved require grams == weight(group), front_grams == weight(group[..group.size / 2])
  proved require group.size >= 2,
    0 <= share <= front_grams,
    0 <= target - share <= grams - front_grams
  decreases (group.size, target, 0)
  claim is_permutation(group, old group)
  claim if result is some(cut) {
    is_gathered(group, cut, target, place)
  } else {
    front_grams == weight(group[..group.size / 2])
  }

  claim if is_share((old group)[..group.size / 2], (old group)[group.size / 2..], target, share) {
    result is not none
  }

  middle = group.size / 2
  front_cut = try gather(edit group[..middle], front_grams, share, place)
  back_cut = try gather(edit group[middle..], grams - front_grams, target - share, place)
  spec (front, back) = (group[..middle], group[middle..])
  group[front_cut..middle + back_cut].rotate_left(middle - front_cut)
  prove group[..front_cut + back_cut] == front[..front_cut] + back[..back_cut]
  prove group[front_cut + back_cut..] == front[front_cut..] + back[back_cut..]
  front_cut + back_cut
}

// Returns the largest total of the front that the back can make up to `target`, if there is one.
fn front_share(front: [Trinket], front_grams: Int, back: [Trinket], target: Int) -> Int? {
  proved require front_grams == weight(front), front.size <= back.size
  proved require 0 <= target <= weight(front) + weight(back) <= Int.max_value()
  claim if result is some(share) {
    is_share(front, back, target, share)
  } else {
    every share in 0..=target { not is_share(front, back, target, share) }
  }

  if target < short.bits_in_16 { return short.largest_share<16>(front, back, target) }
  if target < short.bits_in_32 { return short.largest_share<32>(front, back, target) }
  if target < short.bits_in_64 { return short.largest_share<64>(front, back, target) }

  // What the front leaves out and what the back adds always differ by `excess`. So with that as a
  // head start for the smaller, they're the same total, and the smallest gives the largest share.
  excess = front_grams - target
  if excess.abs() < short.bits_in_64
      and short.smallest_in_both<64>(front, max(-excess, 0), back, max(excess, 0)) is some(total) {
    proof subsets.rest_is_a_total(front, total - max(-excess, 0))
    return max(front_grams, target) - total
  }

  long_share(front, front_grams, back, target)
}

// The share is usually close to the largest possible, so the search starts there and widens.
fn long_share(front: [Trinket], front_grams: Int, back: [Trinket], target: Int) -> Int? {
  proved require front_grams == weight(front),
    target >= 0,
    weight(front) + weight(back) <= Int.max_value()
  claim if result is some(share) {
    is_share(front, back, target, share)
  } else {
    every share in 0..=target { not is_share(front, back, target, share) }
  }

  most = min(front_grams, target)
  prove every share in most + 1..=target { not has_total(front, share) } by {
    subsets.total_is_in_range(front, share)
  }

  var span = min(max(first_span, (front_grams - target).abs()), most)
  loop {
    if share_between(front, front_grams, back, target, most - span, most) is some(share) {
      return share
    }

    if span == most { return none }
    span = if span > most / 4 { most } else { span * 4 }
  }
}

// Looks only at the shares from `least` to `most`, which takes shorter vectors.
fn share_between(
  front: [Trinket],
  front_grams: Int,
  back: [Trinket],
  target: Int,
  least: Int,
  most: Int,
) -> Int? {
  proved require 0 <= least <= most <= min(front_grams, target),
    weight(front) + weight(back) <= Int.max_value()
  proved require front_grams == weight(front)
  claim if result is some(share) {
    is_share(front, back, target, share)
  } else {
    every share in least..=most { not is_share(front, back, target, share) }
  }

  // The front can make a share if it can make what that leaves out, which may be far less.
  by_left_out = front_grams - least < most
  front_totals = Totals.of(front, if by_left_out { front_grams - least } else { most })
  back_totals = Totals.of(back, target - least)
  var floor = target - most
  while back_totals.smallest_from(floor) is some(back_share) {
    invariant floor >= target - most
    invariant every passed in max(target - floor + 1, least)..=most {
      not is_share(front, back, target, passed)
    }

    share = target - back_share
    front_word = if by_left_out {
      front_totals.word_from(front_grams - share)
    } else {
      front_totals.word_from(share - (word_bits - 1)).reverse_bits()
    }

    in_both = front_word & back_totals.word_from(back_share)
    prove every k in 0..min(word_bits, share - least + 1) {
      has_bit(in_both, k) == is_share(front, back, target, share - k)
    } by {
      subsets.rest_is_a_total(front, share - k)
      bits.reversed_bits(front_totals.word_from(share - (word_bits - 1)))
      prove has_bit(front_word, k) == has_total(front, share - k)
    }

    if in_both != 0 {
      found = share - in_both.trailing_zeros()
      return if found >= least { found } else { none }
    }

    floor = back_share + word_bits
  }

  none
}
