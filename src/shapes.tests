// Makes up the weights in drawers of many shapes.
import random

pub type Shape =
  | spread
  | steps_of_five
  | dozen_kinds
  | two_kinds
  | beads
  | beads_and_anvil
  | one_off_the_steps
  | nearly_equal
  | lightest_first
  | heaviest_first
  | heavy
  | any_scale

pub fn weights(shape: Shape, count: Size, seed: u16) -> List<Int> {
  var rng = random.new(seed)
  kinds = List.filled_by(12, _ => rng.between(1, 1000))
  odd_one = rng.below(max(count, 1))
  drawn = List.filled_by(count, i => match shape {
    :spread | :lightest_first | :heaviest_first => rng.between(1, 1000)
    :steps_of_five => 5 * rng.between(1, 200)
    :dozen_kinds => kinds[rng.below(12)]
    :two_kinds => kinds[rng.below(2)]
    :beads => rng.between(1, 5)
    :beads_and_anvil => if i == odd_one {
      min(1 << rng.between(3, 17), 100_000)
    } else {
      rng.between(1, 5)
    }
    :one_off_the_steps => if i == odd_one { 3 } else { 50 * rng.between(1, 20) }
    :nearly_equal => rng.between(995, 1000)
    :heavy => rng.between(1, 20_000)
    :any_scale => rng.between(1, 1 << rng.between(1, 15))
  })

  match shape {
    :lightest_first => drawn.sorted()
    :heaviest_first => drawn.sorted().reversed()
    else => drawn
  }
}
