// Splits a group of weights into two sides that are as even as they can be.
//
// The bit vector says which totals can be made, but not by whom. To find out without keeping a copy
// of it for each weight, the group is cut into a front and a back, and each gets a vector of its
// own. Those show how the total can be shared between the two, and then each is asked for its share
// in the same way. No more than two vectors exist at a time.
import ./totals { Grams, Totals }

// Says of each weight whether it's on the lighter side of the most even split. If the sides are
// equal, it picks one of them.
pub fn lighter_side(weights: [Grams]) -> List<Bool> {
  claim result.size == weights.size

  // The sides add up to the whole, so the total that's nearest to half from below is as near as
  // any from above.
  half = weights.sum() / 2
  target = Totals(weights, half).largest_up_to(half)
  var chosen = List.filled(weights.size, false)
  choose(weights, target, edit chosen)
  chosen
}

// Marks a subset that weighs exactly `target`. There has to be one.
fn choose(weights: [Grams], target: Int, edit chosen: [Bool]) {
  require chosen.size == weights.size, target >= 0

  rest = weights.sum() - target
  if target == 0 {
    chosen.fill(false)
  } else if rest < target {
    // It takes shorter vectors to find the weights that are left out.
    choose(weights, rest, edit chosen)
    for edit is_chosen in chosen { is_chosen = not is_chosen }
  } else {
    middle = weights.size / 2
    share = front_share(weights[..middle], weights[middle..], target)
    choose(weights[..middle], share, edit chosen[..middle])
    choose(weights[middle..], target - share, edit chosen[middle..])
  }
}

// Returns a total of the front that the back can make up to `target`. Taking the largest usually
// leaves one of them with nearly all of its weights and the other with nearly none, and both of
// those are quick to choose.
fn front_share(front: [Grams], back: [Grams], target: Int) -> Int {
  require target >= 0

  front_totals = Totals(front, target)
  back_totals = Totals(back, target)
  var share = front_totals.largest_up_to(target)
  while not back_totals.has(target - share) { share = front_totals.largest_up_to(share - 1) }
  share
}
