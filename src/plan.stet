// Draws a mobile as a tree, with a line for each arm and each trinket.
import ./mobile { End, Mobile }

const legend = """
  Each ┬ is an arm, with its left end listed first. Its pivot is measured from the
  left end, and is followed by weight × distance for each side.
  """

pub fn draw(mobile: Mobile) -> Text {
  var plan = match mobile {
    :piece(_) => "One trinket needs no arm.\n\n"
    :arm(left, right) =>
      "{trinket_count(mobile)} trinkets, {left.grams + right.grams} g in all.\n{legend}\n\n"
  }

  draw_branch(mobile, "", edit plan)
  plan
}

// The caller has begun the branch's first line. `margin` begins each of the others.
fn draw_branch(mobile: Mobile, margin: Str, edit plan: Text) {
  match mobile {
    :piece(trinket) => plan.add("─ {trinket.name}: {trinket.grams} g\n")
    :arm(left, right) => {
      plan.add("┬ pivot at {pivot(left, right)}: ")
      plan.add("{left.grams} g × {left.distance} = {right.grams} g × {right.distance}\n")
      plan.add("{margin}├─")
      draw_branch(left.load, "{margin}│ ", edit plan)
      plan.add("{margin}└─")
      draw_branch(right.load, "{margin}  ", edit plan)
    }
  }
}

// The fraction is exact. The percentage is rounded, and is there for someone with a ruler.
fn pivot(left: End, right: End) -> Text {
  length = left.distance + right.distance
  per_mille = Int(1000).mul_div(left.distance, length, :half_even) else never
  "{left.distance}/{length} ({per_mille / 10}.{per_mille % 10}%)"
}

fn trinket_count(mobile: Mobile) -> Int {
  match mobile {
    :piece(_) => 1
    :arm(left, right) => trinket_count(left.load) + trinket_count(right.load)
  }
}
