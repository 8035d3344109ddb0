// Makes a build sheet: the plain plan's arms, with real rods, in the order that they're made.
//
// Any arm may turn out to be too long, so they're all designed before a line is written.
part proofs/sheet

import ./distance { Fraction, fraction }
import ./drawer { Widths, all_have_widths }
import ./mobile
import ./names { Names }
import ./rod { Load, Rod, Settings }
import ./trinket { Trinket, Width, weight }

// What hangs from the end of an arm. Another arm is given by its index in the sheet.
type Piece = trinket(Trinket, Width) | arm(Size)

// An arm of the plan, with its real rod.
data FittedArm { left: Piece, right: Piece, rod: Rod }

pub type Sheet { arms: List<FittedArm> } where arms.size > 0

// The trinkets that would hang from each end of the first arm that no rod fits.
pub type ArmTooLong { left: List<Trinket>, right: List<Trinket> }

pub fn design(
  take trinkets: List<Trinket>,
  grams: Int,
  widths: Widths,
  settings: Settings,
) -> Sheet {
  proved require trinkets.size >= 2, grams == weight(trinkets), all_have_widths(trinkets, widths)
  claim if succeeds { are_right(result.arms, settings) }

  // Every trinket, with its own width, and every arm but the last, is hung exactly once.
  claim if succeeds {
    every piece: Piece {
      times_hung(piece, result.arms) == supply(piece, old trinkets, widths, 0, result.arms.size - 1)
    }
  }

  var group = trinkets, arms = List<FittedArm>()
  _ = add_branch(edit arms, edit group, grams, widths, settings)
  Sheet { arms }
}

// True if each arm's loads have been made before it, and its rod is right for them.
spec fn are_right(arms: [FittedArm], settings: Settings) -> Bool {
  every i, arm in arms {
    load_of(arm.left, arms[..i]) is some(left)
      and load_of(arm.right, arms[..i]) is some(right)
      and rod.is_right_for(arm.rod, left, right, settings)
  }
}

spec fn load_of(piece: Piece, made: [FittedArm]) -> Load? {
  match piece {
    :trinket(trinket, width) => Load.of_trinket(trinket.grams, width)
    :arm(index) => if index < made.size { made[index].rod.loaded } else { none }
  }
}

spec fn times_hung(piece: Piece, arms: [FittedArm]) -> Int {
  arms.count(arm => arm.left == piece) + arms.count(arm => arm.right == piece)
}

// How many of this piece there are among a group's trinkets and the arms from `start` to `end`.
spec fn supply(piece: Piece, group: [Trinket], widths: Widths, start: Int, end: Int) -> Int {
  match piece {
    :trinket(trinket, width) => if widths.get(trinket.name_at) == width {
      group.count_of(trinket)
    } else {
      0
    }
    :arm(index) => Int(start <= index < end)
  }
}

// Adds the arms that a group needs. Returns the piece that it all hangs from, and that one's load.
fn add_branch(
  edit arms: List<FittedArm>,
  edit group: [Trinket],
  grams: Int,
  widths: Widths,
  settings: Settings,
) -> (Piece, Load) {
  proved require group.size > 0, grams == weight(group), all_have_widths(group, widths)
  proved require are_right(arms, settings)
  claim terminates
  decreases group.size
  claim if succeeds {
    arms.size == old arms.size + group.size - 1 and arms[..old arms.size] == old arms
  }

  claim if succeeds {
    are_right(arms, settings) and load_of(result.0, arms) == result.1
  }

  claim if succeeds and group.size > 1 { result.0 is :arm(top) and top == arms.size - 1 }
  claim if succeeds {
    every piece: Piece {
      times_hung(piece, arms) + Int(piece == result.0)
        == times_hung(piece, old arms) + supply(piece, old group, widths, old arms.size, arms.size)
    }
  }

  if group is [only] {
    width = widths.get(only.name_at) else never
    return (:trinket(only, width), Load.of_trinket(only.grams, width))
  }

  planned = mobile.hang(edit group, grams)
  (left, left_load) =
    add_branch(edit arms, edit group[..planned.cut], planned.left.grams, widths, settings)
  (right, right_load) =
    add_branch(edit arms, edit group[planned.cut..], planned.right.grams, widths, settings)
  fitted = rod.fit(left_load, right_load, settings)
    else fail ArmTooLong { left: group[..planned.cut], right: group[planned.cut..] }
  arms.push(FittedArm { left, right, rod: fitted })
  (:arm(arms.size - 1), fitted.loaded)
}

pub fn Sheet.write(self, names: Names) -> Text {
  var text = ""
  for index, arm in @arms {
    text.add("Arm {index + 1}: {describe_rod(arm.rod)}\n")
    text.add("  left: {describe_piece(arm.left, names)}\n")
    text.add("  right: {describe_piece(arm.right, names)}\n")
  }

  total_length = @arms.sum(arm => arm.rod.length)
  top = @arms[@arms.size - 1]
  text + "Rod: {total_length} mm. Turning circle: {2 * top.rod.loaded.reach} mm.\n"
}

fn describe_rod(fitted: Rod) -> Text {
  Rod { length, pivot, loaded } = fitted
  tenths = fitted.mark_in_tenths()
  "cut {length} mm, mark {tenths / 10}.{tenths % 10} mm ({pivot.numerator}/{pivot.denominator}), "
    + "weighs {loaded.milligrams / 1000}.{(loaded.milligrams % 1000).zero_pad(3)} g"
}

fn describe_piece(piece: Piece, names: Names) -> Text {
  match piece {
    :trinket(trinket, width) => "{names.of(trinket).text()}: {trinket.grams} g, {width} mm"
    :arm(index) => "arm {index + 1}"
  }
}

pub fn ArmTooLong.message(self, names: Names) -> Text {
  "an arm would be over {rod.longest} mm long; "
    + "it hangs {describe_group(@left, names)} opposite {describe_group(@right, names)}"
}

// The weight leaves out the rods, so that the arm can be found in the plain plan.
fn describe_group(group: [Trinket], names: Names) -> Text {
  if group is [only] { return "{names.of(only).text()} ({only.grams} g)" }
  "{group.size} trinkets ({group.sum(trinket => trinket.grams)} g)"
}
