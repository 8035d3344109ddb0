// The longest arm that a sheet may have, and the command's message for a longer one.
import random
import server/scenarios { CommandResult, run_command }
import ../main { with_tool }
import ../samples { drawer_text, drawer_text_with_widths }
import ./results { plain_build, too_long }

test "an arm may be 100000 mm long" with scenarios {
  input = "bead: 1\nanvil: 19999\n"
  expected = """
    Arm 1: cut 100000 mm, mark 99995.0 mm (19999/20000), weighs 20000.000 g
      left: bead: 1 g, 30 mm
      right: anvil: 19999 g, 30 mm
    Rod: 100000 mm. Turning circle: 200020 mm.

    """
  with_tool(() => {
    expect run_command("--build --width 30", input: input) == CommandResult { stdout: expected }
  })
}

test "an arm over 100000 mm gets a message and no sheet" with scenarios {
  with_tool(() => {
    expect run_command("--build --width 30", input: "a: 1\nb: 1\nanvil: 40001\n")
      == too_long("2 trinkets (2 g) opposite anvil (40001 g)")
  })
}

test "an arm that's rounded to over 100000 mm gets a message and no sheet" with scenarios {
  with_tool(() => {
    expect run_command("--build --width 30 --step 60", input: "bead: 1\nanvil: 19999\n")
      == too_long("bead (1 g) opposite anvil (19999 g)")
  })
}

test "a refused arm's loads are each given by a name or a number of trinkets" with scenarios {
  with_tool(() => {
    expect run_command(
      "--build --width 30",
      input: "bead: 1\nseed: 2\nanvil: 60000\nmillstone: 70000\n",
    ) == too_long("2 trinkets (3 g) opposite anvil (60000 g)")
  })
}

test "of two arms that are too long, the one that would be made first is given" with scenarios {
  with_tool(() => {
    expect run_command("--build --width 30", input: "seed: 3\nbell: 90002\nanvil: 90003\nbead: 1\n")
      == too_long("bead (1 g) opposite anvil (90003 g)")
  })
}

test "the weights of a refused arm's loads leave out the rods" with scenarios {
  input = drawer_text(List.filled_by(32, i => ("kite {i + 1}", 50)))
  with_tool(() => {
    expect run_command("--build --width 10000 --rod 25 --step 10", input: input)
      == too_long("16 trinkets (800 g) opposite 16 trinkets (800 g)")
  })
}

// Beads beside anvils need long rods for their knots, and wide trinkets need them for their reach.
// So about half of these are refused, some at a low arm and some near the top.
test "a sheet is refused for the arm that the plain version stops at" (seed: u64) with scenarios {
  var rng = random.new(seed)
  (widest, heavy_in_ten) = (10.pow(rng.between(1, 4)), rng.between(0, 9))
  trinkets = List.filled_by(rng.between(2, 24), i => {
    grams = if rng.below(10) < heavy_in_ten {
      rng.between(90_000, 90_009)
    } else {
      rng.between(1, 4)
    }

    ("n°{i}", grams, rng.between(widest / 2, widest))
  })

  (gap, per_metre) = (rng.below(1001), rng.below(3) / 2 * rng.below(1001))
  step = rng.between(1, 10.pow(rng.below(4)))
  input = drawer_text_with_widths(trinkets)
  with_tool(() => {
    expect run_command("--build --gap {gap} --rod {per_metre} --step {step}", input: input)
      == plain_build(trinkets, gap, per_metre, step)
  })
}
