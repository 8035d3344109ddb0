// These tests run the real main on a simulated machine.
import random
import server/scenarios { CommandResult, run_command, start_command, write_file }
import ./plain
import ./samples { drawer_text, drawer_text_with_widths }
import ./shapes

const pair = "brass key: 30\nshell: 24 g\n"

const pair_plan = """
  2 trinkets, 54 g in all.
  {plain.legend}

  ┬ pivot at 5/9 (55.6%): 24 g × 5 = 30 g × 4
  ├── shell: 24 g
  └── brass key: 30 g

  """

fn with_tool(scene: fn()) {
  scenarios.run(main, autostart: false, files: [("pair.txt", pair)], scene)
}

test "the drawer comes from a file or from standard input" with scenarios {
  with_tool(() => {
    expect run_command("pair.txt") == CommandResult { stdout: pair_plan }
    expect run_command("", input: pair) == CommandResult { stdout: pair_plan }
    expect run_command("-", input: pair) == CommandResult { stdout: pair_plan }
  })
}

test "a plan that's drawn on several cores comes out whole and in order" with scenarios {
  set_time_limit(120s)
  weights = shapes.weights(:beads, threads_from, 1)
  trinkets = List.filled_by(weights.size, i => ("bead {i}", weights[i]))
  input = drawer_text(trinkets)
  with_tool(() => {
    expect run_command("", input: input) == CommandResult { stdout: plain.plan(trinkets) }
  })
}

test "a drawer with a mistake gets a message and no plan" with scenarios {
  with_tool(() => {
    expect run_command("", input: "{pair}anvil: 2 kg\n") == CommandResult {
      exit_code: 1,
      stderr: "mobile: line 3: the weight has to be in whole grams, as in `30` or `30 g`\n",
    }

    expect run_command("", input: "")
      == CommandResult { exit_code: 1, stderr: "mobile: the drawer has no trinkets\n" }
  })
}

fn refusal(line_number: Int, message: Str) -> CommandResult {
  CommandResult { exit_code: 1, stderr: "mobile: line {line_number}: {message}\n" }
}

test "two trinkets on one line get a message and no plan" with scenarios {
  message =
    "the line has more than one colon; give each trinket its own line, and keep colons out of names"
  joined = "cork: 9\nbrass key: 30scallop shell: 24\npine cone: 22\ngoat bell: 41\n"
    + "glass bead: 3\ntin soldier: 17\nanvil: 100001\n"
  with_tool(() => {
    expect run_command("", input: "cork: 9\nkey: 30, shell: 24\n") == refusal(2, message)
    write_file("joined.txt", joined)
    expect run_command("joined.txt") == refusal(2, message)
    expect run_command("", input: "  horloge arrêtée à 10:15 : 200000 g\r\ncork: 9\r\n")
      == refusal(1, message)
  })
}

test "a line with one colon is a trinket, even if it looks like a time" with scenarios {
  expected = """
    2 trinkets, 24 g in all.
    {plain.legend}

    ┬ pivot at 5/8 (62.5%): 9 g × 5 = 15 g × 3
    ├── cork: 9 g
    └── clock at 10: 15 g

    """
  with_tool(() => {
    expect run_command("", input: "clock at 10:15\ncork:9g\n") == CommandResult { stdout: expected }
  })
}

test "pasted names keep their direction marks, and a line of marks is blank" with scenarios {
  input = "צדף\u{200f}: 24\n\u{200f} \u{200e}\n\u{200e}cork: 9\nجرس\u{61c} 2: 41\n"
  expected = """
    3 trinkets, 74 g in all.
    {plain.legend}

    ┬ pivot at 41/74 (55.4%): 33 g × 41 = 41 g × 33
    ├─┬ pivot at 8/11 (72.7%): 9 g × 8 = 24 g × 3
    │ ├── \u{200e}cork: 9 g
    │ └── צדף\u{200f}: 24 g
    └── جرس\u{61c} 2: 41 g

    """
  with_tool(() => {
    expect run_command("", input: input) == CommandResult { stdout: expected }
    expect run_command("", input: "cork: 9\n\u{200f} \u{61c}: 24\n")
      == refusal(2, "the trinket has no name")
  })
}

test "the first character that's refused in a name is given by its code" with scenarios {
  with_tool(() => {
    expect run_command("", input: "cork: 9\n\u{200f}shell\u{202c}, \u{202e}large: 24\n")
      == refusal(2, "the name has a tab or another control character (U+202C)")
  })
}

test "a trinket over 100000 g gets a message and no plan" with scenarios {
  message = "a trinket can weigh at most 100000 g"
  anvil = "cork: 9\nanvil: 100001\npine cone: 22\ngoat bell: 41\nglass bead: 3\ntin soldier: 17\n"
    + "key: 30 shell: 24\n"
  four = "a: 1000000000000\nb: 1000000000000\nc: 1000000000000\nd: 1000000000000\n"
  with_tool(() => {
    expect run_command("", input: anvil) == refusal(2, message)
    expect run_command("", input: four) == refusal(1, message)
    expect run_command("", input: "moon: 73420000000000000000000000 g") == refusal(1, message)
  })
}

test "a trinket of 100000 g is hung, with or without leading zeros" with scenarios {
  input = "anvil: {each("", "000")}100000 g\nship's bell: 25000\n"
  expected = """
    2 trinkets, 125000 g in all.
    {plain.legend}

    ┬ pivot at 4/5 (80.0%): 25000 g × 4 = 100000 g × 1
    ├── ship's bell: 25000 g
    └── anvil: 100000 g

    """
  with_tool(() => {
    expect run_command("", input: input) == CommandResult { stdout: expected }
  })
}

test "a pivot that would round to the end of its arm is said to be over 99.9%" with scenarios {
  expected = """
    2 trinkets, 2000 g in all.
    {plain.legend}

    ┬ pivot at 1999/2000 (over 99.9%): 1 g × 1999 = 1999 g × 1
    ├── bead: 1 g
    └── anvil: 1999 g

    """
  with_tool(() => {
    expect run_command("", input: "bead: 1\nanvil: 1999\n") == CommandResult { stdout: expected }
  })
}

test "one that's just short of 99.95% is rounded as usual" with scenarios {
  expected = """
    3 trinkets, 101999 g in all.
    {plain.legend}

    ┬ pivot at 100000/101999 (98.0%): 1999 g × 100000 = 100000 g × 1999
    ├─┬ pivot at 1998/1999 (99.9%): 1 g × 1998 = 1998 g × 1
    │ ├── bead: 1 g
    │ └── anvil: 1998 g
    └── millstone: 100000 g

    """
  with_tool(() => {
    expect run_command("", input: "bead: 1\nanvil: 1998\nmillstone: 100000\n")
      == CommandResult { stdout: expected }
  })
}

test "widths don't change the plain plan, but a wrong one is a mistake" with scenarios {
  with_tool(() => {
    expect run_command("", input: "cork: 9 g, 10000 mm\npine cone: 22\n")
      == CommandResult { stdout: plain.plan([("cork", 9), ("pine cone", 22)]) }
    expect run_command("", input: "cork: 9 g, 10001 mm\npine cone: 22\n")
      == refusal(1, "a trinket's width has to be from 1 to 10000 mm")
  })
}

test "a build sheet, with a width for the trinket that gives none" with scenarios {
  input = "cork: 9 g, 40 mm\npine cone: 22 g, 60 mm\ngoat bell: 41\n"
  expected = """
    Arm 1: cut 60 mm, mark 42.0 mm (7/10), weighs 32.500 g
      left: cork: 9 g, 40 mm
      right: pine cone: 22 g, 60 mm
    Arm 2: cut 97 mm, mark 53.9 mm (3377/6074), weighs 75.925 g
      left: arm 1
      right: goat bell: 41 g, 50 mm
    Rod: 157 mm. Turning circle: 232 mm.

    """
  with_tool(() => {
    expect run_command("--build --width 50 --rod 25", input: input)
      == CommandResult { stdout: expected }
    expect run_command("--build --width 50 --rod 25 --step 1", input: input)
      == CommandResult { stdout: expected }
  })
}

test "a sheet lists an arm's left load, then its right, and then the arm" with scenarios {
  contents = "brass key: 30 g, 55 mm\nscallop shell: 24, 81 mm\npine cone:22g,60mm\r\n"
    + "goat bell: 41 g, 045 mm\n\nglass bead: 3 g, 12 mm\n"
    + "tin soldier, painted: 17 g, 30 mm\ncork: 9 g, 25 mm\n"
  expected = """
    Arm 1: cut 55 mm, mark 50.0 mm (10/11), weighs 33.000 g
      left: glass bead: 3 g, 12 mm
      right: brass key: 30 g, 55 mm
    Arm 2: cut 65 mm, mark 36.7 mm (22/39), weighs 39.000 g
      left: tin soldier, painted: 17 g, 30 mm
      right: pine cone: 22 g, 60 mm
    Arm 3: cut 135 mm, mark 73.1 mm (13/24), weighs 72.000 g
      left: arm 1
      right: arm 2
    Arm 4: cut 74 mm, mark 53.8 mm (8/11), weighs 33.000 g
      left: cork: 9 g, 25 mm
      right: scallop shell: 24 g, 81 mm
    Arm 5: cut 110 mm, mark 60.9 mm (41/74), weighs 74.000 g
      left: arm 4
      right: goat bell: 41 g, 45 mm
    Arm 6: cut 278 mm, mark 140.9 mm (37/73), weighs 146.000 g
      left: arm 3
      right: arm 5
    Rod: 717 mm. Turning circle: 542 mm.

    """
  with_tool(() => {
    write_file("drawer.txt", contents)
    expect run_command("--build --gap 20 drawer.txt") == CommandResult { stdout: expected }
  })
}

test "a sheet with no gap, whose rods outweigh its trinkets" with scenarios {
  input = "feather: 2 g, 200 mm\nleaf: 3 g, 150 mm\nthimble: 6 g, 20 mm\n"
  expected = """
    Arm 1: cut 175 mm, mark 93.1 mm (33/62), weighs 15.500 g
      left: feather: 2 g, 200 mm
      right: leaf: 3 g, 150 mm
    Arm 2: cut 204 mm, mark 73.3 mm (606/1687), weighs 33.740 g
      left: arm 1
      right: thimble: 6 g, 20 mm
    Rod: 379 mm. Turning circle: 536 mm.

    """
  with_tool(() => {
    expect run_command("--build --rod 60 --gap 0", input: input)
      == CommandResult { stdout: expected }
  })
}

test "an arm may be 100000 mm long" with scenarios {
  input = "bead: 1\nanvil: 19999\n"
  expected = """
    Arm 1: cut 100000 mm, mark 99995.0 mm (19999/20000), weighs 20000.000 g
      left: bead: 1 g, 30 mm
      right: anvil: 19999 g, 30 mm
    Rod: 100000 mm. Turning circle: 200020 mm.

    """
  with_tool(() => {
    expect run_command("--build --width 30", input: input) == CommandResult { stdout: expected }
  })
}

test "a longer one gets a message and no sheet" with scenarios {
  with_tool(() => {
    expect run_command("--build --width 30", input: "a: 1\nb: 1\nanvil: 40001\n")
      == too_long("2 trinkets (2 g) opposite anvil (40001 g)")
  })
}

fn too_long(loads: Str) -> CommandResult {
  CommandResult {
    exit_code: 1,
    stderr: "mobile: an arm would be over 100000 mm long; it hangs {loads}\n",
  }
}

fn plain_build(trinkets: [(Text, Int, Int)], gap: Int, per_metre: Int, step: Int) -> CommandResult {
  stdout = plain.sheet(trinkets, gap, per_metre, step) catch arm { return too_long(arm.loads) }
  CommandResult { stdout }
}

test "the message gives that arm's loads, each by its name or its number of trinkets"
    with scenarios {
  with_tool(() => {
    expect run_command(
      "--build --width 30",
      input: "bead: 1\nseed: 2\nanvil: 60000\nmillstone: 70000\n",
    ) == too_long("2 trinkets (3 g) opposite anvil (60000 g)")
  })
}

test "of two arms that are too long, it gives the one that would be made first" with scenarios {
  with_tool(() => {
    expect run_command("--build --width 30", input: "seed: 3\nbell: 90002\nanvil: 90003\nbead: 1\n")
      == too_long("bead (1 g) opposite anvil (90003 g)")
  })
}

test "its weights leave out the rods" with scenarios {
  input = drawer_text(List.filled_by(32, i => ("kite {i + 1}", 50)))
  with_tool(() => {
    expect run_command("--build --width 10000 --rod 25 --step 10", input: input)
      == too_long("16 trinkets (800 g) opposite 16 trinkets (800 g)")
  })
}

fn some_marks(edit rng: random.Rng) -> Text {
  List.filled_by(rng.below(3), _ => ["\u{200e}", "\u{200f}", "\u{61c}"][rng.below(3)]).join("")
}

// The plain version only copies a name, so nothing in one can change a weight, a width or a split.
test "direction marks are printed as written, and change nothing else" (
  shape: shapes.Shape,
  seed: u16,
) with scenarios {
  var rng = random.new(seed)
  weights = shapes.weights(shape, rng.between(2, 12), seed)
  trinkets = List.filled_by(weights.size, i => {
    name = "{some_marks(edit rng)}shell{some_marks(edit rng)} {i}{some_marks(edit rng)}"
    (name, weights[i], rng.between(1, 100))
  })

  input = drawer_text_with_widths(trinkets)
  plan = plain.plan(trinkets.map(((name, grams, _)) => (name, grams)))
  with_tool(() => {
    expect run_command("", input: input) == CommandResult { stdout: plan }
    expect run_command("--build", input: input) == plain_build(trinkets, 10, 0, 1)
  })
}

test "a refused sheet gives names as they were written, too" with scenarios {
  (light, heavy) =
    ("\u{200e}perle \"dorée\"\u{200b}", "{"סדן\u{61c}".repeat(each(1, 500))}\u{200f}")
  with_tool(() => {
    expect run_command("--build --width 30", input: "{heavy}: 60000\n{light}: 1\n")
      == too_long("{light} (1 g) opposite {heavy} (60000 g)")
  })
}

// Beads beside anvils need long rods for their knots, and wide trinkets need them for their reach.
// So about half of these are refused, some at a low arm and some near the top.
test "a sheet is refused for the arm that the plain version stops at" (seed: u64) with scenarios {
  var rng = random.new(seed)
  (widest, heavy_in_ten) = (10.pow(rng.between(1, 4)), rng.between(0, 9))
  trinkets = List.filled_by(rng.between(2, 24), i => {
    grams = if rng.below(10) < heavy_in_ten {
      rng.between(90_000, 90_009)
    } else {
      rng.between(1, 4)
    }

    ("n°{i}", grams, rng.between(widest / 2, widest))
  })

  (gap, per_metre) = (rng.below(1001), rng.below(3) / 2 * rng.below(1001))
  step = rng.between(1, 10.pow(rng.below(4)))
  input = drawer_text_with_widths(trinkets)
  with_tool(() => {
    expect run_command("--build --gap {gap} --rod {per_metre} --step {step}", input: input)
      == plain_build(trinkets, gap, per_metre, step)
  })
}

test "a sheet goes by its rods as they're cut to a step" with scenarios {
  input = "cork: 9 g, 40 mm\npine cone: 22 g, 60 mm\ngoat bell: 41\n"
  expected = """
    Arm 1: cut 60 mm, mark 42.0 mm (7/10), weighs 32.500 g
      left: cork: 9 g, 40 mm
      right: pine cone: 22 g, 60 mm
    Arm 2: cut 100 mm, mark 55.6 mm (169/304), weighs 76.000 g
      left: arm 1
      right: goat bell: 41 g, 50 mm
    Rod: 160 mm. Turning circle: 236 mm.

    """
  with_tool(() => {
    expect run_command("--build --width 50 --rod 25 --step 10", input: input)
      == CommandResult { stdout: expected }
  })
}

test "a length that's halfway between steps goes up" with scenarios {
  input = "cork: 9 g, 30 mm\npine cone: 22 g, 60 mm\n"
  expected = """
    Arm 1: cut 60 mm, mark 42.6 mm (22/31), weighs 31.000 g
      left: cork: 9 g, 30 mm
      right: pine cone: 22 g, 60 mm
    Rod: 60 mm. Turning circle: 116 mm.

    """
  with_tool(() => {
    expect run_command("--build --step 10", input: input) == CommandResult { stdout: expected }
  })
}

test "the arms above a rounded one go by its new reach" with scenarios {
  input = "limpet: 6 g, 36 mm\nmussel: 11 g, 56 mm\nwhelk: 27 g, 20 mm\nhag stone: 48 g, 44 mm\n"
  expected = """
    Arm 1: cut 75 mm, mark 46.9 mm (5/8), weighs 20.000 g
      left: limpet: 6 g, 36 mm
      right: mussel: 11 g, 56 mm
    Arm 2: cut 100 mm, mark 56.9 mm (29/51), weighs 51.000 g
      left: arm 1
      right: whelk: 27 g, 20 mm
    Arm 3: cut 175 mm, mark 85.0 mm (103/212), weighs 106.000 g
      left: arm 2
      right: hag stone: 48 g, 44 mm
    Rod: 350 mm. Turning circle: 416 mm.

    """
  with_tool(() => {
    expect run_command("--build --gap 20 --rod 40 --step 25", input: input)
      == CommandResult { stdout: expected }
  })
}

test "the nearest step isn't used if the loads would come closer than the gap" with scenarios {
  input = "cork: 9 g, 42 mm\nleaf: 11 g, 42 mm\n"
  expected = """
    Arm 1: cut 60 mm, mark 33.0 mm (11/20), weighs 20.000 g
      left: cork: 9 g, 42 mm
      right: leaf: 11 g, 42 mm
    Rod: 60 mm. Turning circle: 108 mm.

    """
  with_tool(() => {
    expect run_command("--build --step 10", input: input) == CommandResult { stdout: expected }
  })
}

test "an arm that's rounded to over 100000 mm gets a message and no sheet" with scenarios {
  with_tool(() => {
    expect run_command("--build --width 30 --step 60", input: "bead: 1\nanvil: 19999\n")
      == too_long("bead (1 g) opposite anvil (19999 g)")
  })
}

const no_width =
  "the trinket has no width; end its line with one, as in `cork: 9 g, 40 mm`, or use --width"

test "only the first wrong line of a drawer to build is reported" with scenarios {
  with_tool(() => {
    expect run_command("--build", input: "cork: 9 g, 40 mm\npine cone: 22\nfeather: 0 g, 90 mm\n")
      == refusal(2, no_width)
    expect run_command("--build --width 50", input: "cork: 9 g, 40 mm\nanvil: 1,250 mm\n")
      == refusal(2, "the weight has to be in whole grams, as in `30` or `30 g`")
  })
}

test "a lone trinket needs a width too, and gets the plain plan" with scenarios {
  alone = CommandResult { stdout: "One trinket needs no arm.\n\n─ cork: 9 g\n" }
  with_tool(() => {
    expect run_command("--build", input: "cork: 9 g, 40 mm\n") == alone
    expect run_command("--build --width 40", input: "cork: 9\n") == alone
    expect run_command("--build --step 10", input: "cork: 9 g, 40 mm\n") == alone
    expect run_command("--build", input: "cork: 9\n") == refusal(1, no_width)
  })
}

test "an option may be at either of its limits, but only with --build" with scenarios {
  input = "cork: 9 g, 40 mm\npine cone: 22 g, 60 mm\n"
  with_tool(() => {
    for option in [
      "--width 1", "--width 10000", "--gap 0", "--gap 10", "--gap 1000", "--rod 0", "--rod 1000",
      "--step 1", "--step 10", "--step 1000",
    ] {
      expect run_command("--build {option}", input: input).exit_code == 0
      refused = run_command(option, input: input)
      expect refused.exit_code == 2
        and refused.stdout == ""
        and refused.stderr.contains("need --build")
    }
  })
}

test "a bad value for an option is a wrong command line" with scenarios {
  option = each(
    "--width 0",
    "--width 10001",
    "--width 5mm",
    "--width",
    "--gap -1",
    "--gap 1001",
    "--gap=",
    "--rod -1",
    "--rod 1001",
    "--rod 2.5",
    "--step 0",
    "--step 1001",
    "--step 2.5",
    "--step",
  )
  with_tool(() => {
    refused = run_command("pair.txt --build {option}")
    expect refused.exit_code == 2 and refused.stdout == ""
    expect refused.stderr.contains(option.cut(' ').0.cut('=').0)
  })
}

test "a missing file, a wrong command line and a call for help" with scenarios {
  with_tool(() => {
    expect run_command("x")
      == CommandResult { exit_code: 2, stderr: "mobile: \"x\": no such file or folder\n" }
    expect run_command("pair.txt pair.txt").exit_code == 2
    expect run_command("--help").stdout.contains("brass key: 30")
  })
}

test "a reader that goes away ends the tool with 141" with scenarios {
  with_tool(() => {
    process = start_command(each("pair.txt", "--build --width 50 pair.txt"))
    process.close_output()
    expect process.wait_for_exit(1m) == 141
  })
}
