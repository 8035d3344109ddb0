// Names with the direction marks that come with pasted Hebrew or Arabic.
import random
import server/scenarios { CommandResult, run_command }
import ../main { with_tool }
import ../plain
import ../samples { drawer_text_with_widths }
import ../shapes
import ./results { mistake_in_line, plain_build, too_long }

fn some_marks(edit rng: random.Rng) -> Text {
  List.filled_by(rng.below(3), _ => ["\u{200e}", "\u{200f}", "\u{61c}"][rng.below(3)]).join("")
}

test "pasted names keep their direction marks, and a line of marks is blank" with scenarios {
  input = "צדף\u{200f}: 24\n\u{200f} \u{200e}\n\u{200e}cork: 9\nجرس\u{61c} 2: 41\n"
  expected = """
    3 trinkets, 74 g in all.
    {plain.legend}

    ┬ pivot at 41/74 (55.4%): 33 g × 41 = 41 g × 33
    ├─┬ pivot at 8/11 (72.7%): 9 g × 8 = 24 g × 3
    │ ├── \u{200e}cork: 9 g
    │ └── צדף\u{200f}: 24 g
    └── جرس\u{61c} 2: 41 g

    """
  with_tool(() => {
    expect run_command("", input: input) == CommandResult { stdout: expected }
    expect run_command("", input: "cork: 9\n\u{200f} \u{61c}: 24\n")
      == mistake_in_line(2, "the trinket has no name")
  })
}

// The plain version only copies a name, so nothing in one can change a weight, a width or a split.
test "direction marks are printed as written, and change nothing else" (
  shape: shapes.Shape,
  seed: u16,
) with scenarios {
  var rng = random.new(seed)
  weights = shapes.weights(shape, rng.between(2, 12), seed)
  trinkets = List.filled_by(weights.size, i => {
    name = "{some_marks(edit rng)}shell{some_marks(edit rng)} {i}{some_marks(edit rng)}"
    (name, weights[i], rng.between(1, 100))
  })

  input = drawer_text_with_widths(trinkets)
  plan = plain.plan(trinkets.map(((name, grams, _)) => (name, grams)))
  with_tool(() => {
    expect run_command("", input: input) == CommandResult { stdout: plan }
    expect run_command("--build", input: input) == plain_build(trinkets, 10, 0, 1)
  })
}

test "a refused sheet gives names as they were written" with scenarios {
  (light, heavy) =
    ("\u{200e}perle \"dorée\"\u{200b}", "{"סדן\u{61c}".repeat(each(1, 500))}\u{200f}")
  with_tool(() => {
    expect run_command("--build --width 30", input: "{heavy}: 60000\n{light}: 1\n")
      == too_long("{light} (1 g) opposite {heavy} (60000 g)")
  })
}
