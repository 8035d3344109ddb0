// These tests run the real main on a simulated machine.
import server/scenarios { CommandResult, run_command, start_command, write_file }
import ./plain
import ./shapes

const pair = "brass key: 30\nshell: 24 g\n"

const pair_plan = """
  2 trinkets, 54 g in all.
  Each ┬ is an arm, with its left end listed first. Its pivot is measured from the
  left end, and is followed by weight × distance for each side.

  ┬ pivot at 5/9 (55.6%): 24 g × 5 = 30 g × 4
  ├── shell: 24 g
  └── brass key: 30 g

  """

fn with_tool(scene: fn()) {
  scenarios.run(main, autostart: false, files: [("pair.txt", pair)], scene)
}

test "the drawer comes from a file or from standard input" with scenarios {
  with_tool(() => {
    expect run_command("pair.txt") == CommandResult { stdout: pair_plan }
    expect run_command("", input: pair) == CommandResult { stdout: pair_plan }
    expect run_command("-", input: pair) == CommandResult { stdout: pair_plan }
  })
}

test "a plan that's drawn on several cores comes out whole and in order" with scenarios {
  set_time_limit(120s)
  weights = shapes.weights(:beads, threads_from, 1)
  trinkets = List.filled_by(weights.size, i => ("bead {i}", weights[i]))
  input = trinkets.map(((name, grams)) => "{name}: {grams}\n").join("")
  with_tool(() => {
    expect run_command("", input: input) == CommandResult { stdout: plain.plan(trinkets) }
  })
}

test "a drawer with a mistake gets a message and no plan" with scenarios {
  with_tool(() => {
    expect run_command("", input: "{pair}anvil: 2 kg\n") == CommandResult {
      exit_code: 1,
      stderr: "mobile: line 3: the weight has to be in whole grams, as in `30` or `30 g`\n",
    }

    expect run_command("", input: "")
      == CommandResult { exit_code: 1, stderr: "mobile: the drawer has no trinkets\n" }
  })
}

fn refusal(line_number: Int, message: Str) -> CommandResult {
  CommandResult { exit_code: 1, stderr: "mobile: line {line_number}: {message}\n" }
}

test "two trinkets on one line get a message and no plan" with scenarios {
  message =
    "the line has more than one colon; give each trinket its own line, and keep colons out of names"
  joined = "cork: 9\nbrass key: 30scallop shell: 24\npine cone: 22\ngoat bell: 41\n"
    + "glass bead: 3\ntin soldier: 17\nanvil: 100001\n"
  with_tool(() => {
    expect run_command("", input: "cork: 9\nkey: 30, shell: 24\n") == refusal(2, message)
    write_file("joined.txt", joined)
    expect run_command("joined.txt") == refusal(2, message)
    expect run_command("", input: "  horloge arrêtée à 10:15 : 200000 g\r\ncork: 9\r\n")
      == refusal(1, message)
  })
}

test "a line with one colon is a trinket, even if it looks like a time" with scenarios {
  expected = """
    2 trinkets, 24 g in all.
    Each ┬ is an arm, with its left end listed first. Its pivot is measured from the
    left end, and is followed by weight × distance for each side.

    ┬ pivot at 5/8 (62.5%): 9 g × 5 = 15 g × 3
    ├── cork: 9 g
    └── clock at 10: 15 g

    """
  with_tool(() => {
    expect run_command("", input: "clock at 10:15\ncork:9g\n") == CommandResult { stdout: expected }
  })
}

test "a trinket over 100000 g gets a message and no plan" with scenarios {
  message = "a trinket can weigh at most 100000 g"
  anvil = "cork: 9\nanvil: 100001\npine cone: 22\ngoat bell: 41\nglass bead: 3\ntin soldier: 17\n"
    + "key: 30 shell: 24\n"
  four = "a: 1000000000000\nb: 1000000000000\nc: 1000000000000\nd: 1000000000000\n"
  with_tool(() => {
    expect run_command("", input: anvil) == refusal(2, message)
    expect run_command("", input: four) == refusal(1, message)
    expect run_command("", input: "moon: 73420000000000000000000000 g") == refusal(1, message)
  })
}

test "a trinket of 100000 g is hung, with or without leading zeros" with scenarios {
  input = "anvil: {each("", "000")}100000 g\nship's bell: 25000\n"
  expected = """
    2 trinkets, 125000 g in all.
    Each ┬ is an arm, with its left end listed first. Its pivot is measured from the
    left end, and is followed by weight × distance for each side.

    ┬ pivot at 4/5 (80.0%): 25000 g × 4 = 100000 g × 1
    ├── ship's bell: 25000 g
    └── anvil: 100000 g

    """
  with_tool(() => {
    expect run_command("", input: input) == CommandResult { stdout: expected }
  })
}

test "widths don't change the plain plan, but a wrong one is a mistake" with scenarios {
  with_tool(() => {
    expect run_command("", input: "cork: 9 g, 10000 mm\npine cone: 22\n")
      == CommandResult { stdout: plain.plan([("cork", 9), ("pine cone", 22)]) }
    expect run_command("", input: "cork: 9 g, 10001 mm\npine cone: 22\n")
      == refusal(1, "a trinket's width has to be from 1 to 10000 mm")
  })
}

test "a missing file, a wrong command line and a call for help" with scenarios {
  with_tool(() => {
    expect run_command("x")
      == CommandResult { exit_code: 2, stderr: "mobile: \"x\": no such file or folder\n" }
    expect run_command("pair.txt pair.txt").exit_code == 2
    expect run_command("--help").stdout.contains("brass key: 30")
  })
}

test "a reader that goes away ends the tool with 141" with scenarios {
  with_tool(() => {
    process = start_command("pair.txt")
    process.close_output()
    expect process.wait_for_exit(1m) == 141
  })
}
