// Runs the real main on a simulated machine. These tests are of the command line and the streams,
// and those in command/ are of what it prints for a drawer.
import server/scenarios { CommandResult, run_command, start_command }
import ./plain
import ./samples { drawer_text }
import ./shapes

const pair = "brass key: 30\nshell: 24 g\n"

const pair_plan = """
  2 trinkets, 54 g in all.
  {plain.legend}

  ┬ pivot at 5/9 (55.6%): 24 g × 5 = 30 g × 4
  ├── shell: 24 g
  └── brass key: 30 g

  """

pub fn with_tool(scene: fn()) {
  scenarios.run(main, autostart: false, files: [("pair.txt", pair)], scene)
}

test "the drawer comes from a file or from standard input" with scenarios {
  with_tool(() => {
    expect run_command("pair.txt") == CommandResult { stdout: pair_plan }
    expect run_command("", input: pair) == CommandResult { stdout: pair_plan }
    expect run_command("-", input: pair) == CommandResult { stdout: pair_plan }
  })
}

test "a plan that's drawn on several cores comes out whole and in order" with scenarios {
  set_time_limit(120s)
  weights = shapes.weights(:beads, threads_from, 1)
  trinkets = List.filled_by(weights.size, i => ("bead {i}", weights[i]))
  input = drawer_text(trinkets)
  with_tool(() => {
    expect run_command("", input: input) == CommandResult { stdout: plain.plan(trinkets) }
  })
}

test "an option may be at either of its limits, but only with --build" with scenarios {
  input = "cork: 9 g, 40 mm\npine cone: 22 g, 60 mm\n"
  with_tool(() => {
    for option in [
      "--width 1", "--width 10000", "--gap 0", "--gap 10", "--gap 1000", "--rod 0", "--rod 1000",
      "--step 1", "--step 10", "--step 1000",
    ] {
      expect run_command("--build {option}", input: input).exit_code == 0
      refused = run_command(option, input: input)
      expect refused.exit_code == 2
        and refused.stdout == ""
        and refused.stderr.contains("need --build")
    }
  })
}

test "a bad value for an option is a wrong command line" with scenarios {
  option = each(
    "--width 0",
    "--width 10001",
    "--width 5mm",
    "--width",
    "--gap -1",
    "--gap 1001",
    "--gap=",
    "--rod -1",
    "--rod 1001",
    "--rod 2.5",
    "--step 0",
    "--step 1001",
    "--step 2.5",
    "--step",
  )
  with_tool(() => {
    refused = run_command("pair.txt --build {option}")
    expect refused.exit_code == 2 and refused.stdout == ""
    expect refused.stderr.contains(option.cut(' ').0.cut('=').0)
  })
}

test "a missing file or a second drawer exits with 2, and --help shows a drawer's line"
    with scenarios {
  with_tool(() => {
    expect run_command("x")
      == CommandResult { exit_code: 2, stderr: "mobile: \"x\": no such file or folder\n" }
    expect run_command("pair.txt pair.txt").exit_code == 2
    expect run_command("--help").stdout.contains("brass key: 30")
  })
}

test "a reader that goes away ends the tool with 141" with scenarios {
  with_tool(() => {
    process = start_command(each("pair.txt", "--build --width 50 pair.txt"))
    process.close_output()
    expect process.wait_for_exit(1m) == 141
  })
}
