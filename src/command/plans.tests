// The plans that the command prints.
import server/scenarios { CommandResult, run_command }
import ../main { with_tool }
import ../plain
import ./results { mistake_in_line }

test "a line with one colon is a trinket, even if it looks like a time" with scenarios {
  expected = """
    2 trinkets, 24 g in all.
    {plain.legend}

    ┬ pivot at 5/8 (62.5%): 9 g × 5 = 15 g × 3
    ├── cork: 9 g
    └── clock at 10: 15 g

    """
  with_tool(() => {
    expect run_command("", input: "clock at 10:15\ncork:9g\n") == CommandResult { stdout: expected }
  })
}

test "a trinket of 100000 g is hung, with or without leading zeros" with scenarios {
  input = "anvil: {each("", "000")}100000 g\nship's bell: 25000\n"
  expected = """
    2 trinkets, 125000 g in all.
    {plain.legend}

    ┬ pivot at 4/5 (80.0%): 25000 g × 4 = 100000 g × 1
    ├── ship's bell: 25000 g
    └── anvil: 100000 g

    """
  with_tool(() => {
    expect run_command("", input: input) == CommandResult { stdout: expected }
  })
}

test "a pivot that would round to the end of its arm is said to be over 99.9%" with scenarios {
  expected = """
    2 trinkets, 2000 g in all.
    {plain.legend}

    ┬ pivot at 1999/2000 (over 99.9%): 1 g × 1999 = 1999 g × 1
    ├── bead: 1 g
    └── anvil: 1999 g

    """
  with_tool(() => {
    expect run_command("", input: "bead: 1\nanvil: 1999\n") == CommandResult { stdout: expected }
  })
}

test "a pivot that's just short of 99.95% is rounded as usual" with scenarios {
  expected = """
    3 trinkets, 101999 g in all.
    {plain.legend}

    ┬ pivot at 100000/101999 (98.0%): 1999 g × 100000 = 100000 g × 1999
    ├─┬ pivot at 1998/1999 (99.9%): 1 g × 1998 = 1998 g × 1
    │ ├── bead: 1 g
    │ └── anvil: 1998 g
    └── millstone: 100000 g

    """
  with_tool(() => {
    expect run_command("", input: "bead: 1\nanvil: 1998\nmillstone: 100000\n")
      == CommandResult { stdout: expected }
  })
}

test "widths don't change the plain plan, but a wrong one is a mistake" with scenarios {
  with_tool(() => {
    expect run_command("", input: "cork: 9 g, 10000 mm\npine cone: 22\n")
      == CommandResult { stdout: plain.plan([("cork", 9), ("pine cone", 22)]) }
    expect run_command("", input: "cork: 9 g, 10001 mm\npine cone: 22\n")
      == mistake_in_line(1, "a trinket's width has to be from 1 to 10000 mm")
  })
}
