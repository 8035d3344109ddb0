// The plans that the command prints.
import server/scenarios { CommandResult, run_command }
import ../main { with_tool }
import ../plain
import ./results { mistake_in_line }

test "a line with one colon is a trinket, even if it looks like a time" with scenarios {
  expected = """
    2 trinkets, 24 g in all.
    {plain.legend}

    ┬ pivot at 5/8 (62.5%): 9 g × 5 = 15 g × 3
    ├── cork: 9 g
    └── clock at 10: 15 g

    """
  with_tool(() => {
    expect run_command("", input: "clock at 10:15\ncork:9g\n") == CommandResult { stdout: expected }
  })
}

test "a trinket of 100000 g is hung, with or without leading zeros" with scenarios {
  input = "anvil: {each("", "000")}100000 g\nship's bell: 25000\n"
  expected = """
    2 trinkets, 125000 g in all.
    {plain.legend}

    ┬ pivot at 4/5 (80.0%): 25000 g × 4 = 100000 g × 1
    ├── ship's bell: 25000 g
    └── anvil: 100000 g

    """
  with_tool(() => {
    expect run_command("", input: input) == CommandResult { stdout: expected }
  })
}

test "a pivot that would round to the end of its arm is said to be over 99.9%" with scenarios {
  expected = """
    2 trinkets, 2000 g in all.
    {plain.legend}

    ┬ pivot at 1999/2000 (over 99.9%): 1 g × 1999 = 1999 g × 1
    ├── bead: 1 g
    └── anvil: 1999 g

    """
  with_tool(() => {
    expect run_command("", input: "bead: 1\nanvil: 1999\n") == CommandResult { stdout: expected }
  })
}

test "a pivot that's just short of 99.95% is rounded as usual" with scenarios {
  expected = """
    3 trinkets, 101999 g in all.
    {plain.legend}

    ┬ pivot at 100000/101999 (98.0%): 1999 g × 100000 = 100000 g × 1999
    ├─┬ pivot at 1998/1999 (99.9%): 1 g × 1998 = 1998 g × 1
    │ ├── bead: 1 g
    │ └── anvil: 1998 g
    └── millstone: 100000 g

    """
  with_tool(() => {
    expect run_command("", input: "bead: 1\nanvil: 1998\nmillstone: 100000\n")
      == CommandResult { stdout: expected }
  })
}

test "widths don't change the plain plan, but a wrong one is a mistake" with scenarios {
  with_tool(() => {
    expect run_command("", input: "cork: 9 g, 10000 mm\npine cone: 22\n")
      == CommandResult { stdout: plain.plan([("cork", 9), ("pine cone", 22)]) }
    expect run_command("", input: "cork: 9 g, 10001 mm\npine cone: 22\n")
      == mistake_in_line(1, "a trinket's width has to be from 1 to 10000 mm")
  })
}

test "ten heavy trinkets with no even split get the nearest one" with scenarios {
  input = "anchor: 18113\nship's bell: 12407\nporthole: 7351\nchain: 9929\nblock: 3187\n"
    + "lantern: 4261\noar: 5003\nbuoy: 15649\ncleat: 1277\nwheel: 11083\n"
  expected = """
    10 trinkets, 88260 g in all.
    {plain.legend}

    ┬ pivot at 11033/22065 (50.0%): 44128 g × 11033 = 44132 g × 11032
    ├─┬ pivot at 5779/11032 (52.4%): 21012 g × 5779 = 23116 g × 5253
    │ ├─┬ pivot at 11083/21012 (52.7%): 9929 g × 11083 = 11083 g × 9929
    │ │ ├── chain: 9929 g
    │ │ └── wheel: 11083 g
    │ └─┬ pivot at 18113/23116 (78.4%): 5003 g × 18113 = 18113 g × 5003
    │   ├── oar: 5003 g
    │   └── anchor: 18113 g
    └─┬ pivot at 22945/44132 (52.0%): 21187 g × 22945 = 22945 g × 21187
      ├─┬ pivot at 15649/21187 (73.9%): 5538 g × 15649 = 15649 g × 5538
      │ ├─┬ pivot at 4261/5538 (76.9%): 1277 g × 4261 = 4261 g × 1277
      │ │ ├── cleat: 1277 g
      │ │ └── lantern: 4261 g
      │ └── buoy: 15649 g
      └─┬ pivot at 12407/22945 (54.1%): 10538 g × 12407 = 12407 g × 10538
        ├─┬ pivot at 7351/10538 (69.8%): 3187 g × 7351 = 7351 g × 3187
        │ ├── block: 3187 g
        │ └── porthole: 7351 g
        └── ship's bell: 12407 g

    """
  with_tool(() => {
    expect run_command("", input: input) == CommandResult { stdout: expected }
  })
}

test "a plan has just the names, however long they are and whatever is around them" with scenarios {
  input = "\u{feff}#2 pencil: 7\r\n\u{a0}\r\n  a brass key from the door of the old boathouse :9g"
  expected = """
    2 trinkets, 16 g in all.
    {plain.legend}

    ┬ pivot at 9/16 (56.2%): 7 g × 9 = 9 g × 7
    ├── #2 pencil: 7 g
    └── a brass key from the door of the old boathouse: 9 g

    """
  with_tool(() => {
    expect run_command("-", input: input) == CommandResult { stdout: expected }
  })
}
