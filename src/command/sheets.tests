// The build sheets that the command prints.
import server/scenarios { CommandResult, run_command, write_file }
import ../main { with_tool }

test "a sheet uses --width for the trinket that gives none" with scenarios {
  input = "cork: 9 g, 40 mm\npine cone: 22 g, 60 mm\ngoat bell: 41\n"
  expected = """
    Arm 1: cut 60 mm, mark 42.0 mm (7/10), weighs 32.500 g
      left: cork: 9 g, 40 mm
      right: pine cone: 22 g, 60 mm
    Arm 2: cut 97 mm, mark 53.9 mm (3377/6074), weighs 75.925 g
      left: arm 1
      right: goat bell: 41 g, 50 mm
    Rod: 157 mm. Turning circle: 232 mm.

    """
  with_tool(() => {
    expect run_command("--build --width 50 --rod 25", input: input)
      == CommandResult { stdout: expected }
    expect run_command("--build --width 50 --rod 25 --step 1", input: input)
      == CommandResult { stdout: expected }
  })
}

test "a sheet lists an arm's left load, then its right, and then the arm" with scenarios {
  contents = "brass key: 30 g, 55 mm\nscallop shell: 24, 81 mm\npine cone:22g,60mm\r\n"
    + "goat bell: 41 g, 045 mm\n\nglass bead: 3 g, 12 mm\n"
    + "tin soldier, painted: 17 g, 30 mm\ncork: 9 g, 25 mm\n"
  expected = """
    Arm 1: cut 55 mm, mark 50.0 mm (10/11), weighs 33.000 g
      left: glass bead: 3 g, 12 mm
      right: brass key: 30 g, 55 mm
    Arm 2: cut 65 mm, mark 36.7 mm (22/39), weighs 39.000 g
      left: tin soldier, painted: 17 g, 30 mm
      right: pine cone: 22 g, 60 mm
    Arm 3: cut 135 mm, mark 73.1 mm (13/24), weighs 72.000 g
      left: arm 1
      right: arm 2
    Arm 4: cut 74 mm, mark 53.8 mm (8/11), weighs 33.000 g
      left: cork: 9 g, 25 mm
      right: scallop shell: 24 g, 81 mm
    Arm 5: cut 110 mm, mark 60.9 mm (41/74), weighs 74.000 g
      left: arm 4
      right: goat bell: 41 g, 45 mm
    Arm 6: cut 278 mm, mark 140.9 mm (37/73), weighs 146.000 g
      left: arm 3
      right: arm 5
    Rod: 717 mm. Turning circle: 542 mm.

    """
  with_tool(() => {
    write_file("drawer.txt", contents)
    expect run_command("--build --gap 20 drawer.txt") == CommandResult { stdout: expected }
  })
}

test "a sheet may have no gap, and rods that outweigh its trinkets" with scenarios {
  input = "feather: 2 g, 200 mm\nleaf: 3 g, 150 mm\nthimble: 6 g, 20 mm\n"
  expected = """
    Arm 1: cut 175 mm, mark 93.1 mm (33/62), weighs 15.500 g
      left: feather: 2 g, 200 mm
      right: leaf: 3 g, 150 mm
    Arm 2: cut 204 mm, mark 73.3 mm (606/1687), weighs 33.740 g
      left: arm 1
      right: thimble: 6 g, 20 mm
    Rod: 379 mm. Turning circle: 536 mm.

    """
  with_tool(() => {
    expect run_command("--build --rod 60 --gap 0", input: input)
      == CommandResult { stdout: expected }
  })
}

test "a sheet goes by its rods as they're cut to a step" with scenarios {
  input = "cork: 9 g, 40 mm\npine cone: 22 g, 60 mm\ngoat bell: 41\n"
  expected = """
    Arm 1: cut 60 mm, mark 42.0 mm (7/10), weighs 32.500 g
      left: cork: 9 g, 40 mm
      right: pine cone: 22 g, 60 mm
    Arm 2: cut 100 mm, mark 55.6 mm (169/304), weighs 76.000 g
      left: arm 1
      right: goat bell: 41 g, 50 mm
    Rod: 160 mm. Turning circle: 236 mm.

    """
  with_tool(() => {
    expect run_command("--build --width 50 --rod 25 --step 10", input: input)
      == CommandResult { stdout: expected }
  })
}

test "a length that's halfway between steps goes up" with scenarios {
  input = "cork: 9 g, 30 mm\npine cone: 22 g, 60 mm\n"
  expected = """
    Arm 1: cut 60 mm, mark 42.6 mm (22/31), weighs 31.000 g
      left: cork: 9 g, 30 mm
      right: pine cone: 22 g, 60 mm
    Rod: 60 mm. Turning circle: 116 mm.

    """
  with_tool(() => {
    expect run_command("--build --step 10", input: input) == CommandResult { stdout: expected }
  })
}

test "the arms above a rounded one go by its new reach" with scenarios {
  input = "limpet: 6 g, 36 mm\nmussel: 11 g, 56 mm\nwhelk: 27 g, 20 mm\nhag stone: 48 g, 44 mm\n"
  expected = """
    Arm 1: cut 75 mm, mark 46.9 mm (5/8), weighs 20.000 g
      left: limpet: 6 g, 36 mm
      right: mussel: 11 g, 56 mm
    Arm 2: cut 100 mm, mark 56.9 mm (29/51), weighs 51.000 g
      left: arm 1
      right: whelk: 27 g, 20 mm
    Arm 3: cut 175 mm, mark 85.0 mm (103/212), weighs 106.000 g
      left: arm 2
      right: hag stone: 48 g, 44 mm
    Rod: 350 mm. Turning circle: 416 mm.

    """
  with_tool(() => {
    expect run_command("--build --gap 20 --rod 40 --step 25", input: input)
      == CommandResult { stdout: expected }
  })
}

test "the nearest step isn't used if the loads would come closer than the gap" with scenarios {
  input = "cork: 9 g, 42 mm\nleaf: 11 g, 42 mm\n"
  expected = """
    Arm 1: cut 60 mm, mark 33.0 mm (11/20), weighs 20.000 g
      left: cork: 9 g, 42 mm
      right: leaf: 11 g, 42 mm
    Rod: 60 mm. Turning circle: 108 mm.

    """
  with_tool(() => {
    expect run_command("--build --step 10", input: input) == CommandResult { stdout: expected }
  })
}

test "a length goes down to a step if the loads keep the gap and the knot has room" with scenarios {
  input = "cork: 9 g, 35 mm\nleaf: 11 g, 45 mm\n"
  expected = """
    Arm 1: cut 50 mm, mark 27.5 mm (11/20), weighs 20.000 g
      left: cork: 9 g, 35 mm
      right: leaf: 11 g, 45 mm
    Rod: 50 mm. Turning circle: 92 mm.

    """
  with_tool(() => {
    expect run_command("--build --step 10", input: input) == CommandResult { stdout: expected }
  })
}

test "the nearest step isn't used if the knot would have no room" with scenarios {
  input = "cork: 10 g, 35 mm\nkey: 91 g, 45 mm\n"
  expected = """
    Arm 1: cut 60 mm, mark 54.1 mm (91/101), weighs 101.000 g
      left: cork: 10 g, 35 mm
      right: key: 91 g, 45 mm
    Rod: 60 mm. Turning circle: 146 mm.

    """
  with_tool(() => {
    expect run_command("--build --step 10", input: input) == CommandResult { stdout: expected }
  })
}

test "twin beads keep their own widths, and stay on the left when a rod makes them heavier"
    with scenarios {
  input = "bead: 1 g, 11 mm\nbead: 1 g, 30 mm\nbell: 3 g, 20 mm\n"
  expected = """
    Arm 1: cut 21 mm, mark 10.5 mm (1/2), weighs 4.100 g
      left: bead: 1 g, 11 mm
      right: bead: 1 g, 30 mm
    Arm 2: cut 36 mm, mark 16.1 mm (48/107), weighs 10.700 g
      left: arm 1
      right: bell: 3 g, 20 mm
    Rod: 57 mm. Turning circle: 86 mm.

    """
  with_tool(() => {
    expect run_command("--build --rod 100 --gap 0", input: input)
      == CommandResult { stdout: expected }
  })
}
