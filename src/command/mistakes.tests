// The command's messages for a drawer with a mistake in it.
import server/scenarios { CommandResult, run_command, write_file }
import ../main { with_tool }
import ./results { mistake_in_line }

const no_width =
  "the trinket has no width; end its line with one, as in `cork: 9 g, 40 mm`, or use --width"

test "a drawer with a mistake gets a message and no plan" with scenarios {
  with_tool(() => {
    expect run_command("", input: "brass key: 30\nshell: 24 g\nanvil: 2 kg\n") == CommandResult {
      exit_code: 1,
      stderr: "mobile: line 3: the weight has to be in whole grams, as in `30` or `30 g`\n",
    }

    expect run_command("", input: "")
      == CommandResult { exit_code: 1, stderr: "mobile: the drawer has no trinkets\n" }
  })
}

test "two trinkets on one line get a message and no plan" with scenarios {
  message =
    "the line has more than one colon; give each trinket its own line, and keep colons out of names"
  joined = "cork: 9\nbrass key: 30scallop shell: 24\npine cone: 22\ngoat bell: 41\n"
    + "glass bead: 3\ntin soldier: 17\nanvil: 100001\n"
  with_tool(() => {
    expect run_command("", input: "cork: 9\nkey: 30, shell: 24\n") == mistake_in_line(2, message)
    write_file("joined.txt", joined)
    expect run_command("joined.txt") == mistake_in_line(2, message)
    expect run_command("", input: "  horloge arrêtée à 10:15 : 200000 g\r\ncork: 9\r\n")
      == mistake_in_line(1, message)
  })
}

test "the first character that's refused in a name is given by its code" with scenarios {
  with_tool(() => {
    expect run_command("", input: "cork: 9\n\u{200f}shell\u{202c}, \u{202e}large: 24\n")
      == mistake_in_line(2, "the name has a tab or another control character (U+202C)")
  })
}

test "a trinket over 100000 g gets a message and no plan" with scenarios {
  message = "a trinket can weigh at most 100000 g"
  anvil = "cork: 9\nanvil: 100001\npine cone: 22\ngoat bell: 41\nglass bead: 3\ntin soldier: 17\n"
    + "key: 30 shell: 24\n"
  four = "a: 1000000000000\nb: 1000000000000\nc: 1000000000000\nd: 1000000000000\n"
  with_tool(() => {
    expect run_command("", input: anvil) == mistake_in_line(2, message)
    expect run_command("", input: four) == mistake_in_line(1, message)
    expect run_command("", input: "moon: 73420000000000000000000000 g")
      == mistake_in_line(1, message)
  })
}

test "only the first wrong line of a drawer to build is reported" with scenarios {
  with_tool(() => {
    expect run_command("--build", input: "cork: 9 g, 40 mm\npine cone: 22\nfeather: 0 g, 90 mm\n")
      == mistake_in_line(2, no_width)
    expect run_command("--build --width 50", input: "cork: 9 g, 40 mm\nanvil: 1,250 mm\n")
      == mistake_in_line(2, "the weight has to be in whole grams, as in `30` or `30 g`")
  })
}

test "a lone trinket needs a width too, and gets the plain plan" with scenarios {
  alone = CommandResult { stdout: "One trinket needs no arm.\n\n─ cork: 9 g\n" }
  with_tool(() => {
    expect run_command("--build", input: "cork: 9 g, 40 mm\n") == alone
    expect run_command("--build --width 40", input: "cork: 9\n") == alone
    expect run_command("--build --step 10", input: "cork: 9 g, 40 mm\n") == alone
    expect run_command("--build", input: "cork: 9\n") == mistake_in_line(1, no_width)
  })
}

test "a drawer of blank lines gets a message and no sheet" with scenarios {
  with_tool(() => {
    expect run_command("--build", input: "\n \n")
      == CommandResult { exit_code: 1, stderr: "mobile: the drawer has no trinkets\n" }
  })
}
