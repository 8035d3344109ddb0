// What the tests in this folder expect of a run.
import server/scenarios { CommandResult }
import ../plain

pub fn mistake_in_line(line_number: Int, message: Str) -> CommandResult {
  CommandResult { exit_code: 1, stderr: "mobile: line {line_number}: {message}\n" }
}

// `loads` is the end of the message, such as "bead (1 g) opposite anvil (90003 g)".
pub fn too_long(loads: Str) -> CommandResult {
  CommandResult {
    exit_code: 1,
    stderr: "mobile: an arm would be over 100000 mm long; it hangs {loads}\n",
  }
}

// The plain version's sheet, or its refusal.
pub fn plain_build(
  trinkets: [(Text, Int, Int)],
  gap: Int,
  per_metre: Int,
  step: Int,
) -> CommandResult {
  stdout = plain.sheet(trinkets, gap, per_metre, step) catch arm { return too_long(arm.loads) }
  CommandResult { stdout }
}
