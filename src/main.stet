// mobile [DRAWER]
//
// Reads a drawer of weighed trinkets, and prints a plan for hanging them all as a balanced mobile.
import cli
import cores
import io
import system
import ./drawer
import ./plan { Plan }
import ./trinket { weight }

// Prints a plan for hanging a drawer of trinkets as a balanced mobile.
data Options {
  file: cli.FileOrDash?,  // a line such as "brass key: 30" for each trinket (default: stdin)
}

Options is cli.Cli { file as "DRAWER" }

fn read_drawer(path: Path?) -> List<u8> {
  if path is some(file) { io.read(file) } else { io.read_stdin() }
}

// Starting threads takes longer than they'd save on fewer trinkets than this.
const threads_from = 3000

fn print_plan(take parsed: drawer.Drawer) {
  proved require parsed.trinkets.size > 0, parsed.grams == weight(parsed.trinkets)

  drawer.Drawer { names, trinkets, grams, .. } = take parsed
  use_threads = trinkets.size >= threads_from
  var plan = Plan(trinkets, grams)
  if use_threads {
    _ = cores.fold_stream(
      plan,
      Plan.next,
      :in_order,
      (),
      (take section) => section.draw(names),
      (edit _, take text) => print(text),
    )
  } else {
    while plan.next() is some(section) { print(section.draw(names)) }
  }
}

fn print(text: [u8]) { io.with_stdout(add => add(text)) }

fn main() -> u8 {
  options = cli.read<Options>("mobile") catch e { return cli.report(e) }
  path = if options.file is some(file) { file.path() } else { none }
  contents = read_drawer(path) catch e { return io.report(2, "mobile: {e}") }
  parsed = drawer.parse(contents) catch mistake {
    return io.report(1, "mobile: {system.unquoted_line(mistake.message())}")
  }

  print_plan(parsed) catch e { return io.report(101, "mobile: the plan is incomplete: {e}") }

  0
}
