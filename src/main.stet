// mobile [--build [--width MM] [--gap MM] [--rod GRAMS] [--step MM]] [DRAWER]
//
// Reads a drawer of weighed trinkets, and prints a plan for hanging them all as a balanced mobile,
// or a sheet to build it from.
import cli
import cores
import io
import system
import ./drawer
import ./plan { Plan }
import ./rod
import ./sheet
import ./trinket { Width, weight }

// Prints a plan for hanging a drawer of trinkets as a balanced mobile.
data Options {
  file: cli.FileOrDash?,    // a line such as "brass key: 30" for each trinket (default: stdin)
  build: Bool,              // print a build sheet, with real lengths, in place of the plan
  width: Width?,            // the width of any trinket whose line has none
  gap: rod.Gap?,            // the room between an arm's two loads (default: 10)
  rod: rod.GramsPerMetre?,  // what a metre of rod weighs (default: 0)
  step: rod.Step?,          // cut every rod to a multiple of this (default: 1)
}
  where build or (width is none and gap is none and rod is none and step is none),
    "--width, --gap, --rod and --step need --build"

Options is cli.Cli {
  file as "DRAWER",
  width as "--width MM",
  gap as "--gap MM",
  rod as "--rod GRAMS",
  step as "--step MM"
}

// These are the defaults that the help gives. The fields can't have them, since an option that's
// given without --build is refused even at its default.
fn Options.settings(self) -> rod.Settings {
  rod.Settings { gap: @gap else 10, grams_per_metre: @rod else 0, step: @step else 1 }
}

fn Options.width_use(self) -> drawer.WidthUse {
  if @build { :needed(@width) } else { :unused }
}

fn read_drawer(path: Path?) -> List<u8> {
  if path is some(file) { io.read(file) } else { io.read_stdin() }
}

// Starting threads takes longer than they'd save on fewer trinkets than this.
const threads_from = 3000

fn print_plan(take parsed: drawer.Drawer) {
  proved require parsed.trinkets.size > 0, parsed.grams == weight(parsed.trinkets)

  drawer.Drawer { names, trinkets, grams, .. } = take parsed
  use_threads = trinkets.size >= threads_from
  var plan = Plan(trinkets, grams)
  if use_threads {
    _ = cores.fold_stream(
      plan,
      Plan.next,
      :in_order,
      (),
      (take section) => section.draw(names),
      (edit _, take text) => print(text),
    )
  } else {
    while plan.next() is some(section) { print(section.draw(names)) }
  }
}

type SheetRefused { reason: Text }

fn print_sheet(take parsed: drawer.Drawer, settings: rod.Settings) {
  proved require parsed.trinkets.size >= 2, parsed.grams == weight(parsed.trinkets)
  proved require drawer.all_have_widths(parsed.trinkets, parsed.widths)

  drawer.Drawer { names, widths, trinkets, grams } = take parsed
  designed = sheet.design(trinkets, grams, widths, settings) catch arm {
    fail SheetRefused { reason: arm.message(names) }
  }

  print(designed.write(names))
}

fn print(text: [u8]) { io.with_stdout(add => add(text)) }

// This is io.report for a message that has trinkets' names, whose direction marks that would
// escape. Anything else that's unsafe to print was refused when the drawer was read.
fn report_as_written(code: u8, message: Str) -> u8 {
  _ = Stderr.write("{message}\n")
  code
}

fn main() -> u8 {
  options = cli.read<Options>("mobile") catch e { return cli.report(e) }
  path = if options.file is some(file) { file.path() } else { none }
  contents = read_drawer(path) catch e { return io.report(2, "mobile: {e}") }
  parsed = drawer.parse(contents, options.width_use()) catch mistake {
    return io.report(1, "mobile: {system.unquoted_line(mistake.message())}")
  }

  // A sheet is a list of arms, so a lone trinket's would be empty. Its plan explains why.
  has_arms = parsed.trinkets.size > 1
  if options.build and has_arms {
    print_sheet(parsed, options.settings()) catch e {
      return match e {
        SheetRefused(refused) => report_as_written(1, "mobile: {refused.reason}")
        io.Error(error) => io.report(101, "mobile: the sheet is incomplete: {error}")
      }
    }
  } else {
    print_plan(parsed) catch e { return io.report(101, "mobile: the plan is incomplete: {e}") }
  }

  0
}
