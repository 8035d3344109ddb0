// What can be wrong with a drawer, and what its owner is told.

// What's wrong with one line.
pub type Problem =
  | not_utf8
  | no_colon
  | many_colons
  | no_name
  | unprintable(Char)
  | not_whole_grams
  | weightless
  | too_heavy
  | not_whole_mm
  | width_range
  | no_width

fn Problem.message(self) -> Text {
  match self {
    :not_utf8 => "the line isn't UTF-8"
    :no_colon => "expected a name, a colon and a weight, as in `brass key: 30`"
    :many_colons => "the line has more than one colon; give each trinket its own line, and keep colons out of names"
    :no_name => "the trinket has no name"
    :unprintable(c) =>
      "the name has a tab or another control character (U+{Int(c).hex(4).upper_ascii()})"
    :not_whole_grams => "the weight has to be in whole grams, as in `30` or `30 g`"
    :weightless => "a trinket has to weigh at least 1 g, or nothing could balance it"
    :too_heavy => "a trinket can weigh at most 100000 g"
    :not_whole_mm =>
      "the width after the comma has to be in whole millimetres, as in `cork: 9 g, 40 mm`"
    :width_range => "a trinket's width has to be from 1 to 10000 mm"
    :no_width =>
      "the trinket has no width; end its line with one, as in `cork: 9 g, 40 mm`, or use --width"
  }
}

pub type Mistake = no_trinkets | in_line(number: Int, Problem)

pub fn Mistake.message(self) -> Text {
  match self {
    :no_trinkets => "the drawer has no trinkets"
    :in_line(number, problem) => "line {number}: {problem.message()}"
  }
}
