// Reads a drawer, which has a line such as `brass key: 30` for each trinket.
//
// The weight comes last so that all of it is checked. If it came first, `2 kg anvil` would be read
// as 2 g. There are no comments, since `#2 pencil: 5` mustn't be left out of the mobile.
import unicode
import ./trinket { Grams, Trinket }

pub table Problem | message: Str {
  not_utf8        | "the line isn't UTF-8"
  no_colon        | "expected a name, a colon and a weight, as in `brass key: 30`"
  no_name         | "the trinket has no name"
  unprintable     | "the name has a tab or another control character"
  not_whole_grams | "the weight has to be in whole grams, as in `30` or `30 g`"
  weightless      | "a trinket has to weigh at least 1 g, or nothing could balance it"
  too_heavy       | "the drawer's weight is too large to add up"
}

pub type Mistake = no_trinkets | in_line(number: Int, Problem)

pub fn Mistake.message(self) -> Text {
  match self {
    :no_trinkets => "the drawer has no trinkets"
    :in_line(number, problem) => "line {number}: {problem.message}"
  }
}

// Each name is followed by a newline, which no name can contain. `grams` is the weight of it all.
pub data Drawer { names: List<u8> = [], trinkets: List<Trinket> = [], grams: Int = 0 }

pub fn parse(contents: [u8]) -> Drawer {
  // There's something to hang, and its weight can be added up.
  tested claim if succeeds {
    result.trinkets.size > 0 and result.trinkets.sum(trinket => trinket.grams) == result.grams
  }

  byte_order_mark = "\u{feff}"
  lines = (contents.strip_prefix(byte_order_mark) else contents).split('\n').list()
  var drawer = Drawer {}
  for index, line in lines {
    if line.trim().is_empty() { continue }
    drawer.add_line(line) catch problem { fail Mistake.in_line(index + 1, problem) }
  }

  if drawer.trinkets.is_empty() { fail Mistake.no_trinkets }
  drawer
}

fn Drawer.add_line(edit self, line: [u8]) {
  text = line.utf8() else fail Problem.not_utf8
  (before, some(after)) = text.cut_last(':') else fail Problem.no_colon
  name = unicode.trim(before)
  if name.is_empty() { fail Problem.no_name }
  if name.char_list().any(c => c.is_unsafe_to_print()) { fail Problem.unprintable }
  grams = parse_grams(after)
  @grams = @grams.checked_add(grams) else fail Problem.too_heavy
  @trinkets.push(Trinket { name_at: @names.size, grams })
  @names.extend(name)
  @names.push('\n')
}

fn parse_grams(text: Str) -> Grams {
  digits = unicode.trim(unicode.trim(text).trim_suffix("g"))
  if digits.is_empty() or not digits.bytes.all(byte => byte.is_digit()) {
    fail Problem.not_whole_grams
  }

  number = digits.parse_digits(10) else fail Problem.too_heavy
  Grams.of(number) else fail Problem.weightless
}
