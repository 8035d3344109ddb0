// Reads a drawer, which has a line such as `brass key: 30` or `cork: 9 g, 40 mm` for each trinket.
//
// The numbers come last so that they're checked in full. Otherwise `2 kg anvil` would be read
// as 2 g. There are no comments, since `#2 pencil: 5` mustn't be left out of the mobile. A name
// can't have a colon, or `key: 30, shell: 24` would be read as one trinket.
import unicode
import ./quick_line
import ./trinket { TrinketGrams, Trinket, Width }

pub type Problem =
  | not_utf8
  | no_colon
  | many_colons
  | no_name
  | unprintable(Char)
  | not_whole_grams
  | weightless
  | too_heavy
  | not_whole_mm
  | width_range
  | no_width

fn Problem.message(self) -> Text {
  match self {
    :not_utf8 => "the line isn't UTF-8"
    :no_colon => "expected a name, a colon and a weight, as in `brass key: 30`"
    :many_colons => "the line has more than one colon; give each trinket its own line, and keep colons out of names"
    :no_name => "the trinket has no name"
    :unprintable(c) =>
      "the name has a tab or another control character (U+{Int(c).hex(4).upper_ascii()})"
    :not_whole_grams => "the weight has to be in whole grams, as in `30` or `30 g`"
    :weightless => "a trinket has to weigh at least 1 g, or nothing could balance it"
    :too_heavy => "a trinket can weigh at most 100000 g"
    :not_whole_mm =>
      "the width after the comma has to be in whole millimetres, as in `cork: 9 g, 40 mm`"
    :width_range => "a trinket's width has to be from 1 to 10000 mm"
    :no_width =>
      "the trinket has no width; end its line with one, as in `cork: 9 g, 40 mm`, or use --width"
  }
}

pub type Mistake = no_trinkets | in_line(number: Int, Problem)

pub fn Mistake.message(self) -> Text {
  match self {
    :no_trinkets => "the drawer has no trinkets"
    :in_line(number, problem) => "line {number}: {problem.message()}"
  }
}

// `names` is the text that was read, with a newline put after each name, which no name can contain.
// `grams` is the weight of it all.
pub data Drawer { names: List<u8>, widths: Widths, trinkets: List<Trinket>, grams: Int }

// Each trinket's width, by its `name_at`.
pub type Widths = Map<Size, Width>

// Widths are always checked, but only kept if they're needed. Then a line that gives none gets the
// fallback, and without one it's a mistake.
pub type WidthUse = unused | needed(fallback: Width?)

pub spec fn all_have_widths(group: [Trinket], widths: Widths) -> Bool {
  every trinket in group { widths.has(trinket.name_at) }
}

// Where a trinket's name is in its line, and the numbers after it.
data Entry { name_start: Size, name_end: Size, grams: TrinketGrams, width: Width? }

const byte_order_mark = "\u{feff}"

pub simd fn parse(take contents: List<u8>, width_use: WidthUse = :unused) -> Drawer {
  // There's something to hang, and its weight can be added up.
  claim if succeeds {
    result.trinkets.size > 0 and result.trinkets.sum(trinket => trinket.grams) == result.grams
  }

  // No trinket goes missing: there's one for each colon that was written.
  claim if succeeds { result.trinkets.size == colon_count(old contents) }

  claim if succeeds and width_use is :needed(_) { all_have_widths(result.trinkets, result.widths) }

  var text = contents, trinkets = List<Trinket>(), widths = Widths(), total = 0, line_number = 0
  trinkets.reserve_exact(text.count(byte => byte == '\n') + 1)
  var next = if text.starts_with(byte_order_mark) { byte_order_mark.size } else { 0 }
  while next < text.size {
    // What's still to be read is as it was written, and each colon before it has its trinket.
    invariant every i in next..text.size { text[i] == (old contents)[i] }
    invariant trinkets.size == colon_count((old contents)[..min(next, text.size)])

    at = next
    line_number += 1
    entry = if quick_line.parse(text[at..]) is some(line) {
      next += line.size + 1
      proof one_colon(text[at..at + line.size], line.name_size)
      proof colons_through_line(old contents, at, text[at..at + line.size])
      Entry { name_start: 0, name_end: line.name_size, grams: line.grams, width: none }
    } else {
      line = text[at..].cut('\n').0
      next += line.size + 1
      proof colons_through_line(old contents, at, line)
      if is_blank_line(line) { continue }
      parse_line(line) catch problem { fail Mistake.in_line(line_number, problem) }
    }

    name_at = at + entry.name_start
    if width_use is :needed(fallback) {
      widths[name_at] = entry.width else fallback else fail Mistake.in_line(line_number, :no_width)
    }

    total += entry.grams
    trinkets.push(Trinket { name_at, grams: entry.grams })
    text[at + entry.name_end] = '\n'
  }

  if trinkets.is_empty() { fail Mistake.no_trinkets }
  Drawer { names: text, widths, trinkets, grams: total }
}

spec fn colon_count(text: [u8]) -> Int { text.count(byte => byte == ':') }

fn is_blank_line(line: [u8]) -> Bool {
  claim if result { colon_count(line) == 0 }

  text = line.utf8() else return false
  prove every i, byte in line {
    if byte == ':' { not is_only_spaces_and_marks(text) }
  } by {
    utf8_chars_cut(line, i)
  }

  is_only_spaces_and_marks(text)
}

// The marks are direction marks, and the spaces may have no width.
fn is_only_spaces_and_marks(text: Str) -> Bool {
  claim result == every n in utf8_chars(text) { is_blank_char(n) or n is 0x200e | 0x200f | 0x61c }

  for c in text.chars {
    if not (c.is_space() or is_zero_width(c) or is_direction_mark(c)) { return false }
  }

  true
}

fn is_zero_width(c: Char) -> Bool { c is '\u{200b}'..='\u{200d}' | '\u{2060}' | '\u{feff}' }

// These come with pasted Hebrew and Arabic. Each acts as an invisible letter, so unlike an override
// such as U+202E, it can't spell the rest of a line backwards.
fn is_direction_mark(c: Char) -> Bool { c is '\u{200e}' | '\u{200f}' | '\u{61c}' }

fn parse_line(line: [u8]) -> Entry {
  claim if succeeds { colon_count(line) == 1 and result.name_end < line.size }

  text = line.utf8() else fail Problem.not_utf8
  (before, some(after)) = text.cut(':') else fail Problem.no_colon
  if after.has(':') { fail Problem.many_colons }
  (indent, rest) = unicode.split_prefix_where(before, c => c.is_space())
  name = unicode.trim(rest)
  if is_only_spaces_and_marks(name) { fail Problem.no_name }
  for c in name.chars {
    if c.is_unsafe_to_print() and not is_direction_mark(c) { fail Problem.unprintable(c) }
  }

  (grams, width) = parse_measures(after)
  Entry { name_start: indent.size, name_end: indent.size + name.size, grams, width }
}

fn parse_measures(text: Str) -> (TrinketGrams, Width?) {
  (weight, some(width)) = text.cut(',') else return (parse_grams(text), none)

  // `1,250 mm` mustn't be read as 1 g and 250 mm.
  if weight.bytes.last() is some('0'..='9') and width.bytes.first() is some('0'..='9') {
    fail Problem.not_whole_grams
  }

  (parse_grams(weight), parse_width(width))
}

fn parse_grams(text: Str) -> TrinketGrams {
  digits = unicode.trim(unicode.trim(text).trim_suffix("g"))
  if not is_whole_number(digits) { fail Problem.not_whole_grams }

  number = digits.parse_digits(10) else fail Problem.too_heavy
  if number == 0 { fail Problem.weightless }
  TrinketGrams.of(number) else fail Problem.too_heavy
}

fn parse_width(text: Str) -> Width {
  before_unit = unicode.trim(text).strip_suffix("mm") else fail Problem.not_whole_mm
  digits = unicode.trim(before_unit)
  if not is_whole_number(digits) { fail Problem.not_whole_mm }

  number = digits.parse_digits(10) else fail Problem.width_range
  Width.of(number) else fail Problem.width_range
}

fn is_whole_number(text: Str) -> Bool {
  not text.is_empty() and text.bytes.all(byte => byte.is_digit())
}

proof fn one_colon(line: [u8], colon: Int) {
  require 0 <= colon < line.size, every i, byte in line { (byte == ':') == (i == colon) }
  claim colon_count(line) == 1
}

// Reading the line at `at`, and any newline after it, passes just that line's colons.
proof fn colons_through_line(text: [u8], at: Int, line: [u8]) {
  spec end = at + line.size

  require 0 <= at, end <= text.size, text[at..end] == line, end == text.size or text[end] == '\n'

  claim colon_count(text[..min(end + 1, text.size)]) == colon_count(text[..at]) + colon_count(line)
}
