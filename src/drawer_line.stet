// Reads one line of a drawer, such as `brass key: 30` or `cork: 9 g, 40 mm`.
//
// The numbers come last so that they're checked in full. Otherwise `2 kg anvil` would be read
// as 2 g. There are no comments, since `#2 pencil: 5` mustn't be left out of the mobile. A name
// can't have a colon, or `key: 30, shell: 24` would be read as one trinket.
import unicode
import ./characters { is_only_spaces_and_marks, is_refused_in_name }
import ./mistake { Problem }
import ./trinket { TrinketGrams, Width }

// Where a trinket's name is in its line, and the numbers after it.
pub data Entry { name_start: Size, name_end: Size, grams: TrinketGrams, width: Width? }

pub spec fn colon_count(text: [u8]) -> Int { text.count(byte => byte == ':') }

pub fn is_blank_line(line: [u8]) -> Bool {
  claim if result { colon_count(line) == 0 }

  text = line.utf8() else return false
  prove every i, byte in line {
    if byte == ':' { not is_only_spaces_and_marks(text) }
  } by {
    utf8_chars_cut(line, i)
  }

  is_only_spaces_and_marks(text)
}

pub fn parse_line(line: [u8]) -> Entry {
  claim if succeeds { colon_count(line) == 1 and result.name_end < line.size }

  text = line.utf8() else fail Problem.not_utf8
  (before, some(after)) = text.cut(':') else fail Problem.no_colon
  if after.has(':') { fail Problem.many_colons }
  (indent, rest) = unicode.split_prefix_where(before, c => c.is_space())
  name = unicode.trim(rest)
  if is_only_spaces_and_marks(name) { fail Problem.no_name }
  for c in name.chars {
    if is_refused_in_name(c) { fail Problem.unprintable(c) }
  }

  (grams, width) = parse_measures(after)
  Entry { name_start: indent.size, name_end: indent.size + name.size, grams, width }
}

fn parse_measures(text: Str) -> (TrinketGrams, Width?) {
  (weight, some(width)) = text.cut(',') else return (parse_grams(text), none)

  // `1,250 mm` mustn't be read as 1 g and 250 mm.
  if weight.bytes.last() is some('0'..='9') and width.bytes.first() is some('0'..='9') {
    fail Problem.not_whole_grams
  }

  (parse_grams(weight), parse_width(width))
}

fn parse_grams(text: Str) -> TrinketGrams {
  digits = unicode.trim(unicode.trim(text).trim_suffix("g"))
  if not is_whole_number(digits) { fail Problem.not_whole_grams }

  number = digits.parse_digits(10) else fail Problem.too_heavy
  if number == 0 { fail Problem.weightless }
  TrinketGrams.of(number) else fail Problem.too_heavy
}

fn parse_width(text: Str) -> Width {
  before_unit = unicode.trim(text).strip_suffix("mm") else fail Problem.not_whole_mm
  digits = unicode.trim(before_unit)
  if not is_whole_number(digits) { fail Problem.not_whole_mm }

  number = digits.parse_digits(10) else fail Problem.width_range
  Width.of(number) else fail Problem.width_range
}

fn is_whole_number(text: Str) -> Bool {
  not text.is_empty() and text.bytes.all(byte => byte.is_digit())
}
