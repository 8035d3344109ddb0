// A slow and obvious reader of drawers, for the tests to compare with. It shares the program's
// kinds of mistake, but calls none of its code.
import unicode
import ./mistake { Mistake, Problem }

// What a drawer is read as.
pub type Reading = accepted(List<(Text, Int)>) | refused(Mistake)

pub const marks = ['\u{200e}', '\u{200f}', '\u{61c}']

// It treats every line alike, and copies each name.
pub fn reading(contents: [u8]) -> Reading {
  var trinkets = List<(Text, Int)>()
  for index, line in (contents.strip_prefix("\u{feff}") else contents).split('\n').list() {
    if looks_empty(line) { continue }
    trinket = trinket_in(line) catch problem { return :refused(:in_line(index + 1, problem)) }
    trinkets.push(trinket)
  }

  if trinkets.is_empty() { :refused(:no_trinkets) } else { :accepted(trinkets) }
}

fn trinket_in(line: [u8]) -> (Text, Int) {
  text = line.utf8() else fail Problem.not_utf8
  if line.count(byte => byte == ':') > 1 { fail Problem.many_colons }
  (before, some(after)) = text.cut_last(':') else fail Problem.no_colon
  name = unicode.trim(before)
  if looks_empty(name) { fail Problem.no_name }
  if name.char_list().first_where(c => is_refused_in_name(Int(c))) is some(c) {
    fail Problem.unprintable(c)
  }

  comma = after.find(',') else return (name, grams_in(after))
  if 0 < comma < after.size - 1 and after[comma - 1].is_digit() and after[comma + 1].is_digit() {
    fail Problem.not_whole_grams
  }

  grams = grams_in(after[..comma])
  _ = width_in(after[comma + 1..])
  (name, grams)
}

fn grams_in(text: Str) -> Int {
  var chars = unicode.trim(text).char_list()
  if chars.last() == 'g' { _ = chars.pop() }
  while chars.last() is some(c) and c.is_space() { _ = chars.pop() }
  if chars.is_empty() or chars.any(c => c is not '0'..='9') { fail Problem.not_whole_grams }

  var grams = 0
  for c in chars {
    grams = grams * 10 + (Int(c) - 0x30)
    if grams > 100_000 { fail Problem.too_heavy }
  }

  if grams == 0 { fail Problem.weightless }
  grams
}

pub fn width_in(text: Str) -> Int {
  var chars = unicode.trim(text).char_list()
  if chars.pop() != 'm' or chars.pop() != 'm' { fail Problem.not_whole_mm }
  while chars.last() is some(c) and c.is_space() { _ = chars.pop() }
  if chars.is_empty() or chars.any(c => c is not '0'..='9') { fail Problem.not_whole_mm }

  var width = 0
  for c in chars {
    width = width * 10 + (Int(c) - 0x30)
    if width > 10_000 { fail Problem.width_range }
  }

  if width == 0 { fail Problem.width_range }
  width
}

// True if there's nothing but direction marks and spaces, which may have no width.
pub fn looks_empty(bytes: [u8]) -> Bool {
  bytes.utf8_lossy()
    .char_list()
    .all(
      c => c.is_space() or c is '\u{200b}'..='\u{200d}' | '\u{2060}' | '\u{feff}' or marks.has(c)
    )
}

// These are the control characters, the line and paragraph separators, the characters that set the
// direction of a stretch of text, and the private ones that stand for a file name's invalid bytes.
pub table is_refused_in_name(code: Int) -> Bool {
  0..=0x1f or 0x7f..=0x9f            => true
  0x2028 or 0x2029                   => true
  0x202a..=0x202e or 0x2066..=0x2069 => true
  0x10fe80..=0x10feff                => true
  else                               => false
}
