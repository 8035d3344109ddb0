// Says which characters show nothing, and which a name can't have.

// The marks are direction marks, and the spaces may have no width.
pub fn is_only_spaces_and_marks(text: Str) -> Bool {
  claim result == every n in utf8_chars(text) { is_blank_char(n) or n is 0x200e | 0x200f | 0x61c }

  for c in text.chars {
    if not (c.is_space() or is_zero_width(c) or is_direction_mark(c)) { return false }
  }

  true
}

fn is_zero_width(c: Char) -> Bool { c is '\u{200b}'..='\u{200d}' | '\u{2060}' | '\u{feff}' }

// These come with pasted Hebrew and Arabic. Each acts as an invisible letter, so unlike an override
// such as U+202E, it can't spell the rest of a line backwards.
fn is_direction_mark(c: Char) -> Bool { c is '\u{200e}' | '\u{200f}' | '\u{61c}' }

pub fn is_refused_in_name(c: Char) -> Bool { c.is_unsafe_to_print() and not is_direction_mark(c) }
