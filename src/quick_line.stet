// Reads the commonest kind of line in a drawer, with a few vector instructions.
//
// That's a short line of printable ASCII, such as `brass key: 30` or `brass key:30 g`, with no
// other spaces around its parts. Any other line, and so any mistake, is left to drawer.stet.
import masks
import ./trinket { Grams }

// A line and its newline have to fit in this many bytes.
const longest = 64

const most_digits = 8

// This many bytes are read, however short the line is.
const window_size = longest + most_digits

// The name starts the line. `size` doesn't count the newline.
pub data QuickLine { size: Size, name_size: Size, grams: Grams }

// Reads the line that `text` starts with.
pub inline fn parse(text: [u8]) -> QuickLine? {
  window = try text.slice(0, window_size)
  unprintable = masks.bitmask_x64(k => window[k] < ' ' or window[k] > '~')
  if unprintable == 0 { return none }
  text_end = unprintable.trailing_zeros()
  var size = text_end
  if window[size] == '\r' { size += 1 }
  if window[size] != '\n' { return none }

  colons = masks.bitmask_x64(k => window[k] == ':') & ((u64(1) << text_end) - 1)
  if colons <= 1 { return none }
  colon = colons.bit_width() - 1
  if window[0] == ' ' or window[colon - 1] == ' ' { return none }

  var start = colon + 1, end = text_end
  if window[start] == ' ' { start += 1 }
  if window[end - 1] == 'g' {
    end -= 1
    if window[end - 1] == ' ' { end -= 1 }
  }

  if not (1 <= end - start <= most_digits) { return none }
  number = try parse_digits(window.load_le64(start), end - start)
  QuickLine { size, name_size: colon, grams: try Grams.of(number) }
}

// Reads a number from the lowest `count` bytes of a word, if they're all digits.
inline fn parse_digits(word: u64, count: Int) -> Int? {
  require 1 <= count <= most_digits

  digits = (word ^ 0x3030_3030_3030_3030) <<% (8 * (most_digits - count))
  over_nine = ((digits & 0x7f7f_7f7f_7f7f_7f7f) + 0x7676_7676_7676_7676) | digits
  if over_nine & 0x8080_8080_8080_8080 != 0 { return none }

  pairs = (digits & 0x000f_000f_000f_000f) * 10 + ((digits >> 8) & 0x000f_000f_000f_000f)
  fours = (pairs & 0x0000_00ff_0000_00ff) * 100 + ((pairs >> 16) & 0x0000_00ff_0000_00ff)
  Int((fours & 0xffff) * 10_000 + (fours >> 32))
}
