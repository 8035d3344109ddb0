// Reads the commonest kind of line in a drawer, with a few vector instructions.
//
// That's a short line of printable ASCII, such as `brass key: 30` or `brass key:30 g`, with no
// other spaces around its parts. Any other line, and so any mistake, is left to drawer_line.stet.
import masks
import ./bits
import ./trinket { TrinketGrams }

// A line and its newline have to fit in this many bytes.
const longest = 64

const most_digits = 8

// This many bytes are read, however short the line is.
const window_size = longest + most_digits

// The name starts the line. `size` doesn't count the newline.
pub data QuickLine { size: Size, name_size: Size, grams: TrinketGrams }

// Reads the line that `text` starts with.
pub inline fn parse(text: [u8]) -> QuickLine? {
  // It reads one whole line, and the weight is the number that's written after its only colon.
  claim if result is some(line) {
    line.name_size < line.size < text.size
      and text[line.size] == '\n'
      and (every i in 0..line.size { text[i] != '\n' })
      and (every i in 0..line.size { (text[i] == ':') == (i == line.name_size) })
      and any start in line.name_size + 1..line.size {
        any end in start + 1..=line.size { has_weight_at(text, line, start, end) }
      }
  }

  window = try text.slice(0, window_size)
  unprintable = masks.bitmask_x64(k => window[k] < ' ' or window[k] > '~')
  if unprintable == 0 { return none }
  text_end = unprintable.trailing_zeros()
  var size = text_end
  if window[size] == '\r' { size += 1 }
  if window[size] != '\n' { return none }
  prove every i in 0..size { text[i] != '\n' }

  // This takes the first colon, so a second would be in the weight, which then isn't a number.
  colons = masks.bitmask_x64(k => window[k] == ':') & ((u64(1) << text_end) - 1)
  if colons == 0 { return none }
  colon = colons.trailing_zeros()
  proof bits.lowest_bit(colons)
  if colon == 0 or window[0] == ' ' or window[colon - 1] == ' ' { return none }

  var start = colon + 1, end = text_end
  if window[start] == ' ' { start += 1 }
  if window[end - 1] == 'g' {
    end -= 1
    if window[end - 1] == ' ' { end -= 1 }
  }

  if not (1 <= end - start <= most_digits) { return none }
  number = try parse_digits(window.load_le64(start), end - start)
  proof loaded_word_has_bytes(window, start)
  proof same_number(window.load_le64(start), text[start..end])
  line = QuickLine { size, name_size: colon, grams: try TrinketGrams.of(number) }
  prove has_weight_at(text, line, start, end)
  line
}

// True if the digits from `start` to `end` give the line's weight, with only spaces between them
// and the colon, and only spaces, the unit and a CR after them.
spec fn has_weight_at(text: [u8], line: QuickLine, start: Int, end: Int) -> Bool {
  line.name_size < start < end <= line.size <= text.size
    and (every i in line.name_size + 1..start { text[i] == ' ' })
    and (every i in start..end { '0' <= text[i] <= '9' })
    and (every i in end..line.size { text[i] is ' ' | 'g' | '\r' })
    and line.grams == value_of_digits(text[start..end], 10)
}

// Reads a number from the lowest `count` bytes of a word, if they're all digits.
inline fn parse_digits(word: u64, count: Int) -> Int? {
  require 1 <= count <= most_digits
  claim (result is not none) == every k in 0..8 { k >= count or '0' <= byte_of(word, k) <= '9' }
  claim if result is some(number) { number == number_in(word, count) }

  digits = (word ^ 0x3030_3030_3030_3030) <<% (8 * (most_digits - count))
  over_nine = ((digits & 0x7f7f_7f7f_7f7f_7f7f) + 0x7676_7676_7676_7676) | digits
  if over_nine & 0x8080_8080_8080_8080 != 0 { return none }

  pairs = (digits & 0x000f_000f_000f_000f) * 10 + ((digits >> 8) & 0x000f_000f_000f_000f)
  fours = (pairs & 0x0000_00ff_0000_00ff) * 100 + ((pairs >> 16) & 0x0000_00ff_0000_00ff)
  Int((fours & 0xffff) * 10_000 + (fours >> 32))
}

spec fn number_in(word: u64, count: Int) -> Int {
  if not (1 <= count <= most_digits) { return 0 }
  10 * number_in(word, count - 1) + Int(byte_of(word, count - 1)) - 0x30
}

proof fn same_number(word: u64, digits: [u8]) {
  require digits.size <= most_digits
  require every k, digit in digits { digit == byte_of(word, k) and '0' <= digit <= '9' }
  claim number_in(word, digits.size) == value_of_digits(digits, 10)

  if digits.size > 0 { same_number(word, digits[..digits.size - 1]) }
}
