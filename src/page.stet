// Writes the lines of a plan.
//
// Most parts of a line are short, and their lengths can't be predicted. So each is written as a
// block of a fixed size, and the next part overwrites whatever wasn't needed.
//
// For the proofs, a page also knows which trinkets it still has to draw. It only takes the line
// that's due, and can't be finished until nothing is.
import ./mobile { Arm }
import ./names { Names }
import ./trinket { Trinket }

const margin_block = 64

// This is enough for the words and numbers of any line, and for a block that's partly overwritten.
const line_room = 256

// Only `text[..size]` and `margin[..margin_size]` are in use. The margin has a column for each arm
// that the current line hangs from. `due` has the trinkets of each branch that's still to be drawn,
// with the next one first.
pub type Page {
  text: List<u8>,
  size: Size,
  margin: List<u8>,
  margin_size: Size,
  pub readonly due: ProofOnly<List<List<Trinket>>>,
}

pub fn Page.new(trinkets: ProofOnly<[Trinket]>) -> Page {
  Page {
    text: [],
    size: 0,
    margin: List.filled(margin_block, u8(0)),
    margin_size: 0,
    due: proof_only([trinkets]),
  }
}

// Leaves the right end of the latest arm to an empty page that's at the same place in the tree.
pub fn Page.split_off_right(edit self) -> Page {
  proved require @due.size == 2
  claim @due == [(old @due)[0]] and result.due == [(old @due)[1]]

  right = Page { ..self, text: [], size: 0, due: proof_only(@due[1..]) }
  @due = proof_only(@due[..1])
  right
}

pub fn Page.into_bytes(take self) -> List<u8> {
  proved require @due.size == 0

  var text = take @text
  text.truncate(@size)
  text
}

// Sets memory aside for the page to grow to this size without being moved.
pub fn Page.reserve(edit self, bytes: Size) { @text.reserve_exact(max(bytes - @text.size, 0)) }

pub fn Page.add_text(edit self, text: Str) {
  @make_room(text.size)
  @size = put(edit @text, @size, text)
}

pub fn Page.add_trinket(edit self, names: Names, trinket: Trinket) {
  proved require @due.size > 0 and @due[0] == [trinket]
  claim @due == (old @due)[1..]

  @due = proof_only(@due[1..])
  name = names.of(trinket)
  @make_room(name.size + line_room)
  var at = put(edit @text, @size, "─ ")
  at = name.put(edit @text, at)
  at = put(edit @text, at, ": ")
  at = put_number(edit @text, at, trinket.grams)
  @size = put(edit @text, at, " g\n")
}

// The fraction is exact. The percentage is rounded, and is there for someone with a ruler, so
// it's never rounded to the right end. It can't be near the left, where the lighter load hangs.
pub fn Page.add_arm(edit self, arm: Arm, group: ProofOnly<[Trinket]>) {
  proved require @due.size > 0 and is_permutation(group, @due[0])
  proved require mobile.is_right_for(arm, group)
  claim @due == [group[..arm.cut], group[arm.cut..]] + (old @due)[1..]

  @due = proof_only([group[..arm.cut], group[arm.cut..]] + @due[1..])
  Arm { left, right, .. } = arm
  length = left.distance + right.distance
  per_mille = thousandths(left.distance, length)

  @make_room(line_room)
  edit line = @text[@size..@size + line_room]
  var at = put(edit line, 0, "┬ pivot at ")
  at = put_number(edit line, at, left.distance)
  at = put(edit line, at, "/")
  at = put_number(edit line, at, length)
  at = put(edit line, at, " (")
  at = if per_mille == 1000 {
    put(edit line, at, "over 99.9")
  } else {
    put_percentage(edit line, at, per_mille)
  }

  at = put(edit line, at, "%): ")
  at = put_number(edit line, at, left.grams)
  at = put(edit line, at, " g × ")
  at = put_number(edit line, at, left.distance)
  at = put(edit line, at, " = ")
  at = put_number(edit line, at, right.grams)
  at = put(edit line, at, " g × ")
  at = put_number(edit line, at, right.distance)
  @size += put(edit line, at, "\n")
}

// Rounds to the nearest, and a tie to the even one.
inline fn thousandths(part: Int, whole: Int) -> Int {
  require 0 <= part <= whole, whole > 0

  // It's off by half a thousandth at most.
  claim -whole <= 2 * (result * whole - 1000 * part) <= whole

  // It comes to the whole just from 99.95% on.
  claim (result == 1000) == (10_000 * part >= 9995 * whole)

  if whole > 1 << 40 { return Int(1000).mul_div(part, whole, :half_even) else never }
  (below, over) = (1000 * part / whole, 1000 * part % whole)
  below + Int(2 * over + below % 2 > whole)
}

pub fn Page.begin_left(edit self) {
  @begin_line("├─")
  if @margin_size + "│ ".size > @margin.size { @margin.grow_by(margin_block, 0) }
  @margin_size = put(edit @margin, @margin_size, "│ ")
}

pub fn Page.begin_right(edit self) {
  @margin_size -= "│ ".size
  @begin_line("└─")
  @margin_size = put(edit @margin, @margin_size, "  ")
}

pub fn Page.end_arm(edit self) { @margin_size -= "  ".size }

inline fn Page.begin_line(edit self, branch: Str) {
  @make_room(@margin_size + line_room)
  for from in 0..@margin_size by margin_block {
    _ = put(edit @text, @size + from, @margin[from..from + margin_block])
  }

  @size = put(edit @text, @size + @margin_size, branch)
}

inline fn Page.make_room(edit self, bytes: Int) {
  if @size + bytes > @text.size { @text.grow_by(bytes + 4096, 0) }
}

// These write at `at`, and return where the next part goes.
inline fn put(edit text: [u8], at: Size, part: [u8]) -> Size {
  text[at..at + part.size].copy_from(part)
  at + part.size
}

inline fn put_percentage(edit text: [u8], at: Size, per_mille: Int) -> Size {
  // An arm that's tied at either end can't balance.
  proved require 0 < per_mille < 1000

  point = put_number(edit text, at, per_mille / 10)
  put(edit text, point, ['.', '0' + u8(per_mille % 10)])
}

inline fn put_number(edit text: [u8], at: Size, number: Int) -> Size {
  require number >= 0

  if number >= numerals.size { return put_long_number(edit text, at, number) }

  numeral = numerals[number]
  text.store_le32(at, numeral)
  at + (numeral.bit_width() + 7) / 8
}

fn put_long_number(edit text: [u8], at: Size, number: Int) -> Size {
  last_four = put_number(edit text, at, number / numerals.size)
  numeral = numerals[number % numerals.size]
  text.store_le32(last_four, (numeral <<% (numeral.leading_zeros() / 8 * 8)) | 0x3030_3030)
  last_four + 4
}

// The digits of each number, with the first in the lowest byte.
const numerals: [u32; 10_000] = numerals_table()

fn numerals_table() -> [u32; 10_000] {
  var table = [u32(0); 10_000]
  for number, edit numeral in table { numeral = u32("{number}".bytes.load_le64_padded()) }
  table
}
