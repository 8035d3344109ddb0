// Keeps the trinkets' names where they were read, so that reading a drawer copies none of them.
//
// A name starts at its trinket's `name_at` in the drawer's text. The byte after it is overwritten
// with a newline, which no name can contain. Only this module knows that.
import masks
import ./trinket { Trinket }

const end_mark: u8 = '\n'

// A name that's shorter than this is found, and copied, with one vector.
const block_size = 32

pub type Names { text: List<u8> }

// `from_start` runs on past the name. If it `is_in_block`, that's for a whole block at least.
pub type Name { from_start: [u8], pub readonly size: Size, is_in_block: Bool }

// Ends a name just before `at`, in the text of a drawer that's being read.
pub inline fn mark_end(edit text: [u8], at: Int) { text[at] = end_mark }

// Takes a drawer's text, once each of its names has had its end marked.
pub fn Names.new(take text: List<u8>) -> Names { Names { text } }

pub inline fn Names.prefetch(self, trinket: Trinket) { @text.prefetch(trinket.name_at) }

pub inline fn Names.of(self, trinket: Trinket) -> Name {
  rest = @text[trinket.name_at..]
  ends = if rest.size >= block_size { masks.bitmask_x32(k => rest[k] == end_mark) } else { 0 }
  size = if ends != 0 { ends.trailing_zeros() } else { rest.find_or_end(end_mark) }
  Name { from_start: rest, size, is_in_block: ends != 0 }
}

pub fn Name.text(self) -> Str { @from_start[..@size].utf8() else panic("a name isn't UTF-8") }

// Writes the name at `at`, and returns where it ends. Copying a whole block is quicker than copying
// a length that can't be predicted, so up to 32 bytes after the name may be overwritten too.
pub inline fn Name.put(self, edit text: [u8], at: Size) -> Size {
  if @is_in_block {
    text[at..at + block_size].copy_from(@from_start[..block_size])
  } else {
    text[at..at + @size].copy_from(@from_start[..@size])
  }

  at + @size
}
