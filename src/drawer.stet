// Reads a drawer, which has a line for each trinket.
part proofs/drawer

import ./drawer_line { Entry, colon_count, is_blank_line, parse_line }
import ./mistake { Mistake }
import ./names { Names }
import ./quick_line
import ./trinket { Trinket, Width }

// `grams` is the weight of it all.
pub data Drawer { names: Names, widths: Widths, trinkets: List<Trinket>, grams: Int }

// Each trinket's width, by its `name_at`.
pub type Widths = Map<Size, Width>

// Widths are always checked, but only kept if they're needed. Then a line that gives none gets the
// fallback, and without one it's a mistake.
pub type WidthUse = unused | needed(fallback: Width?)

pub spec fn all_have_widths(group: [Trinket], widths: Widths) -> Bool {
  every trinket in group { widths.has(trinket.name_at) }
}

const byte_order_mark = "\u{feff}"

pub simd fn parse(take contents: List<u8>, width_use: WidthUse = :unused) -> Drawer {
  // There's something to hang, and its weight can be added up.
  claim if succeeds {
    result.trinkets.size > 0 and result.trinkets.sum(trinket => trinket.grams) == result.grams
  }

  // No trinket goes missing: there's one for each colon that was written.
  claim if succeeds { result.trinkets.size == colon_count(old contents) }

  claim if succeeds and width_use is :needed(_) { all_have_widths(result.trinkets, result.widths) }

  var text = contents, trinkets = List<Trinket>(), widths = Widths(), total = 0, line_number = 0
  trinkets.reserve_exact(text.count(byte => byte == '\n') + 1)
  var next = if text.starts_with(byte_order_mark) { byte_order_mark.size } else { 0 }
  while next < text.size {
    // What's still to be read is as it was written, and each colon before it has its trinket.
    invariant every i in next..text.size { text[i] == (old contents)[i] }
    invariant trinkets.size == colon_count((old contents)[..min(next, text.size)])

    at = next
    line_number += 1
    entry = if quick_line.parse(text[at..]) is some(line) {
      next += line.size + 1
      proof one_colon(text[at..at + line.size], line.name_size)
      proof colons_through_line(old contents, at, text[at..at + line.size])
      Entry { name_start: 0, name_end: line.name_size, grams: line.grams, width: none }
    } else {
      line = text[at..].cut('\n').0
      next += line.size + 1
      proof colons_through_line(old contents, at, line)
      if is_blank_line(line) { continue }
      parse_line(line) catch problem { fail Mistake.in_line(line_number, problem) }
    }

    name_at = at + entry.name_start
    if width_use is :needed(fallback) {
      widths[name_at] = entry.width else fallback else fail Mistake.in_line(line_number, :no_width)
    }

    total += entry.grams
    trinkets.push(Trinket { name_at, grams: entry.grams })
    names.mark_end(edit text, at + entry.name_end)
  }

  if trinkets.is_empty() { fail Mistake.no_trinkets }
  Drawer { names: Names(text), widths, trinkets, grams: total }
}
