// Why the drawer's loop makes a trinket for each colon.
part of drawer

proof fn one_colon(line: [u8], colon: Int) {
  require 0 <= colon < line.size, every i, byte in line { (byte == ':') == (i == colon) }
  claim colon_count(line) == 1
}

// Reading the line at `at`, and any newline after it, passes just that line's colons.
proof fn colons_through_line(text: [u8], at: Int, line: [u8]) {
  spec end = at + line.size

  require 0 <= at, end <= text.size, text[at..end] == line, end == text.size or text[end] == '\n'

  claim colon_count(text[..min(end + 1, text.size)]) == colon_count(text[..at]) + colon_count(line)
}
