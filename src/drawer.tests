import sim
import ./plain_reader { Reading, is_refused_in_name, looks_empty, marks }
import ./samples { drawer_text }

const key: (Text, Int) = ("brass key", 30)

type AllowedWeight = Int where 1 <= it <= 100_000
type ExcessWeight = Int where it > 100_000

// Returns the name and weight of each trinket.
fn listed(contents: [u8]) -> List<(Text, Int)> {
  drawer = parse(contents)
  drawer.trinkets.map(trinket => (Text(drawer.names.of(trinket).text()), Int(trinket.grams)))
}

fn listed_widths(contents: [u8], fallback: Width? = none) -> List<Int> {
  drawer = parse(contents, :needed(fallback))
  drawer.trinkets.map(trinket => Int(drawer.widths.get(trinket.name_at) else panic("no width")))
}

fn reading(contents: [u8]) -> Reading {
  Reading.accepted(listed(contents)) catch mistake { Reading.refused(mistake) }
}

// Tries a drawer that ends in a newline both as it is, and padded so that even its last lines may
// be read the quick way.
fn each_way(contents: Str) -> Text { contents + each("", quick_line.padding) }

// The lines after it make the drawer long enough for this one to be read the quick way.
fn before_beads(line: [u8]) -> List<u8> { concat([line, "\n", "bead: 12\n".repeat(8)]) }

fn expect_plain_reading(line: [u8]) {
  contents = before_beads(line)
  expect reading(contents) == plain_reader.reading(contents)
}

// Tries each way to write a line with this weight.
fn each_spelling(digits: Str) -> Text {
  start = each("anvil: ", "anvil:", " enclume dorée :\u{a0}")
  zeros = "0".repeat(each(0, 2, 3, 100))
  each_way("{start}{zeros}{digits}{each("", "g", " g\r")}\n")
}

test "a weight may have a unit, and spaces around it" {
  expect listed(each("brass key: 30", "brass key:30g", " brass key :\t030 g \n")) == [key]
}

test "blank lines, CR LF and a byte-order mark are ignored, and a repeated line isn't" {
  expect listed("\u{feff}brass key: 30\r\n\r\n  \nbrass key: 30\r\n") == [key, key]
}

test "spaces of any kind leave a line blank, and are no name" {
  blank = each("\u{a0}", "\u{200b}", "\u{b}", "\u{3000} \r", "\u{feff}\r", "\u{2060} \u{200b}")
  expect listed("brass key: 30\n{blank}\nbrass key: 30\n") == [key, key]
  expect parse("{blank}: 30".bytes) fails :in_line(1, :no_name)
}

test "a name can have any printable text but a plain colon" {
  name = each("#2 pencil", "clock, stuck at 10：15", "10∶15", "grelot doré", "鈴", "7")
  expect listed("{name}: 5") == [("{name}", 5)]
}

test "a second colon is the mistake whatever else is wrong, unless the line isn't UTF-8" {
  line = each("clock, stuck at 10:15: 40", "::", ":a: 4", "a::4", "a: 4:", "a:b: 0", "a: 1\rb: 2\r")
  expect listed(each_way("{line}\n")) fails :in_line(1, :many_colons)
  expect parse([0xff, ':', ':', '4']) fails :in_line(1, :not_utf8)
}

test "a weight that isn't whole grams is refused, and not guessed at" {
  weight = each("", "g", "2.5", "2 kg", "5 mg", "1,250", "1 250", "-3", "+3", "1e3", "3gg", "ten")
  expect listed("anvil: {weight}") fails :in_line(1, :not_whole_grams)
}

test "a mistake is reported with its line, counting blank ones" {
  expect parse("a: 1\n\nbead 4") fails :in_line(3, :no_colon)
  expect parse("a: 1\n : 4") fails :in_line(2, :no_name)
  expect parse("feather: 0") fails :in_line(1, :weightless)
  expect parse("\u{1b}[2Jbead: 4") fails :in_line(1, :unprintable('\u{1b}'))
  expect parse("a\rb: 2\r") fails :in_line(1, :unprintable('\r'))
  expect parse([0xff, ':', '4']) fails :in_line(1, :not_utf8)
}

test "a trinket may weigh from 1 to 100000 g, however that's written" {
  grams = each(1, 99_999, 100_000)
  expect listed(each_spelling("{grams}")).map(trinket => trinket.1) == [grams]
}

test "a trinket of 0 g is refused, however that's written" {
  expect listed(each_spelling("0")) fails :in_line(1, :weightless)
}

// The last would be 30 if it wrapped around in 64 bits.
test "a trinket over 100000 g is refused, however many digits its weight has" {
  digits =
    each("100001", "99999999", "9223372036854775807", "9223372036854775808", "18446744073709551646")
  expect listed(each_spelling(digits)) fails :in_line(1, :too_heavy)
}

test "any weight over 100000 g is refused" (grams: ExcessWeight) {
  expect listed(each_way("anvil: {grams}\n")) fails :in_line(1, :too_heavy)
}

test "a line may end with a width" {
  end = each(" g, 40 mm", "g,40mm", ", 40mm", " ,40 mm", " g ,\t0040\u{a0}mm \r")
  contents = each_way("brass key: 30{end}\n")
  expect listed(contents) == [key]
  expect listed_widths(contents) == [40]
}

test "each trinket keeps its own width, and the fallback is for those with none" {
  contents = each_way("bead: 3, 1 mm\nbead: 3\n\n  bead: 3, 10000 mm\n bead: 3\n")
  expect listed_widths(contents, 50) == [1, 50, 10_000, 50]
}

test "with no fallback, a missing width is reported in its turn" {
  padding = each("", quick_line.padding)
  expect listed_widths("a: 9, 4 mm\n\nb: 22\nc: 0, 9 mm\n{padding}") fails :in_line(3, :no_width)
  expect listed_widths("a: 9, 4 mm\n\nc: 0, 9 mm\nb: 22\n{padding}") fails :in_line(3, :weightless)
  expect listed_widths("c: 0\n{padding}") fails :in_line(1, :weightless)
}

test "a width that isn't whole millimetres is refused" {
  width = each(
    "",
    "mm",
    "40",
    "4 cm",
    "4 m",
    "4 mmm",
    "4 MM",
    "4 m m",
    "4.5 mm",
    "+4 mm",
    "-4 mm",
    "4 0 mm",
    "1,250 mm",
    "4 mm,",
    "4 mm, 5 mm",
    "250 g",
  )
  expect listed("cork: 9 g, {width}") fails :in_line(1, :not_whole_mm)
}

// The last would be 30 if it wrapped around in 64 bits.
test "a width that isn't from 1 to 10000 mm is refused" {
  digits = each("0", "000", "10001", "65566", "18446744073709551646")
  expect listed("cork: 9 g, {digits} mm") fails :in_line(1, :width_range)
}

test "a comma between digits, or none before a width, is a mistake in the weight" {
  measures = each("1,250 mm", "1,250 g, 40 mm", "0,5 mm", "9 g 40 mm", "40 mm", ", 40 mm")
  expect listed("anvil: {measures}") fails :in_line(1, :not_whole_grams)
}

test "a weight keeps its limits when a width follows, and is checked first" {
  width = each("40 mm", "0 mm", "wide")
  expect listed("feather: 0, {width}") fails :in_line(1, :weightless)
  expect listed("anvil: 100001 g, {width}") fails :in_line(1, :too_heavy)
}

test "an empty drawer is refused" { expect parse(each("", "\n \n")) fails :no_trinkets }

test "the names and weights that are written in a drawer are read back" (
  weights: List<AllowedWeight>,
) {
  trinkets = [key] + weights.map(n => ("bead {n}", Int(n)))
  expect listed(drawer_text(trinkets)) == trinkets
}

test "a damaged drawer is refused, or has a trinket for each line" (position: u8, byte: u8) {
  var contents = copy "clé: 30 g\r\n\nshell: 24\n".bytes
  contents[Int(position) % contents.size] = byte
  trinkets = listed(contents) catch _ { return }
  expect trinkets.size == contents.split('\n').filter(line => not looks_empty(line)).size
}

// The lines are of both the kinds that are read quickly and those that aren't. Any of them may be
// run into the next, and the padding lets even the last be read the quick way.
test "a drawer is read in full, or refused at the first line that has two trinkets" (_seed: u16) {
  var contents = "", trinkets = List<(Text, Int)>(), first_joined: Int? = none
  for line_number in 0..1 + Sim.below(6) {
    if line_number > 0 {
      is_joined = Sim.below(4) == 0
      if is_joined and first_joined is none { first_joined = line_number }
      contents.add(if is_joined { sim.one_of(["", " ", ", ", "; ", "\t", "\r"]) } else { "\n" })
    }

    name = sim.one_of(["key", "brass key", "7", "clé", "鈴：大"])
    grams = 1 + Sim.below(1000)
    contents.add("{name}{sim.one_of([":", ": ", " : "])}{grams}{sim.one_of(["", "g", " g"])}")
    trinkets.push((name, grams))
  }

  contents.add(sim.one_of(["", "\n", "\n{quick_line.padding}"]))
  trace(contents)
  if first_joined is some(number) {
    expect reading(contents) == :refused(:in_line(number, :many_colons))
  } else {
    expect listed(contents) == trinkets
  }
}

// These ranges take in every character that's blank or refused.
test "a character in a name is kept, or else is refused by its code" {
  (first, last) = each((0, 0x33ff), (0xfe00, 0xffff), (0xe0000, 0xe01ff), (0x10fe00, 0x10ffff))
  for code in first..=last {
    c = Char.of(u32(code)) else panic("not a character")
    if c is ':' | '\n' { continue }
    expect_plain_reading("{c}")
    expect_plain_reading("{c}: 5")
    match reading("a{c}b: 5") {
      :accepted(trinkets) => expect trinkets == [("a{c}b", 5)] and not is_refused_in_name(code)
      :refused(mistake) => {
        expect is_refused_in_name(code)
        expect mistake.message().ends_with("control character (U+{code.hex(4).upper_ascii()})")
      }
    }
  }
}

test "a direction mark is read as a zero-width space is, anywhere in a line" {
  line = each("", " \t", " a b : 30 g ", "a:3, 4 mm\r", " : 3", "\ta\t: 3", "a\u{202c}b: 3")
  mark = "{each(marks)}"
  for at in 0..=line.size {
    if not line.is_boundary(at) { continue }
    contents = before_beads("{line[..at]}\u{200b}{line[at..]}")
    expect reading(contents.replace("\u{200b}", mark)) == match reading(contents) {
      :accepted(trinkets) =>
        :accepted(trinkets.map(((name, grams)) => (name.replace("\u{200b}", mark), grams)))
      :refused(mistake) => :refused(mistake)
    }
  }
}

test "a line with any one byte changed is read as the plain version reads it" {
  var line = copy each("a b: 30 g\r", "a:b:7", "a:3g,40mm", "a:3, 4 mm").bytes
  position = each(0..10)
  for byte in 0..256 {
    line[position % line.size] = u8(byte)
    expect_plain_reading(line)
  }
}

test "any line with a width is read as the plain version reads it" (_seed: u16) {
  weight = sim.one_of(["", "0", "7", "0030", "7g", "7 g", "100001", "1,250"])
  comma = sim.one_of([",", ", ", ", ", " ,", " , ", ",\u{a0}", ",,", " "])
  width = sim.one_of(["", "0", "040", "10000", "10001", "4 0", "{Sim.below(2000)}"])
  end = sim.one_of(["mm", " mm", " mm\r", "  mm ", "", "m", " g", "mm g"])
  line = "key: {weight}{comma}{width}{end}"
  trace(line)
  expect_plain_reading(line)
  if reading(line) is :accepted(_) and line.cut(',').1 is some(written) {
    expect listed_widths(line) == [plain_reader.width_in(written)]
  }
}

test "lines and numbers of every length are read as the plain version reads them" {
  digits = "90817263549081726354"[..each(0, 1, 2, 3, 4, 5, 6, 7, 8, 9, 19, 20)]
  for size in 0..70 {
    expect_plain_reading("{"x".repeat(size)}: {digits}{if size % 3 == 0 { "" } else { " g\r" }}")
  }
}

test "any line without a width is read as the plain version reads it" (_seed: u16) {
  name = sim.one_of(["", " ", "key", " key", "key ", "a:b", ":", "g", "clé", "\u{a0}key", "k\t"])
  colon = sim.one_of([":", ": ", ": ", ":  ", ":\t", "::", ""])
  weight =
    sim.one_of(["", "0", "00", "7", "0030", "99999999", "3 0", "/", ":", "{Sim.below(2000)}"])
  end = sim.one_of(["", "", "g", " g", "  g", " ", "gg", "g ", "\r", " g\r", "\r\r", "\rx"])
  line = "{name}{colon}{weight}{end}"
  trace(line)
  expect_plain_reading(line)
}
