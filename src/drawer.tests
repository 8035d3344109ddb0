const key: (Text, Int) = ("brass key", 30)

// Returns the name and weight of each trinket.
fn listed(contents: [u8]) -> List<(Text, Int)> {
  drawer = parse(contents)
  drawer.trinkets.map(
    trinket => (drawer.names[trinket.name_at..].cut('\n').0.utf8_lossy(), Int(trinket.grams))
  )
}

test "a weight may have a unit, and spaces around it" {
  expect listed(each("brass key: 30", "brass key:30g", " brass key :\t030 g \n")) == [key]
}

test "blank lines, CR LF and a byte-order mark are ignored, and a repeated line isn't" {
  expect listed("\u{feff}brass key: 30\r\n\r\n  \nbrass key: 30\r\n") == [key, key]
}

test "a name can have any printable text" {
  name = each("#2 pencil", "clock, stuck at 10:15", "grelot doré", "鈴", "7")
  expect listed("{name}: 5") == [("{name}", 5)]
}

test "a weight that isn't whole grams is refused, and not guessed at" {
  weight = each("", "g", "2.5", "2 kg", "5 mg", "1,250", "1 250", "-3", "+3", "1e3", "3gg", "ten")
  expect parse("anvil: {weight}") fails :in_line(1, :not_whole_grams)
}

test "a mistake is reported with its line, counting blank ones" {
  expect parse("a: 1\n\nbead 4") fails :in_line(3, :no_colon)
  expect parse("a: 1\n : 4") fails :in_line(2, :no_name)
  expect parse("feather: 0") fails :in_line(1, :weightless)
  expect parse("\u{1b}[2Jbead: 4") fails :in_line(1, :unprintable)
  expect parse("a: 1\rb: 2\r") fails :in_line(1, :unprintable)
  expect parse([0xff, ':', '4']) fails :in_line(1, :not_utf8)
}

test "the total has to fit in an Int" {
  expect listed("a: 9223372036854775806\nb: 1").size == 2
  expect parse("a: 9223372036854775807\nb: 1") fails :in_line(2, :too_heavy)
  expect parse("a: 9223372036854775808") fails :in_line(1, :too_heavy)
}

test "an empty drawer is refused" { expect parse(each("", "\n \n")) fails :no_trinkets }

test "what's written is read back" (weights: List<u32>) {
  trinkets = [key] + weights.map(n => ("bead {n}", Int(n) + 1))
  expect listed(trinkets.map(((name, grams)) => "{name}: {grams}\n").join("")) == trinkets
}

test "a damaged drawer is refused, or has a trinket for each line" (position: u8, byte: u8) {
  var contents = copy "clé: 30 g\r\n\nshell: 24\n".bytes
  contents[Int(position) % contents.size] = byte
  trinkets = listed(contents) catch _ { return }
  expect trinkets.size == contents.split('\n').filter(line => not line.trim().is_empty()).size
}
