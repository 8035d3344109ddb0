// The quick way reads a whole window however short the line is, so it can't take a line near the
// end of a drawer. A test that wants it to adds this as a last line, which is blank.
pub const padding: Text = " ".repeat(window_size)

test "ordinary lines are read the quick way" {
  line = each("key: 30", "key:30", "key: 30 g", "key: 030g\r", "key: 30 g\r")
  expect parse("{line}\n{padding}") == QuickLine { size: line.size, name_size: 3, grams: 30 }
}
