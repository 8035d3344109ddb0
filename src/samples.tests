// Makes the tests' inputs: the text of a drawer, or a group of trinkets that was never in one.
import ./trinket { Trinket }

// Writes a drawer of trinkets that are given by name and weight.
pub fn drawer_text(trinkets: [(Text, Int)]) -> Text {
  trinkets.map(((name, grams)) => "{name}: {grams}\n").join("")
}

// Writes a drawer of trinkets that are given by name, weight and width.
pub fn drawer_text_with_widths(trinkets: [(Text, Int, Int)]) -> Text {
  trinkets.map(((name, grams, width)) => "{name}: {grams}, {width} mm\n").join("")
}

// Each trinket's `name_at` is its index, so that a test can tell equal weights apart.
pub fn numbered(weights: [Int]) -> List<Trinket> {
  List.filled_by(weights.size, i => Trinket { name_at: i, grams: weights[i] })
}
