// Writes the lines of a plan.
import ./mobile { Arm }
import ./trinket { Trinket }

// `margin` has a column for each arm that the current line hangs from.
pub type Page { text: List<u8> = [], margin: List<u8> = [] }

pub fn Page.new() -> Page { Page {} }

pub fn Page.bytes(self) -> [u8] { @text }

// Forgets what has been written, but keeps its place in the tree.
pub fn Page.clear(edit self) { @text.clear() }

pub fn Page.add_trinket(edit self, names: [u8], trinket: Trinket) {
  @text.extend("─ ")
  @text.extend(names[trinket.name_at..].cut('\n').0)
  @text.extend(": {trinket.grams} g\n")
}

// The fraction is exact. The percentage is rounded, and is there for someone with a ruler.
pub fn Page.add_arm(edit self, arm: Arm) {
  Arm { left, right, .. } = arm
  length = left.distance + right.distance
  per_mille = Int(1000).mul_div(left.distance, length, :half_even) else never
  @text.extend("┬ pivot at {left.distance}/{length} ({per_mille / 10}.{per_mille % 10}%): ")
  @text.extend("{left.grams} g × {left.distance} = {right.grams} g × {right.distance}\n")
}

pub fn Page.begin_left(edit self) {
  @text.extend(@margin)
  @text.extend("├─")
  @margin.extend("│ ")
}

pub fn Page.begin_right(edit self) {
  @margin.truncate(@margin.size - "│ ".size)
  @text.extend(@margin)
  @text.extend("└─")
  @margin.extend("  ")
}

pub fn Page.end_arm(edit self) { @margin.truncate(@margin.size - "  ".size) }
