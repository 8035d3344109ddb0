// Draws a mobile as a tree, with a line for each arm and each trinket. Each arm is drawn as soon as
// it's designed, so neither the whole mobile nor the whole plan is ever in memory.
import ./drawer { Drawer }
import ./mobile
import ./page { Page }
import ./trinket { Trinket }

const legend = """
  Each ┬ is an arm, with its left end listed first. Its pivot is measured from the
  left end, and is followed by weight × distance for each side.
  """

// The plan is passed on in pieces of about this size.
const piece_bytes = 1 << 16

// Passes the plan to `write`, a piece at a time.
pub fn draw<E>(take drawer: Drawer, write: fn([u8]) fails E) {
  var whole = drawer, page = Page()
  write(heading(whole.trinkets.size, whole.grams))
  draw_branch(edit page, whole.names, edit whole.trinkets, whole.grams, write)
  write(page.bytes())
}

fn heading(count: Int, grams: Int) -> Text {
  if count == 1 { return "One trinket needs no arm.\n\n" }
  "{count} trinkets, {grams} g in all.\n{legend}\n\n"
}

fn draw_branch<E>(
  edit page: Page,
  names: [u8],
  edit group: [Trinket],
  grams: Int,
  write: fn([u8]) fails E,
) {
  if page.bytes().size >= piece_bytes {
    write(page.bytes())
    page.clear()
  }

  if group is [only] { return page.add_trinket(names, only) }

  arm = mobile.hang(edit group, grams)
  page.add_arm(arm)
  page.begin_left()
  draw_branch(edit page, names, edit group[..arm.cut], arm.left.grams, write)
  page.begin_right()
  draw_branch(edit page, names, edit group[arm.cut..], arm.right.grams, write)
  page.end_arm()
}
