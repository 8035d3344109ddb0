// Draws a mobile as a tree, with a line for each arm and each trinket. Each arm is drawn as soon as
// it's designed, so neither the whole mobile nor the whole plan is ever in memory.
import ./mobile
import ./names { Names }
import ./page { Page }
import ./trinket { Trinket, weight }

const legend = """
  Each ┬ is an arm, with its left end listed first. Its pivot is measured from the
  left end, and is followed by weight × distance for each side.
  """

// A section has at most this many trinkets, unless a test says otherwise.
const usual_section_size = 512

// This is about three times a section's text. Only what's written takes memory, and blocks this
// large are reused by every thread, so a closer fit was measured to take more.
const section_bytes = 260 * 1024

// A plan that's being made, from the top down. It's handed out in sections, which can then be drawn
// side by side. `waiting` has the branches that haven't been begun, with the next one last.
pub type Plan { trinkets: List<Trinket>, waiting: List<Branch>, section_size: Int }
  where section_size >= 1
  claim share_out(@waiting, @trinkets)

// True if the branches lie end to end from the last trinket back, and each has its true weight.
spec fn share_out(branches: [Branch], trinkets: [Trinket]) -> Bool {
  every i, branch in branches {
    branch.end == (if i == 0 { trinkets.size } else { branches[i - 1].start })
      and branch.start >= start_of(branches, trinkets)
      and is_loaded(branch, trinkets)
  }
}

// True if the branch's weight, and what's due on its page, are those of its own trinkets.
spec fn is_loaded(branch: Branch, trinkets: [Trinket]) -> Bool {
  branch.start < branch.end <= trinkets.size
    and branch.grams == weight(trinkets[branch.start..branch.end])
    and branch.page.due == [trinkets[branch.start..branch.end]]
}

spec fn start_of(branches: [Branch], trinkets: [Trinket]) -> Int {
  if branches.last() is some(branch) { branch.start } else { trinkets.size }
}

// The trinkets that aren't in a section yet.
spec fn Plan.remaining(self) -> [Trinket] { @trinkets[start_of(@waiting, @trinkets)..] }

// `page` has the lines before the branch's own, and has begun its first.
type Branch { page: Page, start: Size, end: Size, grams: Int }

// A branch of a few trinkets, and the arms that are listed just above it.
pub type Section { page: Page, group: List<Trinket>, grams: Int }
  claim @grams == weight(@group) and @page.due == [@group]

pub fn Plan.new(
  take trinkets: List<Trinket>,
  grams: Int,
  section_size: Int = usual_section_size,
) -> Plan {
  proved require trinkets.size > 0, grams == weight(trinkets)
  claim result.remaining() == trinkets

  var page = Page(proof_only(trinkets))
  page.add_text(heading(trinkets.size, grams))
  Plan { waiting: [Branch { page, start: 0, end: trinkets.size, grams }], trinkets, section_size }
}

pub fn Plan.next(edit self) -> Section? {
  claim terminates

  // The sections cover the drawer once: each takes some of what remains, until nothing does.
  claim if result is some(section) {
    section.group.size > 0 and is_permutation(section.group + @remaining(), (old self).remaining())
  } else {
    (old self).remaining().size == 0 and @remaining().size == 0
  }

  var branch = try @waiting.pop()
  while branch.end - branch.start > @section_size {
    invariant branch.end == start_of(@waiting, @trinkets) and is_loaded(branch, @trinkets)
    invariant is_permutation(@trinkets[branch.start..], (old self).remaining())

    spec before = @trinkets
    arm = mobile.hang(edit @trinkets[branch.start..branch.end], branch.grams)
    prove @trinkets[branch.start..] == @trinkets[branch.start..branch.end] + before[branch.end..]
    prove before[branch.start..] == before[branch.start..branch.end] + before[branch.end..]
    prove is_permutation(@trinkets[branch.start..], before[branch.start..])

    branch.page.add_arm(arm, proof_only(@trinkets[branch.start..branch.end]))
    branch.page.begin_left()

    cut = branch.start + arm.cut
    var page = branch.page.split_off_right()
    page.begin_right()
    @waiting.push(Branch { page, start: cut, end: branch.end, grams: arm.right.grams })
    (branch.end, branch.grams) = (cut, arm.left.grams)
  }

  Section { page: branch.page, group: @trinkets[branch.start..branch.end], grams: branch.grams }
}

pub fn Section.draw(take self, names: Names) -> List<u8> {
  var section = self
  section.page.reserve(section_bytes)

  // The names were read long ago, and perhaps on another core.
  for trinket in section.group { names.prefetch(trinket) }
  draw_branch(edit section.page, names, edit section.group, section.grams)
  section.page.into_bytes()
}

fn heading(count: Int, grams: Int) -> Text {
  if count == 1 { return "One trinket needs no arm.\n\n" }
  "{count} trinkets, {grams} g in all.\n{legend}\n\n"
}

// The caller has begun the branch's first line.
fn draw_branch(edit page: Page, names: Names, edit group: [Trinket], grams: Int) {
  proved require grams == weight(group), page.due.size > 0 and page.due[0] == group
  claim page.due == (old page.due)[1..]
  claim terminates
  decreases group.size

  if group is [only] { return page.add_trinket(names, only) }

  arm = mobile.hang(edit group, grams)
  page.add_arm(arm, proof_only(group))
  page.begin_left()
  draw_branch(edit page, names, edit group[..arm.cut], arm.left.grams)
  page.begin_right()
  draw_branch(edit page, names, edit group[arm.cut..], arm.right.grams)
  page.end_arm()
}
