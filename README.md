# Balanced Mobile Designer

This command is for an artist who has a drawer of trinkets and wants to hang them all as a mobile. You
give it their weights, and it prints a plan in which every arm balances. Each arm splits its trinkets as
evenly as they can be split, and its pivot moves to make up any difference. If you give their widths
too, it can print a build sheet, which says how long to cut each rod and where to tie it.

## Making a plan
List your trinkets in a file, which is called a drawer. This one is sample.txt:

    brass key: 30
    scallop shell: 24
    goat bell: 41
    glass bead: 3
    cork: 9
    tin soldier: 17
    pine cone: 22 g

Build the program, and give it the drawer:

    stet build
    tmp/main sample.txt

It prints this plan:

    7 trinkets, 146 g in all.
    Each ┬ is an arm, with its left end listed first. Its pivot is measured from the
    left end, and is followed by weight × distance for each side.

    ┬ pivot at 37/73 (50.7%): 72 g × 37 = 74 g × 36
    ├─┬ pivot at 41/72 (56.9%): 31 g × 41 = 41 g × 31
    │ ├─┬ pivot at 22/31 (71.0%): 9 g × 22 = 22 g × 9
    │ │ ├── cork: 9 g
    │ │ └── pine cone: 22 g
    │ └── goat bell: 41 g
    └─┬ pivot at 41/74 (55.4%): 33 g × 41 = 41 g × 33
      ├─┬ pivot at 10/11 (90.9%): 3 g × 10 = 30 g × 1
      │ ├── glass bead: 3 g
      │ └── brass key: 30 g
      └─┬ pivot at 24/41 (58.5%): 17 g × 24 = 24 g × 17
        ├── tin soldier: 17 g
        └── scallop shell: 24 g

`pivot at 10/11` means that the arm's thread is tied ten elevenths of the way from its left end,
whatever length you cut it. The fraction is exact, and the percentage is rounded. From 99.95% on it's
given as `over 99.9%`, since an arm that's tied at its very end can't balance. The plan counts arms
and threads as weightless. A lone trinket hangs by itself, with no arm.

## Writing a drawer
A drawer is a UTF-8 file with a line for each trinket, and it may have any number of them. Blank lines
are ignored. With no file, or with `-`, the drawer is read from standard input.

Each line has a name, a colon and a weight, as in `brass key: 30` or `brass key: 30 g`. The weight is
from 1 to 100000 whole grams. The line may end with the trinket's width, from 1 to 10000 whole
millimetres, as in `cork: 9 g, 40 mm`. Only a build sheet uses the widths, so they never change the plan.

If a line has a mistake, you get a message with its number, and no plan or sheet.

## Making a build sheet
Add `--build` to get a sheet to work from, with real lengths and rods. This command gives it a drawer of
three trinkets, a width of 50 mm for the one that has none, and rod that weighs 25 g a metre:

    printf 'cork: 9 g, 40 mm\npine cone: 22 g, 60 mm\ngoat bell: 41\n' | tmp/main --build --width 50 --rod 25

It prints this sheet:

    Arm 1: cut 60 mm, mark 42.0 mm (7/10), weighs 32.500 g
      left: cork: 9 g, 40 mm
      right: pine cone: 22 g, 60 mm
    Arm 2: cut 97 mm, mark 53.9 mm (3377/6074), weighs 75.925 g
      left: arm 1
      right: goat bell: 41 g, 50 mm
    Rod: 157 mm. Turning circle: 232 mm.

Make the arms in that order, and tie each load to the very end of its rod. **Trinkets must hang by
their middles,** since each is given just half its width on every side of its thread.

The mark is where to tie the arm's own thread, from its left end, to the nearest tenth with ties to
even. The fraction is its exact share of the length. "Weighs" is the rod and both loads, and threads
weigh nothing. The last line has the length of all the rods, and the width of the circle that the
mobile needs to turn in.

| Option | Whole numbers | What it is |
|-|-|-|
| `--width` | 1 to 10000 mm | The width of any trinket that gives none. Without it, such a line is a mistake |
| `--gap` | 0 to 1000 mm, default 10 | The room between an arm's two loads |
| `--rod` | 0 to 1000, default 0 | The rod's weight, in grams per metre |
| `--step` | 1 to 1000 mm, default 1 | Every rod is cut to a multiple of this |

These four need `--build`. The sheet has the same tree as the plain plan, which is the one that's printed
without `--build`, so splits go by the trinkets' weights alone. A lone trinket needs a width too, and
gets the plain plan.

### How long a rod is cut
A trinket's reach is half its width. An arm's is the greater, of its two ends, of the distance from
the pivot plus that load's reach. Both are rounded up to a whole millimetre, and the turning circle is
twice the top arm's reach. An arm gets the least whole length that's at least its loads' reaches plus
the gap, and has its exact pivot at least 5 mm from both ends, for the knot.

That length is rounded to the nearest multiple of the step, and up from halfway. **If the nearest is
too short to keep the gap or the knot's 5 mm, the next one up is used.** So most arms go up: with
`--step 10`, 97 mm becomes 100, and the 52 mm for two 42 mm trinkets becomes 60. The gap is judged by
exact distances, so an arm can go down when its rounded reaches had room to spare, as when 51 mm
becomes 50 for trinkets of 35 and 45 mm.

Everything else goes by the rod as it's cut, including the arms above it. If any would be cut to over
100000 mm, there's a message and no sheet:

    mobile: an arm would be over 100000 mm long; it hangs 2 trinkets (3 g) opposite anvil (60000 g)

That's the first such arm in the order that they'd be made, with its left load first. The weights leave
out the rods, so you can find the arm in the plain plan.

## Limits
- **A line in the right form is taken at its word,** even one that was cut short, or `Total: 39 g`. So
  check the count and the total at the top of the plan.
- **The order of the lines decides between equally even splits.** Another order may give a much smaller
  or larger mobile, and the smallest isn't searched for.
- **A drawer of several hundred trinkets or more may get no sheet,** since an arm would be too long.
- **Ten thousand heavy trinkets with no even split can take half a minute.**

## The fine print
A name can't have a colon, so a line with more than one is a mistake, whether it's
`key: 30, shell: 24` or `clock, stuck at 10:15: 40`. Only the plain `:` counts. Spaces around it are
optional, so `clock at 10:15` is `clock at 10`, weighing 15 g.

A weight or a width outside its range is a mistake, with or without `--build`. Leading zeros are
harmless. A width needs its comma and its `mm`, and a comma directly between digits is a mistake, as in
`anvil: 1,250 mm`.

The direction marks that come with pasted Hebrew or Arabic (U+200E, U+200F and U+061C) are kept in a
name and printed as written, like zero-width spaces. A line or a name with nothing but those and spaces
is blank, and after the colon they're a mistake. So is a tab or another control character in a name,
and the message ends with the first one's code, such as `(U+202C)`.

The exit code is 1 for a mistake in the drawer or an arm that's too long, 2 for a wrong command line
or a file that can't be read, 101 if the plan or sheet couldn't be written, and 102 if memory ran out.
The plan is printed as it's designed, so after 101 or 102 a part of it may have been printed. If its
reader goes away, as after `| head`, it stops quietly with 141.

## What's proved
The proofs are about the mobile that's designed from the trinkets and options as they were read, for
a drawer of any size. **Reading the names, weights, widths and options is only tested, and so is
printing the plan or sheet.**

These are proved of a drawer that's accepted:
- **It has a trinket for each colon,** and at least one. A line only becomes a trinket if it has
  exactly one colon.
- **Every trinket weighs from 1 to 100000 g,** and the drawer's total is the sum of their weights.

These are proved of a plain plan:
- **Every trinket hangs exactly once,** and nothing else does.
- **Every arm balances exactly:** weight times distance is the same on both sides, where a side's
  weight is that of all the trinkets that hang from it.
- **Something hangs from both ends of every arm,** and the left is never the heavier.
- **No arm's trinkets could be split more evenly,** however they were dealt into two sides.
- **Designing an arm always finishes without a crash,** unless memory or stack runs out or a check on
  its pivot fails. Two things are checked for each arm as the program runs, and aren't proved: that
  the pivot's fraction was reduced exactly, and that the pivot is between the ends.

These are proved of a build sheet, with each arm tied at its exact fraction and each trinket hung by
its middle:
- **Seen from above, however everything turns, an arm's two loads never come closer than the gap.**
  That covers every point of their trinkets and rods, taking a rod to have no thickness.
- **Every arm balances exactly,** counting its own rod and all those below it, and its pivot is at
  least 5 mm from both ends.
- **Every length to cut is a multiple of the step.**
- **Every trinket, with its own width, and every arm but the last, is hung exactly once,** and
  nothing else is. No arm is hung before it's made.

Those rules don't say that a sheet's rods are as short as described above, or that it's refused only
for an arm over 100000 mm. Both are proved of fitting one rod to two loads, and only tested of a whole
sheet. A sheet's arithmetic is checked for overflow as it runs, which would stop the program.

A plan's percentages and a sheet's marks are proved to be worked out to the nearest tenth. **A percentage
that's passed on to be printed is never 0.0 or 100.0,** and one would round to 100.0 just when the exact
pivot is at 99.95% or more. Printing its digits, or `over 99.9%` in their place, is only tested.

To read the claims, start at `is_right_for` in src/mobile.stet, which `hang` claims of each arm. The one
in src/rod.stet has the rules that `fit` claims of each rod, and the claim about the gap is in
src/proofs/sheet.stet. The bit vectors are proved to have just the totals that a subset makes, as
src/subsets.stet defines them, for all the totals that a search asks about.

## What's only tested
Many tests compare the program with a slow and obvious "plain version", which is in src/plain.tests and
src/plain_reader.tests.

- **Each trinket gets the name, weight and width on its line.** A line with no colon is only skipped if
  it's blank, and a drawer gets a message and no plan just when it has a mistake. src/quick_line.stet is
  proved to read a weight rightly, but it only takes short, plain lines with no width, and passing its
  answer on is only tested.
- **Direction marks in a name are printed as written,** and never change a weight, a width or a split.
  The characters that a name can't have are refused.
- **The text shows the arms and trinkets that were designed,** with the right names, numbers and
  margins. A large plan is drawn in sections. Each keeps the lines of the arms above it, and they're all
  printed in order, on one core or several. test/full_size.py reads plans of 2,000 and 50,000 trinkets
  back, and holds them to the rules above.
- **Of several equally even splits, the plain version's is used,** and a pivot's fraction is in lowest
  terms. The two plans are compared on twelve shapes of drawer, cut into sections of many sizes.
- **A sheet has the plain plan's tree, and the shortest rods, rounded as described above.** It lists its
  arms in the order of left, right and then the arm, goes by the options that were given, and is refused
  only for an arm that's too long. Its text has the right lowest terms, ties and totals. Small sheets
  are compared with the plain version's. test/full_size_sheet.py builds sheets of 2,000 trinkets from
  their text, in exact fractions and at several steps, and holds each to two seconds.
- **A refused sheet names the loads of the plain plan's first arm that's too long.** Small drawers are
  compared with the plain version, and for 2,000 trinkets that script fits rods to the printed plan.
- **Two thousand trinkets take under two seconds,** and under a megabyte to design and draw, even if
  they can't be split in half. Up to twelve take under a megabyte whatever they weigh.

## Time and memory
This command makes up two thousand trinkets, and prints their plan:

    awk 'BEGIN { for (i = 1; i <= 2000; i++) print "trinket " i ": " 1 + int(rand() * 1000) }' | tmp/main

The figures below were measured by hand, on a machine with four cores, with the plan written to a file.
They're for trinkets of up to a kilogram in no particular order, and are about the same whether the
weights are spread evenly, are in steps of 5 g, or are of a dozen kinds.

| Trinkets | Time | Memory |
|-|-|-|
| 2,000 | 1 to 2 ms | 2.1 MB |
| 50,000 | 7 to 9 ms, or 14 to 21 ms on one core | under 6 MB |

Lines with widths aren't read the quick way, so a plan for 50,000 of those takes about 15 ms. A build
sheet for 2,000 takes 5 to 6 ms, at any step.

A group that can't be split in half needs a whole vector. That takes up to a bit for each gram in the
group, and time that grows with its weight times the number of different weights. So a large enough
drawer can still run out of memory: one bead among 50,000 trinkets of 100000 g takes about 600 MB.
And 2,000 different trinkets of nearly 100000 g, chosen to have no even split, have taken up to 2.5 s,
for a plan or a sheet alike.

## Working on the program
`stet prove` proves the claims, and `stet test --scripts` runs the tests and the scripts in test/.
NOTES.md has the rules that must always hold. A module's tests are beside it, and those of the whole
command are in src/main.tests and src/command/.

- src/main.stet reads the command line, prints the plan or sheet, and reports any failure.
- src/drawer.stet reads the drawer. src/drawer_line.stet reads any one line, and src/quick_line.stet
  reads the commonest kind quickly. src/characters.stet says which characters are blank or refused,
  src/mistake.stet has the messages, and src/names.stet keeps the names.
- src/totals.stet finds a group's totals, by shifting one bit vector by each weight and ORing it back in.
  src/short.stet is the same vector at a fixed length, for totals under 4,096 g, which is nearly all
  that's needed. Both shift a word with src/shift.stet.
- src/split.stet picks the total nearest to half. In a large group it tries half itself first.
- src/recover.stet finds which trinkets make a total, by halving the group again and again, with no more
  than two vectors at a time. src/handful.stet does that job for up to eight trinkets.
- src/mobile.stet hangs a group from one arm, and places its pivot.
- src/plan.stet splits down to single trinkets, and src/page.stet draws the tree in sections. From 3,000
  trinkets, main does that on all cores.
- src/rod.stet fits a rod to two loads and rounds it to the step, in whole milligrams and exact
  fractions. src/distance.stet adds up exactly how far a load can swing, which decides whether a rod may
  be rounded down.
- src/sheet.stet splits down to single trinkets as the plan does, fits the rods from the bottom up, and
  then writes the sheet.
