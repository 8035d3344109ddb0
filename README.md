# Balanced Mobile Designer

Turns a drawer of weighed trinkets into a plan for a hanging mobile. Each arm splits its trinkets as
evenly as they can be split, and its pivot moves to make up any difference. Arms and threads count as
weightless.

    stet build
    tmp/main sample.txt

prints

    7 trinkets, 146 g in all.
    Each ┬ is an arm, with its left end listed first. Its pivot is measured from the
    left end, and is followed by weight × distance for each side.

    ┬ pivot at 37/73 (50.7%): 72 g × 37 = 74 g × 36
    ├─┬ pivot at 41/72 (56.9%): 31 g × 41 = 41 g × 31
    │ ├─┬ pivot at 22/31 (71.0%): 9 g × 22 = 22 g × 9
    │ │ ├── cork: 9 g
    │ │ └── pine cone: 22 g
    │ └── goat bell: 41 g
    └─┬ pivot at 41/74 (55.4%): 33 g × 41 = 41 g × 33
      ├─┬ pivot at 10/11 (90.9%): 3 g × 10 = 30 g × 1
      │ ├── glass bead: 3 g
      │ └── brass key: 30 g
      └─┬ pivot at 24/41 (58.5%): 17 g × 24 = 24 g × 17
        ├── tin soldier: 17 g
        └── scallop shell: 24 g

`pivot at 10/11` means that the arm's thread is tied ten elevenths of the way from its left end,
whatever length you cut it. The fraction is exact, and the percentage is rounded.

## The drawer
A drawer is a UTF-8 file with a line for each trinket: a name, a colon and a weight in whole grams,
as in `brass key: 30` or `brass key: 30 g`. Blank lines are ignored. With no file, or with `-`, it's
read from standard input. This makes up two thousand trinkets:

    awk 'BEGIN { for (i = 1; i <= 2000; i++) print "trinket " i ": " 1 + int(rand() * 1000) }' | tmp/main

The exit code is 1 for a mistake in the drawer, 2 for a wrong command line or a file that can't be
read, 101 if the plan couldn't be written, and 102 if memory ran out.

## How it works
| File | What it does |
|-|-|
| src/totals.stet | Finds a group's totals, by shifting one bit vector by each weight and ORing it back in |
| src/split.stet | Picks the total nearest to half. To find who makes it, it halves the group again and again, with no more than two vectors at a time |
| src/mobile.stet | Splits down to single trinkets, and places the pivots |
| src/drawer.stet, src/plan.stet | Read the drawer, and draw the tree |

Two thousand trinkets of up to a kilogram take 10 to 30 ms and under 2 MB. The vectors need up to a
bit for each gram in the drawer, and time grows with that weight times the number of trinkets.

## What's proved
For any trinkets, in the mobile that's designed for them:
- Every trinket hangs exactly once, and nothing else does.
- Every arm balances exactly: the weight of all that hangs from an end, times that end's distance, is
  the same on both sides.

A drawer that's accepted is also proved to have at least one trinket, and a total that doesn't
overflow. It's checked on every run that each arm has something on both ends, and its pivot between
them.

## What's only tested
- That each split is the most even one. It's compared with trying every subset on groups of up to
  twelve, and with a plain search on every arm of mobiles of two thousand.
- That the search finishes, and how long it takes. Memory was measured by hand.
- That the drawer is read correctly, and that the printed plan shows the mobile that was designed.
  test/full_size.py reads plans back, and holds them to all of the rules above.
