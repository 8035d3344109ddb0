# Notes

## Open questions
None.

## Rules that must always hold
1. Every trinket in my drawer hangs exactly once, and nothing else does.
2. Every arm balances exactly: weight times distance is the same on both sides, where a side's
   weight is all that hangs from it. On a build sheet, an arm balances exactly at its fraction,
   counting every rod, its own too.
3. Every pivot is between its arm's ends, and something hangs from both ends. On a build sheet, the
   exact pivot is at least 5 mm from both.
4. No arm's trinkets could have been split more evenly, by their own weights.
5. A drawer with a mistake in it gets a message and no plan or sheet. No line is skipped or guessed
   at: each one that isn't blank has exactly one colon, and becomes exactly one trinket.
6. Two thousand trinkets of up to a kilogram take a second or two at most, without a copy of the bit
   vector for each trinket. They get their build sheet or refusal within two seconds, at any step.
   Heavier drawers may take longer.
7. Every trinket in a plan weighs from 1 to 100000 g, however its line was spaced or spelled.
8. On a build sheet, seen from above and however everything turns, an arm's two loads never come
   closer than the gap.
9. On a build sheet, every trinket, with its own width, and every arm but the last, is hung exactly
   once. No arm is hung before it's made.
10. Widths never change the plain plan, and a build sheet has the plain plan's tree.
11. Every length that a sheet tells me to cut is a multiple of the step.
12. `--step 1` is the same as no `--step`: it rounds nothing, and changes no plan or sheet.
13. A sheet that's refused as too long names the two loads of an arm in my plain plan that really
    would be too long.
14. Direction marks in a name never change a weight, a width or a split.
15. No plan shows a pivot at 0.0% or 100.0%.

## Other rules
- A trinket of 0 g is refused, since the pivot opposite it would be at the very end of the arm.
- A kilogram and two thousand trinkets are the size at which the time is promised. They aren't
  limits, and the number of trinkets has none.
- An arm needn't have a whole bit vector. Shifts that can't change the answer may be left out.
- The lighter side of an arm hangs on the left. Of equally even splits, the one that's used is the one
  that src/plain.tests picks, so the same drawer always gets the same plan, on any number of cores.
- With `--step`, a length goes up to the next multiple where the nearest would lose the gap (rule 8) or
  the knot's room (rule 3). It goes down where the nearest is below and both survive, by exact distances.
- With its rods, the left load on a build sheet may be the heavier. It stays on the left.
- Two lines with the same name are two trinkets.
- A drawer has no comments: `#2 pencil: 5` is a trinket.
- Besides control characters, a name can't have U+2028 to U+202E, U+2066 to U+2069, or the private
  U+10FE80 to U+10FEFF. Those last codes don't fit in four digits, so the message gives all six.
- A line with more than one colon is reported as that whatever else is wrong with it, unless it isn't
  UTF-8.
- A line or a name is blank if it has nothing but direction marks and spaces, including no-break and
  zero-width ones.
- A direction mark at either end of a name is part of it, so spaces between it and the rest are kept,
  and a tab there is a mistake.
- Only a drawer's first mistake is reported. An empty drawer is a mistake.
- A line's name is checked first, then its weight, and then its width, whether that's wrong or missing.
- The first comma after the colon starts the width, unless it's directly between digits. So
  `cork: 9,40 mm` is a mistake in the weight, while `9, 40 mm`, `9 ,40 mm` and `9g,40mm` aren't.
- One trinket hangs by itself, with no arm.
