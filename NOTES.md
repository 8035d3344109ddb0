# Notes

## Rules that must always hold
1. Every trinket in my drawer hangs exactly once, and nothing else does. On a build sheet it has its own
   width, and every arm but the last is hung exactly once too, never before it's made.
2. Every arm balances exactly: weight times distance is the same on both sides, where a side's
   weight is all that hangs from it. On a build sheet, an arm balances exactly at its fraction,
   counting every rod, its own too.
3. Every pivot is between its arm's ends, and something hangs from both ends. No plan shows a pivot at
   0.0% or 100.0%, and on a build sheet the exact pivot is at least 5 mm from both ends.
4. No arm's trinkets could have been split more evenly, by their own weights. Widths never change the
   plain plan, and a build sheet has the plain plan's tree.
5. A drawer with a mistake in it gets a message and no plan or sheet. No line is skipped or guessed
   at: each one that isn't blank has exactly one colon, and becomes exactly one trinket.
6. Every trinket in a plan weighs from 1 to 100000 g, however its line was spaced or spelled. Direction
   marks in its name never change a weight, a width or a split.
7. On a build sheet, seen from above and however everything turns, an arm's two loads never come
   closer than the gap.
8. Every length that a sheet tells me to cut is a multiple of the step.
9. A sheet that's refused as too long names the two loads of an arm in my plain plan that really
   would be too long.
10. Two thousand trinkets of up to a kilogram take a second or two at most, without a copy of the bit
    vector for each trinket. They get their build sheet or refusal within two seconds, at any step.
    Heavier drawers may take longer.

## Other rules
- An arm needn't have a whole bit vector. Shifts that can't change the answer may be left out.
- The same drawer always gets the same plan, on any number of cores.
- With its rods, the left load on a build sheet may be the heavier. It stays on the left.
- Two lines with the same name are two trinkets.
- A drawer has no comments: `#2 pencil: 5` is a trinket.
- Only a drawer's first mistake is reported. An empty drawer is a mistake.
- A line with more than one colon is reported as that whatever else is wrong with it, unless it isn't
  UTF-8. Otherwise its name is checked first, then its weight, and then its width, whether that's wrong
  or missing.
- The first comma after the colon starts the width, unless it's directly between digits. So
  `cork: 9,40 mm` is a mistake in the weight, while `9, 40 mm`, `9 ,40 mm` and `9g,40mm` aren't.
- Besides control characters, a name can't have U+2028 to U+202E, U+2066 to U+2069, or the private
  U+10FE80 to U+10FEFF. Those last codes don't fit in four digits, so the message gives all six.
- No-break and zero-width spaces count as spaces in a blank line or name.
- A direction mark at either end of a name is part of it, so spaces between it and the rest are kept,
  and a tab there is a mistake.
