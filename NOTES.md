# Notes

## Open questions
None.

## Rules that must always hold
1. Every trinket in my drawer hangs exactly once, and nothing else does.
2. Every arm balances exactly: weight times distance is the same on both sides, where a side's
   weight is all that hangs from it.
3. Every pivot is between its arm's ends, and something hangs from both ends.
4. No arm's trinkets could have been split more evenly.
5. A drawer with a mistake in it gets a message and no plan. No line is skipped or guessed at: each
   one that isn't blank has exactly one colon, and becomes exactly one trinket.
6. Two thousand trinkets of up to a kilogram take a second or two at most, without a copy of the bit
   vector for each trinket.
7. Every trinket in a plan weighs from 1 to 100000 g, however its line was spaced or spelled.

## Other rules
- A trinket of 0 g is refused, since the pivot opposite it would be at the very end of the arm.
- A kilogram and two thousand trinkets are the size at which the time is promised. They aren't
  limits, and the number of trinkets has none.
- An arm needn't have a whole bit vector. Shifts that can't change the answer may be left out.
- The lighter side of an arm hangs on the left. Of equally even splits, the one that's used is the one
  that src/plain.tests picks, so the same drawer always gets the same plan, on any number of cores.
- Two lines with the same name are two trinkets.
- A drawer has no comments: `#2 pencil: 5` is a trinket. A name has no control characters.
- A line with more than one colon is reported as that whatever else is wrong with it, unless it isn't
  UTF-8.
- A line or a name is blank if it has nothing but spaces, including no-break and zero-width ones.
- Only a drawer's first mistake is reported. An empty drawer is a mistake.
- One trinket hangs by itself, with no arm.
