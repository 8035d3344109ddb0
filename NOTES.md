# Notes

## Open questions
- **Can a trinket weigh 0 g?** The spec says "whole grams". Opposite a weightless trinket, the pivot
  would have to be at the very end of the arm, so a weight of 0 is refused.
- **Is a kilogram a limit?** It's read as the size of the spec's timing example, as is two thousand
  trinkets. Larger drawers are accepted, and so are trinkets of up to 100000 g.
- **Does every arm need a whole bit vector?** The spec has the vector find "every total a group can
  make". It's read as the way to search, so shifts that can't change the answer are left out. A large
  group stops once the vectors of a part of it show that half can be made, and a group of two or
  three, whose heaviest trinket always hangs alone, needs none.

## Rules that must always hold
1. Every trinket in my drawer hangs exactly once, and nothing else does.
2. Every arm balances exactly: weight times distance is the same on both sides, where a side's
   weight is all that hangs from it.
3. Every pivot is between its arm's ends, and something hangs from both ends.
4. No arm's trinkets could have been split more evenly.
5. A drawer with a mistake in it gets a message and no plan. No line is skipped or guessed at: each
   one that isn't blank has exactly one colon, and becomes exactly one trinket.
6. Two thousand trinkets of up to a kilogram take a second or two at most, without a copy of the bit
   vector for each trinket.
7. Every trinket in a plan weighs from 1 to 100000 g, however its line was spaced or spelled.

## Other rules
- The lighter side of an arm hangs on the left. Of equally even splits, the one that's used is the one
  that src/plain.tests picks, so the same drawer always gets the same plan, on any number of cores.
- Two lines with the same name are two trinkets.
- A drawer has no comments: `#2 pencil: 5` is a trinket. A name has no control characters.
- A line with more than one colon is reported as that whatever else is wrong with it, unless it isn't
  UTF-8.
- A line or a name is blank if it has nothing but spaces, including no-break and zero-width ones.
- Only a drawer's first mistake is reported. An empty drawer is a mistake.
- One trinket hangs by itself, with no arm.
