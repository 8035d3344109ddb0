# Reviews

## 2027-01-07, of c2cd44d
**No bug found.**

### What was tried
- 12,000 random drawers of 2 to 3,001 trinkets, with odd names, spacing and line ends, and any gap, rod
  and step. Each plan was read back, and its splits of up to 300 trinkets were worked out afresh. Each
  sheet or refusal matched a separate model in exact fractions, including 6,962 arms that were rounded
  down. The model rounds as NOTES.md says. The 23 given cases match too.
- 20,000 lines with typing slips, both where they can be read the quick way and where they can't, and
  some 110 odd names, numbers and command lines, with the ends of the ranges.
- Nine shapes of drawer, with and without an even split. Two thousand trinkets of up to a kilogram
  took about 10 ms, for a plan or a sheet. Sheets of 20,000 of the heaviest didn't overflow, and a plan
  for 12 million trinkets took under 3 s.
- Links, named pipes, a slow writer, a slow reader, a full disk, closed streams, one core and four, the
  same drawer twice, a file cut short, and the program's own output as its drawer.

### For the owner to decide
Each of these follows README.md or NOTES.md, but could hurt a user.
1. **`--step` often doesn't give the nearest multiple,** which is the open question in NOTES.md. Two
   42 mm trinkets need 52 mm, and `--step 50` cuts 100. The ticket's rule gives 50, which would leave
   8 mm of the 10 mm gap. Keeping the gap looks right, but the sheet doesn't say which arms went up.
2. **A line that's damaged but still well formed gives a wrong mobile, with no warning.** If a file is
   cut short, `goat bell: 410` can become 41 g, and `fan: 22 g, 300 mm` can become `fan: 22 g`, which
   then gets `--width` and may hit its neighbour. `key 30, shell: 24`, with its first colon forgotten,
   is one trinket of 24 g.
3. **A large, heavy drawer with no even split is slow, and prints nothing meanwhile.** Trinkets of 10,
   20, and so on up to 100000 g, with another of 10 g and one of 1 g, took 28 s. One bead among 50,000
   of 100000 g took 605 MB, as README.md warns.
4. **A plain plan's percentage can put the pivot at the very end.** For 1 g and 4000 g it prints
   `pivot at 4000/4001 (100.0%)`. Only the fraction is of use there.
5. **A name with an invisible direction mark is refused,** as pasted Hebrew or Arabic may have
   (U+200E, U+200F). The message is "the name has a tab or another control character", and the user
   can't see one.
