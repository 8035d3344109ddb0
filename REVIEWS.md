# Reviews

## 2027-01-07, of c2cd44d
**No bug found.**

### What was tried
- 12,000 random drawers of 2 to 3,001 trinkets, with odd names, spacing and line ends, and any gap, rod
  and step. Each plan was read back, and its splits of up to 300 trinkets were worked out afresh. Each
  sheet or refusal matched a separate model in exact fractions, including 6,962 arms that were rounded
  down. The model rounds as NOTES.md says. The 23 given cases match too.
- 20,000 lines with typing slips, both where they can be read the quick way and where they can't, and
  some 110 odd names, numbers and command lines, with the ends of the ranges.
- Nine shapes of drawer, with and without an even split. Two thousand trinkets of up to a kilogram
  took about 10 ms, for a plan or a sheet. Sheets of 20,000 of the heaviest didn't overflow, and a plan
  for 12 million trinkets took under 3 s.
- Links, named pipes, a slow writer, a slow reader, a full disk, closed streams, one core and four, the
  same drawer twice, a file cut short, and the program's own output as its drawer.

### For the owner to decide
Each of these follows README.md or NOTES.md, but could hurt a user.
1. **`--step` often doesn't give the nearest multiple,** which is the open question in NOTES.md. Two
   42 mm trinkets need 52 mm, and `--step 50` cuts 100. The ticket's rule gives 50, which would leave
   8 mm of the 10 mm gap. Keeping the gap looks right, but the sheet doesn't say which arms went up.
2. **A line that's damaged but still well formed gives a wrong mobile, with no warning.** If a file is
   cut short, `goat bell: 410` can become 41 g, and `fan: 22 g, 300 mm` can become `fan: 22 g`, which
   then gets `--width` and may hit its neighbour. `key 30, shell: 24`, with its first colon forgotten,
   is one trinket of 24 g.
3. **A large, heavy drawer with no even split is slow, and prints nothing meanwhile.** Trinkets of 10,
   20, and so on up to 100000 g, with another of 10 g and one of 1 g, took 28 s. One bead among 50,000
   of 100000 g took 605 MB, as README.md warns.
4. **A plain plan's percentage can put the pivot at the very end.** For 1 g and 4000 g it prints
   `pivot at 4000/4001 (100.0%)`. Only the fraction is of use there.
5. **A name with an invisible direction mark is refused,** as pasted Hebrew or Arabic may have
   (U+200E, U+200F). The message is "the name has a tab or another control character", and the user
   can't see one.

## 2027-01-07, of 83b2eaa
**No bug found.** The code is the same as in the review above, so this one looked elsewhere.

### What was tried
- About 6,000 sheets, against a new model in exact fractions that rounds as NOTES.md says. They were
  aimed at the limit of 100000 mm, and at rods so short that the knot decides. All matched, including
  124 with an arm that `--step` rounded down to within the limit, and 22 where it went up past it.
- 36 shapes of drawer, sorted either way or not, at five sizes. The slowest took 10 ms for 2,000 trinkets
  of up to a kilogram, 2.3 s for 500,000 of those, and 1.9 s for 2,000 of up to 100000 g.
- 120 lopsided trees, with sizes around those where sections and threads begin, names of up to 3 MB, and
  names that look like a plan's lines. Each plan was read back and checked.
- Every Unicode character in a name, spaces and invisible ones around the numbers, other scripts' digits,
  UTF-16, two files joined with their byte-order marks, and a drawer of 4.4 GB.
- Repeated, shortened and oddly spelled options, and odd file names. A terminal, a socket, non-blocking
  pipes, stopping and resuming, low limits on file size, stack and open files, and Valgrind's processor,
  which has no AVX-512. A drawer that was replaced or rewritten during 450 runs never gave a mixed plan.

### For the owner to decide
The five above still stand. These follow README.md or NOTES.md too, but could hurt a user.
1. **The order of a drawer's lines can nearly triple a mobile's size, and nothing says so.** With
   `--build --width 30`, weights of 10, 100, 100, 20, 200 and 2 g get a turning circle of 1412 mm. In the
   order 100, 200, 10, 2, 20, 100 they get 498 mm. Both trees are as even as can be, but the first hangs
   2 g opposite 100 g, so its knot needs a 255 mm rod. Among twelve orders of 100 random trinkets, the
   widest was typically 1.7 times the narrowest. One drawer of 500 was refused, but got a sheet once sorted.
2. **An ordinary large drawer gets no sheet, and the message doesn't say which arm is too long.** For
   random weights of up to a kilogram, `--build --width 30` refused 8 of 20 drawers of 500 trinkets, 17 of
   20 of 1,000, and all 20 of 2,000, and the model agreed. README.md's own made-up drawer is refused even
   with `--width 1 --gap 0`. All it says is "an arm would be over 100000 mm long".
3. **Some lines that a person would read otherwise are accepted with no warning.** A closing `Total: 39 g`
   is hung as a trinket, and so is a commented-out `# key: 30`. `anvil: 1, 250 mm` is 1 g. With the
   full-width colon of a Chinese or Japanese keyboard, `key：30, shell: 24` is one trinket of 24 g.
