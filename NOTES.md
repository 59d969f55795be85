# Notes

## Open questions
None.

## Rules that must always hold
1. Each puzzle has exactly one solution, and it's the one on the key. It has each of the sheet's numbers
   once in every row and every column, and the two rules in README.md reach it without guessing.
2. Every cell is in one cage, and each cage is in one piece. Subtraction and division cages have two
   cells, and division always comes out even.
3. A puzzle uses only the operations that I allowed. With `--max-result N`, no cage of two or three
   cells, on any sheet or key, has a result above N.
4. The pupil's sheet shows the whole puzzle, and none of the answer but its cages of one cell.
5. A key's tally is true, and each fact that I asked for is either in it or listed as left out. No fact
   is listed twice, or under the wrong heading. The summary names a sheet beside a fact exactly when that
   sheet's key tallies the fact.
6. The command lists just those of my facts that are on no sheet. The reason given for leaving a fact
   out, there or on a page, is true.
7. Each sheet has a fact of mine that no earlier sheet had, until all that can fit have had a turn.
   `--sheets all` ends at the first sheet by which they have.
8. Without `--size`, every sheet has just my numbers. With it, every sheet has exactly that many, all
   from my pool, and they can hold one of my facts.
9. No two sheets of a run have the same answer while some square is still unused, of any numbers that
   rule 8 allows.
10. At size 3, a sheet for a fact of two different numbers gives away over a third only if every number
    of the pool that could join those two would do so too, or has no unused answer left. A sheet is for
    each of my facts that it has. But until every fact has had a turn, it's only for those that it brings
    in, so that rule 7 holds. So a sheet that brings in just a double is for that double, and may give
    much away even if it repeats another fact.
11. A lesson is refused for its facts only if no puzzle could have any of them, and then nothing on the
    disk changes.
12. A run changes or removes no file but the sheets, keys and summary that it says it saved, and a page
    that's replaced keeps its permissions. But a run that's killed, or whose disk breaks, just as a page
    goes into place may have replaced that page, and may leave one sheet without a key.

## Other rules

### Options
- 6 × 7 and 7 × 6 are one fact. A fact that's named twice is kept once.
- Numbers are whole, from 0 to 9999. A pool may have all 10,000.
- A number such as 000 is reported before any other mistake in `--numbers`. Other leading zeros, as in
  0050 or anywhere in `--facts`, are ignored.
- A mistake in `--size` or `--max-result` is reported before a lesson is refused for its facts.

### Making sheets
- The maker avoids cages of one cell, which show no operation.
- A double doesn't count in a product that also has a 0, since the 0 gives the answer away.
- On the first sheet, doubles give way to the other facts.
- Numbers are chosen for the facts that have been on fewest sheets. The places that those don't need
  go to the smallest numbers of the pool, and to 0 last.
- With `--size` and `--max-result`, numbers can hold a double only if one of them keeps its cage within
  the limit. So a sheet may get a 1 for the sake of 7 × 7, or a 0 for 6 + 6.
- The other numbers that are tried for a sheet that gives much away may hold fewer facts. If none of them
  does better, the sheet with the most facts is saved, with its warning.
- The count of sheets never changes what's on them.
- An unused answer comes before a better fit for the facts. Once every square has been used, any answer
  may come again.
- Squares that can hold no cage are used last, after the other squares of every choice of numbers. With
  `--facts 8/4 --numbers 4,5,7,8`, they're sheets 545 to 576, which show their whole answer.

### What's listed and printed
- "No room was found" means that the search didn't fit the fact in, and enough sheets always will. With
  `--size`, reasons are always judged against the whole pool, so that's the reason for a fact whose
  numbers merely weren't chosen.
- Any other reason but "no room was found" comes before the two that name the `--max-result`.
- When a lesson is refused, its facts go to standard error, grouped by reason.
- The summary writes "sheet 2" for one sheet and "sheets 2, 4" for several. It lists the facts that are
  on no sheet as a key does, without their answers.
- The line on cells given away comes straight after that sheet's "Saved" line. After the sheets' own
  lines come the line on the summary, the facts that were left out, one line on repeats, the line on
  earlier pages, and last the seed.
- A higher `--max-result` is suggested if some two of the sheet's numbers can't be a cage within it, by
  any operation that's allowed or that the same line suggests.
- The earlier pages that are named are each `sheet-K.svg` and `key-K.svg` whose K is digits with no
  leading zero and is above the count of sheets, in order of K, sheet before key. An old summary is last.

### Saving
- A link at a key's name gives way to a new page, with the usual permissions. A key that a killed run
  left missing (rule 12) comes back as a new page too.
- Two runs that save in one folder take turns, a whole run at a time.
- If a run stops early, the seeds at the foot of the pages tell its sheets from an old summary's. Rule 5
  is about the summary's own run.
