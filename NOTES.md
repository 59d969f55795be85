# Notes

## Open questions
None.

## Rules that must always hold
1. Each puzzle has exactly one solution, and it's the one on the key.
2. That solution has each of my numbers once in every row and every column.
3. A puzzle uses only the operations that I allowed.
4. Subtraction and division cages have two cells, and division always comes out even.
5. Every cell is in one cage, and each cage is in one piece.
6. The key's tally is true, and each fact that I asked for is either in it or listed as left out. No
   fact is listed twice, or under the wrong heading.
7. The pupil's sheet shows the whole puzzle, and none of the answer but its cages of one cell.
8. Each puzzle can be solved without guessing, by the two rules in README.md.
9. The command lists just those of my facts that are on no sheet.
10. Each sheet has a fact of mine that no earlier sheet had, until all that can fit have had a turn.
11. No two sheets of a run have the same answer while some square of my numbers is still unused.
    With `--size`, that's every square of every choice of numbers that can hold one of my facts.
12. A lesson is refused for its facts only if no puzzle could have any of them, and then nothing on the
    disk changes.
13. A run changes or removes no file but the sheets, keys and summary that it says it saved. But one
    that's killed, or whose disk breaks, just as a page goes into place may have replaced that page,
    and may leave one sheet without a key.
14. With `--size`, every sheet has exactly that many numbers, all from my pool, and they can hold one
    of my facts.
15. `--sheets all` ends at the first sheet by which every fact that can fit has been on one.
16. The summary names a sheet beside a fact exactly when that sheet's key tallies the fact.
17. With `--max-result N`, no cage of two or three cells, on any sheet or key, has a result above N.
18. Without `--size`, or where none of its sheets gave away over a third, a seed makes the same puzzles
    as it did at commit 882cfc3.
19. At size 3, a sheet for a fact of two different numbers gives away over a third only if every number
    of the pool that could join those two would do so too, or has no unused answer left.
20. A page that's replaced keeps its permissions.
21. The reason given for leaving a fact out is true.

## Other rules
- A cage has at most three cells. Only sums and products have three.
- A cage may have one cell, which shows its number and no operation. The maker avoids those.
- A double, such as 6 × 6, counts when it's the first step of a cage of three, as in 6 × 6 × 2. Any
  other fact counts only when a cage holds just its two numbers.
- A double doesn't count in a product that also has a 0, since the 0 gives the answer away.
- Any other reason but "no room was found" comes before the two that name the `--max-result`.
- On the first sheet, doubles give way to the other facts.
- 6 × 7 and 7 × 6 are one fact. A fact that's named twice is kept once.
- A table ends at 12, unless the teacher says otherwise.
- A square has from 2 to 12 whole numbers, each from 0 to 9999. A pool may have all 10,000.
- With `--size`, reasons are judged against the whole pool, on the keys and the summary, in what's
  printed and in refusing a lesson. A fact whose numbers merely weren't chosen gets "no room was found".
- With `--size` and `--max-result`, numbers can hold a double only if one of them keeps its cage within
  the limit. So a sheet may get a 1 for the sake of 7 × 7, or a 0 for 6 + 6.
- A mistake in `--size` or `--max-result` is reported before a lesson is refused for its facts.
- Numbers are chosen for the facts that have been on fewest sheets. The places that those don't need
  go to the smallest numbers of the pool, and to 0 last.
- If a sheet would give away over a third of its cells, other numbers are tried, with fewer facts if
  need be. If none of those does better, the sheet with the most facts is saved, with its warning.
- In rule 19, a sheet is for each of my facts that it has. But until every fact has had a turn, it's only
  for those that it brings in, so that rule 10 holds.
- The count of sheets never changes what's on them, so `--sheets all` and that count make the same.
- A number such as 000 is reported before any other mistake in `--numbers`. Other leading zeros, as in
  0050 or anywhere in `--facts`, are ignored.
- "No room was found" means that the search didn't fit the fact in. Enough sheets always will.
- A key lists what its own sheet left out. The command prints what every sheet left out.
- A lesson is refused if each of its facts has a reason other than "no room was found". The facts go
  to standard error, grouped by reason, and the exit code is 2.
- An unused answer comes before a better fit for the facts. Once every square has been used, any answer
  may come again, and a run that gets that far says once from which sheet they repeat.
- Squares that can hold no cage are used last, after the other squares of every choice of numbers. With
  `--facts 8/4 --numbers 4,5,7,8`, they're sheets 545 to 576, which show their whole answer.
- If more than a third of a sheet's cells are cages of one cell, that's said straight after its "Saved"
  line. The line suggests allowing + or x if neither is allowed. It suggests a higher `--max-result` if
  some two of that sheet's numbers can't be a cage within it, by any operation that's allowed or that the
  line suggests.
- An earlier run's pages are named, and never removed. They're each `sheet-K.svg` and `key-K.svg` whose
  K is digits with no leading zero and is above the count of sheets, in order of K, sheet before key.
  Last comes `summary.svg`, if this run saves none.
- After the sheets' own lines come the line on the summary, the facts that were left out, the line on
  repeats, the line on earlier pages, and last the seed.
- The summary writes "sheet 2" for one sheet and "sheets 2, 4" for several. It lists the facts that are
  on no sheet as a key does, without their answers.
- A link at a key's name gives way to a new page, with the usual permissions. A key that a killed run
  left missing (rule 13) comes back as a new page too.
- Two runs that save in one folder take turns, a whole run at a time.
- If a page can't be written, as on a full disk, the old sheet and key of that number stay as they were.
  So does the old summary, if it's the summary that can't be written, and the exit code is 1.
- A run that stops early leaves the old summary alone, so it may lie beside newer sheets. The seeds at
  their feet tell them apart. Rule 16 is about the summary's own run.
