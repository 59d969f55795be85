# Notes

## Open questions
- **What if the only unused squares can hold no cage?** With division alone, a square may have no
  number beside one that divides it, as 32 of the 576 have for `--facts 8/4 --numbers 4,5,7,8`. Rule 11
  comes first, so those are handed out too, but last of all: sheets 545 to 576 show their whole answer,
  and the command says so. The alternative is to skip them, and repeat answers from sheet 545.
- **What if a run is killed, or the disk breaks, just as a sheet and its key go into place?** Two files
  can't be replaced in one step, so rule 13 can't be kept then. That one sheet, old or new, may be left
  with no key, though the run didn't say that it saved it. The alternative keeps the old key, but may
  leave it beside the new sheet.

## Rules that must always hold
1. Each puzzle has exactly one solution, and it's the one on the key.
2. That solution has each of my numbers once in every row and every column.
3. A puzzle uses only the operations that I allowed.
4. Subtraction and division cages have two cells, and division always comes out even.
5. Every cell is in one cage, and each cage is in one piece.
6. The key's tally is true, and each fact that I asked for is either in it or listed as left out. No
   fact is listed twice, or under the wrong heading.
7. The pupil's sheet shows the whole puzzle, and none of the answer but its cages of one cell.
8. Each puzzle can be solved without guessing, by the two rules in README.md.
9. The command lists just those of my facts that are on no sheet.
10. Each sheet has a fact of mine that no earlier sheet had, until all that can fit have had a turn.
11. No two sheets of a run have the same answer while some square of my numbers is still unused.
12. A lesson is refused for its facts only if no puzzle could have any of them, and then nothing on the
    disk changes.
13. A run changes or removes no file but the sheets and keys that it says it saved.

## Other rules
- A cage has at most three cells. Only sums and products have three.
- A cage may have one cell, which shows its number and no operation. The maker avoids those.
- A double, such as 6 × 6, counts when it's the first step of a cage of three, as in 6 × 6 × 2. Any
  other fact counts only when a cage holds just its two numbers.
- A double doesn't count in a product that also has a 0, since the 0 gives the answer away.
- On the first sheet, doubles give way to the other facts.
- 6 × 7 and 7 × 6 are one fact. A fact that's named twice is kept once.
- A table ends at 12, unless the teacher says otherwise.
- A square has from 2 to 12 whole numbers, each from 0 to 9999.
- Every comma parts two numbers, so `--numbers 500,1,000` is 500, 1 and 0.
- A key whose lists don't fit is made longer than the paper.
- "No room was found" means that the search didn't fit the fact in. Enough sheets always will.
- A key lists what its own sheet left out. The command prints what every sheet left out.
- A lesson is refused if each of its facts has a reason other than "no room was found". The facts go
  to standard error, grouped by reason, and the exit code is 2.
- An unused answer comes before a better fit for the facts. Once every square has been used, any answer
  may come again, and a run that gets that far says once from which sheet they repeat.
- If more than a third of a sheet's cells are cages of one cell, that's said straight after its "Saved"
  line. The line suggests allowing + or x if neither is allowed.
- An earlier run's pages are named, and never removed. They're each `sheet-K.svg` and `key-K.svg` whose
  K is digits with no leading zero and is above the count of sheets, in order of K, sheet before key.
- After the sheets' own lines come the facts that were left out, the line on repeats, the line on
  earlier pages, and last the seed.
- If a page can't be written, as on a full disk, the old sheet and key of that number stay as they were.
