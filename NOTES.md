# Notes

## Open questions
- **May a cage have one cell?** The spec labels each cage with a result and an operation, but some
  squares can't have one solution that way (say, division alone with 2, 3, 6 and 7). So a cell may
  stand alone and show its number, with no operation. The maker avoids those, but with division alone
  they can be most of the sheet: `--facts 42/6 --numbers 5-8,42` gives away 15 of 25 cells, with no
  warning. The alternative is to warn, or to refuse such a lesson.
- **How does a cage exercise 6 × 6?** Two cells side by side never hold the same number. So a double
  counts when it's the first step of a cage of three, as in 6 × 6 × 2. Any other fact counts only
  when a cage holds just its two numbers.
- **Where does a times table end?** At 12, unless the teacher says otherwise.
- **How small is "a small set of numbers"?** From 2 to 12 whole numbers, each from 0 to 9999, which
  is what fits on a page.
- **Should a run clear away an earlier run's pages?** Those with higher numbers are left in the
  folder, with no warning. So one sheet saved over last week's three leaves two of last week's to be
  printed with it. The alternative is to warn, or to remove them.
- **Must the sheets of a run differ?** A good fit for the facts comes first, so small squares repeat.
  Thirty sheets of `--facts 6x,7x --numbers 6-9 --seed 1` have 24 puzzles and 16 answers, though
  there are 576 squares. The alternative is sheets that all differ, with fewer of the facts.
- **Should a lesson be refused if none of its facts can fit?** Its sheets are made and saved, and the
  command says "0 of your 12 facts" and succeeds.
- **What does `--numbers 500,1,000` mean?** Every comma parts two numbers, so it's 500, 1 and 0. The
  alternative is to refuse a number that starts with 0, which still wouldn't catch 1,500.
- **May a key be longer than the paper?** If its lists don't fit, the page is made longer, as for all
  the times and division tables in a square of twelve. A browser prints the rest on a second page,
  and may break it through a line. The alternative is to save a second page.

## Rules that must always hold
1. Each puzzle has exactly one solution, and it's the one on the key.
2. That solution has each of my numbers once in every row and every column.
3. A puzzle uses only the operations that I allowed.
4. Subtraction and division cages have two cells, and division always comes out even.
5. Every cell is in one cage, and each cage is in one piece.
6. The key's tally is true, and each fact that I asked for is either in it or listed as left out. No
   fact is listed twice, or under the wrong heading.
7. The pupil's sheet shows the whole puzzle, and none of the answer but its cages of one cell.
8. Each puzzle can be solved without guessing, by the two rules in README.md.
9. The command lists just those of my facts that are on no sheet.
10. Each sheet has a fact of mine that no earlier sheet had, until all that can fit have had a turn.

## Other rules
- A cage has at most three cells. Only sums and products have three.
- 6 × 7 and 7 × 6 are one fact. A fact that's named twice is kept once.
- A double doesn't count in a product that also has a 0, since the 0 gives the answer away.
- On the first sheet, doubles give way to the other facts.
- "No room was found" means that the search didn't fit the fact in. Enough sheets always will.
- A key lists what its own sheet left out. The command prints what every sheet left out.
- A lesson that allows no cage at all (division alone, with no number that divides another) is refused.
- If a sheet can't be saved, the earlier sheet of that name may be left with no key.
