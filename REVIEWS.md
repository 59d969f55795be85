# Reviews

## 2027-01-07, at bf59e34 (after `--max-result`)

**No bug found.**

### What was tried
- 3,000 random lessons through the built program, about four in five with `--max-result`, often at or
  just beside a fact's answer. 1,922 were saved, with 21,037 sheets, and the rest were rightly refused.
  A checker written for this review solved each sheet from its SVG by README's two rules. It compared
  the key, limit, operations, tally, shading, reasons, summary, warnings and repeats. All agreed.
- The ticket's lesson on 600 seeds: always 23 of 24 facts, and no sheet gave away over a third.
- 600 ordinary table lessons at sizes 3 to 8. `--sheets all` always made the same as its count did. The
  150 with no limit matched the build from before the ticket, byte for byte.
- Squares of 5 to 12 in which just one pair of numbers makes a cage, for every place of that pair. Pools
  of 10,000, tables to 9999, and runs that use up every square. None hung. The slowest took 18 s, for
  1,800 sheets.
- Odd values of `--max-result`, `--facts`, `--seed`, `--out` and `--title`. Links, folders and a pipe at
  a page's name, four runs at once in one folder, and runs killed partway. No other file was harmed.
- The largest sheets and keys, rendered in a browser, and long pages printed to PDF.

### For the owner to decide
These all do what README.md or NOTES.md says, but could trip up a teacher.
1. **A double whose answer is within the limit can be said to need more** (the open question in
   NOTES.md). It hits the usual limits. For sums to 10, `--facts 5+ --size 5 --sheets all --max-result 10`
   lists 5 + 5 as "needs a result above 10". `--facts 6x6 --numbers 6-9 --max-result 144` is refused with
   "6 × 6 (needs a result above 144)". That points to raising the limit, and nothing printed says that a
   0 (for a sum) or a 1 (for a product) among the numbers would do. Should it have its own reason?
2. **The advice on giving cells away ignores the limit.** `--facts 9-6 --numbers 6,9,20,40 --max-result 3
   --seed 1` says "gives away 10 of its 16 cells. Try allowing + or x." Allowing both still gives away
   10, since no sum or product is within 3. Should the line mention `--max-result`?
3. **A thousands comma is misread without a word.** `--facts 2x3 --numbers 500,1,000,2,3` saves a sheet
   of 0, 1, 2, 3 and 500. Should a number such as `000` be refused?
4. **A long summary or key outgrows the paper, and nothing says so.** Four tables are enough:
   `--facts 1x,2x,3x,4x --size 5 --sheets all --seed 1` makes a summary 305 mm long. Chromium prints such
   a page on two sheets of paper. Should it use columns, or warn?
