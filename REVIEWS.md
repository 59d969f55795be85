# Reviews

## 2027-01-07, at bf59e34 (after `--max-result`)

**No bug found.**

### What was tried
- 3,000 random lessons through the built program, about four in five with `--max-result`, often at or
  just beside a fact's answer. 1,922 were saved, with 21,037 sheets, and the rest were rightly refused.
  A checker written for this review solved each sheet from its SVG by README's two rules. It compared
  the key, limit, operations, tally, shading, reasons, summary, warnings and repeats. All agreed.
- The ticket's lesson on 600 seeds: always 23 of 24 facts, and no sheet gave away over a third.
- 600 ordinary table lessons at sizes 3 to 8. `--sheets all` always made the same as its count did. The
  150 with no limit matched the build from before the ticket, byte for byte.
- Squares of 5 to 12 in which just one pair of numbers makes a cage, for every place of that pair. Pools
  of 10,000, tables to 9999, and runs that use up every square. None hung. The slowest took 18 s, for
  1,800 sheets.
- Odd values of `--max-result`, `--facts`, `--seed`, `--out` and `--title`. Links, folders and a pipe at
  a page's name, four runs at once in one folder, and runs killed partway. No other file was harmed.
- The largest sheets and keys, rendered in a browser, and long pages printed to PDF.

### For the owner to decide
These all do what README.md or NOTES.md says, but could trip up a teacher.
1. **A double whose answer is within the limit can be said to need more** (the open question in
   NOTES.md). It hits the usual limits. For sums to 10, `--facts 5+ --size 5 --sheets all --max-result 10`
   lists 5 + 5 as "needs a result above 10". `--facts 6x6 --numbers 6-9 --max-result 144` is refused with
   "6 × 6 (needs a result above 144)". That points to raising the limit, and nothing printed says that a
   0 (for a sum) or a 1 (for a product) among the numbers would do. Should it have its own reason?
2. **The advice on giving cells away ignores the limit.** `--facts 9-6 --numbers 6,9,20,40 --max-result 3
   --seed 1` says "gives away 10 of its 16 cells. Try allowing + or x." Allowing both still gives away
   10, since no sum or product is within 3. Should the line mention `--max-result`?
3. **A thousands comma is misread without a word.** `--facts 2x3 --numbers 500,1,000,2,3` saves a sheet
   of 0, 1, 2, 3 and 500. Should a number such as `000` be refused?
4. **A long summary or key outgrows the paper, and nothing says so.** Four tables are enough:
   `--facts 1x,2x,3x,4x --size 5 --sheets all --seed 1` makes a summary 305 mm long. Chromium prints such
   a page on two sheets of paper. Should it use columns, or warn?

## 2027-01-07, at 473c58e (a second look at the same code)

**One bug found.**

### Bug: a class set of 3 × 3 sheets gives most of its cells away, though other numbers wouldn't
- **Input:** `--facts 63/9 --size 3 --sheets 30 --seed 1 --out week`. Seeds 1 to 30 all do it, and
  `--sheets 13` is enough.
- **Right answer:** no sheet gives away over a third of its cells. README.md says "If a sheet would give
  away over a third of its cells, it gets other numbers", unless the pool leaves no way, and NOTES.md
  says that other numbers are tried. This pool has 1, 3 and 7 to go with 9 and 63. Each of those choices
  makes 12 sheets with no warning (try `--numbers 7,9,63 --sheets 12`), so there are 36 to be had.
- **What it did:** sheets 1 to 12 have 1, 9, 63. Sheets 13 to 24 have 2, 9, 63, and each "gives away 5 of
  its 9 cells. Try allowing + or x." Sheets 25 to 30 then have 3, 9, 63, with no warning, and 7 is never
  used. So 12 pupils of 30 get a sheet that shows over half of its answer.
- **How far it goes:** with the same options, 68 of the 121 division facts from 4 ÷ 2 to 144 ÷ 12 get
  such sheets. For 63 of them, an unused third number of the pool makes 12 sheets with no warning. A
  larger pool doesn't help: `--facts 77/7 --size 3 --sheets 30 --numbers 1-100 --seed 1` has 18 such
  sheets, with 2 and 3, and never uses 11. The puzzles are still right, and the warning is printed.

### What else was tried
- The `--size` ticket's three lessons, on 400, 400 and 100 seeds. All kept their promises.
- 700 random lessons with `--size`, and about 1,700 runs, mostly of division, for avoidable
  giveaways, sheets with none of the facts, and time. No sheet was without a fact.
- Sizes 9 to 12 under low limits, and all 48 tables at once, down to squares of two and three numbers.
  None hung or panicked. The slowest took about 5 s a sheet.
- A folder that's renamed or replaced during a run, or is inside another run's. Hard links, private
  pages, a full standard output, and names and titles that aren't UTF-8. No other file was harmed.

### For the owner to decide
5. **A private key is opened to everyone when it's replaced.** Save a lesson, `chmod 600` its pages, and
   run it again with a umask of 022. The pupil's sheet stays 600, but the key, which has the answers,
   becomes 644 without a word. That matters in a folder that pupils can read. Should a key keep its
   permissions too?
6. **Under a very low limit, even a first sheet may give much away when it needn't.** `--facts 14/7
   --size 5 --max-result 2 --seed 1` gives away 11 of 25 cells with 1, 2, 3, 7, 14. Seeds 2 to 30 choose
   1, 2, 4, 7, 14, with no warning. NOTES.md allows that, but README.md says that the sheet "gets other
   numbers". Should it search longer, or promise less?
