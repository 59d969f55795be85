#!/bin/sh
# What a new teacher tries first.
set -eu
. "$(dirname "$0")/helpers.sh"

"$PROGRAM" --help > printed
expect_text printed '--facts LIST'

# This is the first example in README.md.
"$PROGRAM" --facts 6x,7x --size 5 --sheets all --seed 1 --out week1 > printed
diff - printed <<'END'
Saved sheet-1.svg and key-1.svg, with 7 of your 23 facts.
Saved sheet-2.svg and key-2.svg, with 8 of your 23 facts.
Saved sheet-3.svg and key-3.svg, with 7 of your 23 facts.
Saved sheet-4.svg and key-4.svg, with 8 of your 23 facts.
Saved summary.svg. Together the sheets have 23 of your 23 facts.
To make the same puzzles again, use --seed 1.
END

"$PROGRAM" --facts 6x,7x --numbers 3,4,6,7,8 --sheets 2 --seed 1 --out week3 > printed
expect_files week3 key-1.svg key-2.svg sheet-1.svg sheet-2.svg
expect_text printed "6 × 1, 6 × 2, 6 × 5,"
expect_text week3/sheet-1.svg 'Write 3, 4, 6, 7 and 8 once in every row and every column.'
expect_text week3/key-1.svg '6 × 7 = 42'
