#!/bin/sh
# The largest squares, pools and tables that the options allow.
set -eu
. "$(dirname "$0")/helpers.sh"

# The largest square, with the largest numbers.
"$PROGRAM" --facts 9998x9999,9999-9990 --numbers 9988-9999 --seed 1 --out large > printed
expect_text printed 'with 2 of your 2 facts'
expect_text large/key-1.svg '9998 × 9999 = 99970002'

# The largest pool, whose spare places still go to small numbers.
"$PROGRAM" --facts 7x8 --numbers 0-9999 --size 5 --sheets all --seed 1 --out pool > printed
expect_files pool key-1.svg sheet-1.svg summary.svg
expect_text pool/summary.svg '>Sheet 1: 1, 2, 3, 7, 8<'

# The longest table, at the largest size.
"$PROGRAM" --facts 1x --up-to 9999 --size 12 --sheets 2 --seed 1 --out long > printed
expect_text printed 'Saved summary.svg. Together the sheets have 22 of your 9999 facts.'

# The largest pool and size, under a largest result that leaves a double just one third number.
"$PROGRAM" --facts 6+6,6+7 --numbers 0-9999 --size 12 --sheets all --max-result 12 --seed 1 \
  --out low > printed
expect_text printed '6 + 7 (needs a result above 12)'
expect_text low/summary.svg '6 + 6 = 12: sheet 1'
test "$(sed -n 's|.*>\([0-9]*\)+</text>|\1|p' low/*.svg | sort -n | tail -1)" -eq 12

# Only one pair of these twelve numbers makes a cage that's small enough.
"$PROGRAM" --facts 2x3 --numbers 2-13 --max-result 6 --seed 1 --out sparse > printed
expect_text printed 'with 1 of your 1 facts'
