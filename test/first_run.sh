#!/bin/sh
# What a new teacher tries first.
set -eu
. "$(dirname "$0")/helpers.sh"

"$PROGRAM" --help > printed
expect_text printed '--facts LIST'

"$PROGRAM" --facts 6x,7x --numbers 3,4,6,7,8 --sheets 2 --seed 1 --out week3 > printed
expect_files week3 key-1.svg key-2.svg sheet-1.svg sheet-2.svg
expect_text printed "6 × 1, 6 × 2, 6 × 5,"
expect_text week3/sheet-1.svg 'Write 3, 4, 6, 7 and 8 once in every row and every column.'
expect_text week3/key-1.svg '6 × 7 = 42'
