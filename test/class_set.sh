#!/bin/sh
# In the largest pool, 104 other numbers make a cage with 97 or 9991, and each has 12 squares.
set -eu

"$PROGRAM" --facts 9991/97 --numbers 0-9999 --size 3 --sheets 1249 --seed 1 --out class > printed
test "$(grep 'gives away' printed)" = 'Sheet 1249 gives away 5 of its 9 cells. Try allowing + or x.'
