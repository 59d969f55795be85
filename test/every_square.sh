#!/bin/sh
# Four numbers have 576 squares, and a run uses them all before it repeats one.
set -eu
. "$(dirname "$0")/helpers.sh"

"$PROGRAM" --facts 6x,7x --numbers 6-9 --sheets 577 --seed 1 --out all > printed
expect_text printed 'These numbers have only 576 different answers, so answers repeat from sheet 577.'
test -f all/key-577.svg

# A key's answer is the centered text in its grid.
for number in $(seq 576); do
  sed -n "s|.*text-anchor='middle'.*>\\([6-9]\\)</text>|\\1|p" "all/key-$number.svg" | paste -s -d ' '
done > answers
test "$(wc -w < answers)" -eq $((576 * 16))
test "$(sort -u answers | wc -l)" -eq 576
