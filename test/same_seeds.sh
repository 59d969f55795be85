#!/bin/sh
# Without --size, or where no sheet gave away over a third, a seed still makes the same puzzles.
# Each checksum is from an earlier build, and covers what was printed and every page.
set -eu

expect_checksum() {
  expected=$1
  shift
  rm -rf pages
  "$PROGRAM" "$@" --out pages > printed
  found=$(LC_ALL=C; cat printed pages/* | cksum | cut -d ' ' -f 1)
  test "$found" = "$expected" || { echo "$*: the checksum is $found, not $expected"; exit 1; }
}

expect_checksum 925674627 --facts 6x,7x --numbers 3,4,6,7,8 --sheets 2 --seed 1
expect_checksum 269075121 --facts 5+,5-,6/3 --numbers 0,3,5,6 --sheets all --seed 2
expect_checksum 1930136670 --facts 7x,7/ --size 5 --sheets all --seed 1
expect_checksum 4109986983 --facts 7/ --numbers 0-84 --size 4 --sheets all --seed 3
expect_checksum 1981878560 --facts 6x6,7x7,8+8 --numbers 0,6-9 --size 3 --sheets 125 --seed 4
expect_checksum 2156576492 --facts 7x,7/ --size 5 --sheets all --max-result 144 --seed 1
expect_checksum 3796742871 --facts 6+,6- --size 3 --sheets all --max-result 15 --seed 5
expect_checksum 2458793238 --facts 63/9,56/8 --size 3 --sheets 24 --seed 1
expect_checksum 2424692264 --facts 63/9 --numbers 2,9,63 --sheets 13 --seed 1
