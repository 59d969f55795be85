#!/bin/sh
# Runs the built program, $PROGRAM, in an empty folder.
set -eu

expect_text() {
  grep -qF -- "$2" "$1" || { echo "expected '$2' in $1"; exit 1; }
}

"$PROGRAM" --facts 6x,7x --numbers 3,4,6,7,8 --sheets 2 --seed 1 --out week3 > printed
test "$(ls week3 | tr '\n' ' ')" = 'key-1.svg key-2.svg sheet-1.svg sheet-2.svg '
expect_text printed "6 × 1, 6 × 2, 6 × 5,"
expect_text week3/sheet-1.svg 'Write 3, 4, 6, 7 and 8 once in every row and every column.'
expect_text week3/key-1.svg '6 × 7 = 42'

# The largest square, with the largest numbers.
"$PROGRAM" --facts 9998x9999,9999-9990 --numbers 9988-9999 --seed 1 --out large > printed
expect_text printed 'with 2 of your 2 facts'
expect_text large/key-1.svg '9998 × 9999 = 99970002'

# Four numbers have 576 squares. A key's answer is the centered text in its grid.
"$PROGRAM" --facts 6x,7x --numbers 6-9 --sheets 577 --seed 1 --out all > printed
expect_text printed 'These numbers have only 576 different answers, so answers repeat from sheet 577.'
test -f all/key-577.svg
for number in $(seq 576); do
  sed -n "s|.*text-anchor='middle'.*>\\([6-9]\\)</text>|\\1|p" "all/key-$number.svg" | paste -s -d ' '
done > answers
test "$(wc -w < answers)" -eq $((576 * 16))
test "$(sort -u answers | wc -l)" -eq 576

# The largest pool, whose spare places still go to small numbers.
"$PROGRAM" --facts 7x8 --numbers 0-9999 --size 5 --sheets all --seed 1 --out pool > printed
test "$(ls pool | tr '\n' ' ')" = 'key-1.svg sheet-1.svg summary.svg '
expect_text pool/summary.svg '>Sheet 1: 1, 2, 3, 7, 8<'

# The longest table, at the largest size.
"$PROGRAM" --facts 1x --up-to 9999 --size 12 --sheets 2 --seed 1 --out long > printed
expect_text printed 'Saved summary.svg. Together the sheets have 22 of your 9999 facts.'

# The largest pool and size, under a largest result that leaves a double just one third number.
"$PROGRAM" --facts 6+6,6+7 --numbers 0-9999 --size 12 --sheets all --max-result 12 --seed 1 \
  --out low > printed
expect_text printed '6 + 7 (needs a result above 12)'
expect_text low/summary.svg '6 + 6 = 12: sheet 1'
test "$(sed -n 's|.*>\([0-9]*\)+</text>|\1|p' low/*.svg | sort -n | tail -1)" -eq 12

# Only one pair of these twelve numbers makes a cage that's small enough.
"$PROGRAM" --facts 2x3 --numbers 2-13 --max-result 6 --seed 1 --out sparse > printed
expect_text printed 'with 1 of your 1 facts'

# A link at a sheet's name is refused, and neither the file behind it nor the old key changes.
mkdir linked
echo mine > linked/notes.txt
echo old > linked/key-1.svg
ln -s notes.txt linked/sheet-1.svg
if "$PROGRAM" --facts 6x7 --numbers 6,7 --out linked 2> printed; then exit 1; fi
test "$(cat linked/notes.txt linked/key-1.svg | tr '\n' ' ')" = 'mine old '

# So is a link at the summary's name.
ln -s ../linked/notes.txt week3/summary.svg
if "$PROGRAM" --facts 6x7 --size 3 --out week3 > printed 2>&1; then exit 1; fi
test "$(cat week3/summary.svg)" = mine

# A link at a key's name gives way to a new page, and the file behind it doesn't change.
umask 022
rm linked/sheet-1.svg
ln -sf notes.txt linked/key-1.svg
"$PROGRAM" --facts 6x7 --numbers 6,7 --out linked > printed
test "$(cat linked/notes.txt)" = mine
test "$(ls -l linked/key-1.svg | cut -c 1-10)" = -rw-r--r--

# A private key stays private.
chmod 600 linked/key-1.svg
"$PROGRAM" --facts 6x7 --numbers 6,7 --seed 2 --out linked > printed
expect_text linked/key-1.svg 'seed 2'
test "$(ls -l linked/key-1.svg | cut -c 1-10)" = -rw-------

"$PROGRAM" --help > printed
expect_text printed '--facts LIST'
