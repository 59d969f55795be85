#!/bin/sh
# Links and permissions at the pages' names, on a real disk. Each check makes its own folder.
set -eu
. "$(dirname "$0")/helpers.sh"
umask 022

# A link at a sheet's name is refused, and neither the file behind it nor the old key changes.
mkdir sheet_link
echo mine > sheet_link/notes.txt
echo old > sheet_link/key-1.svg
ln -s notes.txt sheet_link/sheet-1.svg
if "$PROGRAM" --facts 6x7 --numbers 6,7 --out sheet_link 2> printed; then exit 1; fi
test "$(cat sheet_link/notes.txt)" = mine
test "$(cat sheet_link/key-1.svg)" = old

# A link at the summary's name is refused, and the file behind it, in another folder, doesn't change.
"$PROGRAM" --facts 6x7 --numbers 6,7 --out summary_link > printed
mkdir elsewhere
echo mine > elsewhere/notes.txt
ln -s ../elsewhere/notes.txt summary_link/summary.svg
if "$PROGRAM" --facts 6x7 --size 3 --out summary_link > printed 2>&1; then exit 1; fi
test "$(cat summary_link/summary.svg)" = mine

# A link at a key's name gives way to a new page, and the file behind it doesn't change.
mkdir key_link
echo mine > key_link/notes.txt
ln -s notes.txt key_link/key-1.svg
"$PROGRAM" --facts 6x7 --numbers 6,7 --out key_link > printed
test "$(cat key_link/notes.txt)" = mine
expect_mode key_link/key-1.svg -rw-r--r--

# A private key stays private.
"$PROGRAM" --facts 6x7 --numbers 6,7 --seed 1 --out private > printed
chmod 600 private/key-1.svg
"$PROGRAM" --facts 6x7 --numbers 6,7 --seed 2 --out private > printed
expect_text private/key-1.svg 'seed 2'
expect_mode private/key-1.svg -rw-------
