# Helpers for the scripts here. Each script runs the built program, $PROGRAM, in an empty folder.

expect_text() {
  grep -qF -- "$2" "$1" || { echo "expected '$2' in $1"; exit 1; }
}

# Expects a folder to hold just these files, in this order.
expect_files() {
  folder=$1
  shift
  found=$(ls "$folder" | paste -s -d ' ')
  test "$found" = "$*" || { echo "expected '$*' in $folder, not '$found'"; exit 1; }
}

expect_mode() {
  found=$(ls -l "$1" | cut -c 1-10)
  test "$found" = "$2" || { echo "expected $1 to be $2, not $found"; exit 1; }
}
