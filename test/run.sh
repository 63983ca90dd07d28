#!/bin/sh
# Runs the built program, $PROGRAM, on README.md's example, and checks each exit code.
set -eu

expect_exit() {
  expected=$1
  shift
  code=0
  "$PROGRAM" "$@" > out 2> err || code=$?
  [ "$code" = "$expected" ] || { echo "$*: exit code $code, not $expected: $(cat err)"; exit 1; }
}

expect_line() {
  grep -qxF -- "$2" "$1" || { echo "expected '$2', but got: $(cat "$1")"; exit 1; }
}

project=$(dirname "$0")/..
cp -R "$project/example" example

# Compares the last output with the indented block that README.md shows under this command.
expect_as_shown() {
  awk -v prompt="    \$ tmp/main $1" '
    $0 == prompt { is_in_block = 1; next }
    /^[^ ]/ { is_in_block = 0 }
    is_in_block { print substr($0, 5) }' "$project/README.md" | sed '$d' | diff - out
}

expect_exit 0 fit example
expect_as_shown 'fit example'
expect_line out 'rose cream  retinol          25           989   111.2      ×4.29  1.000  good'

expect_exit 1 report example
expect_as_shown 'report example'
expect_line out '  Days left: 743, limited by scent, which lost most on leg 3 (Jebel Ali dock)'
expect_line out 'Lots to hold: LB-207'
expect_line out 'Lots to retest: RC-101'

if [ -w /dev/full ]; then
  for command in 'report example' 'report example --csv' 'fit example'; do
    code=0
    "$PROGRAM" $command > /dev/full 2> err || code=$?
    [ "$code" = 3 ] || { echo "$command: lost output gave exit code $code"; exit 1; }
  done
fi

# This pipe's only reader has closed it before the program starts.
mkfifo pipe
code=0
(exec 3<> pipe 4> pipe 3<&-; exec "$PROGRAM" report example >&4) || code=$?
[ "$code" = 141 ] || { echo "a closed pipe gave exit code $code"; exit 1; }

rm example/logs/box-22.csv
expect_exit 2 report example
expect_line err 'shelflife: example/logs/box-22.csv: no such file or folder'
[ ! -s out ]
