#!/bin/sh
# Tests the output and exit codes of the built program, $PROGRAM. It runs in an empty folder.
set -eu

# Runs a command, saves what it prints in the files out and err, and checks its exit code.
expect_exit() {
  expected_code=$1
  shift
  code=0
  "$@" > out 2> err || code=$?
  if [ "$code" != "$expected_code" ]; then
    echo "$*: expected exit code $expected_code, but got $code: $(cat err)"
    exit 1
  fi
}

expect_text() {
  grep -qF -- "$2" "$1" || { echo "expected '$2' in $1, but got: $(cat "$1")"; exit 1; }
}

examples=$(dirname "$0")/../examples

expect_exit 0 "$PROGRAM" "$examples/trefoil.txt"
expect_text out 'After:  24 units, 12 rods'
expect_text out 'trefoil is knotted'

expect_exit 0 "$PROGRAM" "$examples/borromean-rings.txt"
expect_text out 'After:  36 units, 12 rods'
expect_text out 'Some or all of the loops are linked'

expect_exit 0 "$PROGRAM" --identify "$examples/borromean-rings.txt"
expect_text out 'held together: red green blue'

echo 'x+2 y+1 x-1 y-2 x-1 y+1' > in
expect_exit 1 "$PROGRAM" in
expect_text err 'loop touches itself at 1,0,0'

expect_exit 2 "$PROGRAM" missing
expect_text err 'no such file or folder'

expect_exit 101 sh -c '"$0" "$1" > /dev/full' "$PROGRAM" "$examples/two-rings.txt"
expect_text err "couldn't write its standard output"

expect_exit 0 "$PROGRAM" --help
expect_text out usage
