#!/bin/sh
# Tests the output and exit codes of the built program, $PROGRAM. It runs in an empty folder.
set -eu

# Runs a command, saves what it prints in the files out and err, and checks its exit code.
expect_exit() {
  expected_code=$1
  shift
  code=0
  "$@" > out 2> err || code=$?
  if [ "$code" != "$expected_code" ]; then
    echo "$*: expected exit code $expected_code, but got $code: $(cat err)"
    exit 1
  fi
}

expect_text() {
  grep -qF -- "$2" "$1" || { echo "expected '$2' in $1, but got: $(cat "$1")"; exit 1; }
}

examples=$(dirname "$0")/../examples

expect_exit 0 "$PROGRAM" "$examples/charity.json"
expect_text out 'The plan holds'
expect_text out 'Storage runs out on'

# The same file always gives the same plan.
mv out first
expect_exit 0 "$PROGRAM" "$examples/charity.json"
diff first out

# Saving changes nothing in the report, and never replaces a file.
expect_exit 0 "$PROGRAM" "$examples/charity.json" --save july.json --on 2027-07-05
diff first out
expect_exit 2 "$PROGRAM" july.json --save july.json --on 2027-07-06
expect_exit 0 "$PROGRAM" july.json
expect_text out 'The plan holds from Mon 2027-07-05'
expect_exit 3 "$PROGRAM" july.json --save missing/new.json --on 2027-07-06
expect_text err "wasn't saved"

expect_exit 2 "$PROGRAM" missing
expect_text err 'no such file or folder'

expect_exit 0 "$PROGRAM" --help
expect_text out usage

# A report that can't be written mustn't look like a plan that holds.
if [ -w /dev/full ]; then
  expect_exit 3 sh -c '"$0" "$1" > /dev/full' "$PROGRAM" "$examples/small.json"
  expect_text err 'the output is incomplete'
fi
