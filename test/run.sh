#!/bin/sh
# Runs the built program, $PROGRAM, on the example plan.
set -eu

example="$(dirname "$0")/../example"

# Runs the program, saves what it prints in the files out and err, and checks its exit code.
expect_exit() {
  expected_code=$1
  shift
  code=0
  "$PROGRAM" "$@" > out 2> err || code=$?
  if [ "$code" != "$expected_code" ]; then
    echo "$*: expected exit code $expected_code, but got $code: $(cat err)"
    exit 1
  fi
}

expect_text() {
  grep -qF -- "$2" "$1" || { echo "expected '$2' in $1, but got: $(cat "$1")"; exit 1; }
}

expect_exit 1 "$example"
expect_text out 'G-NSAC BREAKS A LIMIT on NS302'
expect_text out 'Last chance: Weekly at LGW before NS301'

expect_exit 2 missing
expect_text err 'no such file or folder'

# A link to nothing isn't taken for a plan without hangars.
cp -R "$example" linked
ln -s moved.csv linked/hangars.csv
expect_exit 2 linked
expect_text err hangars.csv

expect_exit 0 --help
expect_text out usage
expect_text out '--margin MINUTES'
