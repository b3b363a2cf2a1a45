#!/bin/sh
# Tests the output and exit codes of the built program, $PROGRAM. It runs in an empty folder.
set -eu

# Runs a command, saves what it prints in the files out and err, and checks its exit code.
expect_exit() {
  expected_code=$1
  shift
  code=0
  "$@" > out 2> err || code=$?
  if [ "$code" != "$expected_code" ]; then
    echo "$*: expected exit code $expected_code, but got $code: $(cat err)"
    exit 1
  fi
}

expect_text() {
  grep -qF -- "$2" "$1" || { echo "expected '$2' in $1, but got: $(cat "$1")"; exit 1; }
}

cp "$(dirname "$0")/../examples/shaft.json" .
expect_exit 0 "$PROGRAM" shaft.json
expect_text out 'Change quote: EUR 640.00'

expect_exit 0 "$PROGRAM" --json < shaft.json
expect_text out '"total": 640.00'

echo '{}' > empty.json
expect_exit 1 "$PROGRAM" empty.json
expect_text err blank_cost

expect_exit 2 "$PROGRAM" missing
expect_text err 'no such file or folder'

# Writing to this device fails as it does on a full disk. Not every system has one.
if [ -c /dev/full ]; then
  expect_exit 3 sh -c '"$PROGRAM" shaft.json > /dev/full'
  expect_text err 'the output is incomplete'
fi

expect_exit 0 "$PROGRAM" --help
expect_text out usage
