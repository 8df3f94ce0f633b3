#!/bin/sh
# Tests the output and exit codes of the built program, $PROGRAM. It runs in an empty folder.
set -eu

# Runs a command, saves what it prints in the files out and err, and checks its exit code.
expect_exit() {
  expected_code=$1
  shift
  code=0
  "$@" > out 2> err || code=$?
  if [ "$code" != "$expected_code" ]; then
    echo "$*: expected exit code $expected_code, but got $code: $(cat err)"
    exit 1
  fi
}

expect_text() {
  grep -qF -- "$2" "$1" || { echo "expected '$2' in $1, but got: $(cat "$1")"; exit 1; }
}

cp -r "$(dirname "$0")/../example" example
expect_exit 1 "$PROGRAM" example --source Tank
expect_text out '8 to flush, 1 already flushed, 1 left'
expect_text err '1 pipe is left unflushed'

cp -r example flushed_quarry
sed '/^Quarry/s/$/yes/' example/pipes.csv > flushed_quarry/pipes.csv
expect_exit 0 "$PROGRAM" --source Tank --speed 3 flushed_quarry
expect_text out '8 to flush, 2 already flushed, 0 left'

expect_exit 3 sh -c '"$PROGRAM" example --source Tank > /dev/full'

expect_exit 2 "$PROGRAM" missing --source Tank
expect_text err 'no such file or folder'

expect_exit 0 "$PROGRAM" --help
expect_text out usage
