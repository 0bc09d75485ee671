#!/bin/sh
# Tests the output and exit codes of the built program, $PROGRAM. It runs in an empty folder.
set -eu

# Runs a command, saves what it prints in the files out and err, and checks its exit code.
expect_exit() {
  expected_code=$1
  shift
  code=0
  "$@" > out 2> err || code=$?
  if [ "$code" != "$expected_code" ]; then
    echo "$*: expected exit code $expected_code, but got $code: $(cat err)"
    exit 1
  fi
}

expect_text() {
  grep -qF -- "$2" "$1" || { echo "expected '$2' in $1, but got: $(cat "$1")"; exit 1; }
}

printf 'beam 0 1 0 3 1 1\npost 1 0 0 1 1 3\nrail 0 0 1 1 3 1\n' > pinwheel
expect_exit 0 "$PROGRAM" pinwheel
expect_text out 'post at z=1, because post hides rail hides beam hides post'

printf 'a 0 0 0 2 2 2\nb 1 1 1 2 2 2\n' > collision
expect_exit 1 "$PROGRAM" collision
expect_text err 'line 2: b shares space with a on line 1'

expect_exit 2 "$PROGRAM" missing
expect_text err 'no such file or folder'

if [ -w /dev/full ]; then
  expect_exit 3 sh -c '"$0" pinwheel > /dev/full' "$PROGRAM"
  expect_text err 'the output is incomplete'
fi

expect_exit 0 "$PROGRAM" --help
expect_text out usage
