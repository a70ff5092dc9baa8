#!/bin/sh
set -eu
# Tests the output and exit codes of the built program, $PROGRAM. It runs in an empty folder.

# Runs a command, saves what it prints in the files out and err, and checks its exit code.
expect_exit() {
  expected_code=$1
  shift
  code=0
  "$@" > out 2> err || code=$?
  if [ "$code" != "$expected_code" ]; then
    echo "$*: expected exit code $expected_code, but got $code: $(cat err)"
    exit 1
  fi
}

expect_text() {
  grep -qF -- "$2" "$1" || { echo "expected '$2' in $1, but got: $(cat "$1")"; exit 1; }
}

examples=$(dirname "$0")/../examples
expect_exit 0 "$PROGRAM" "$examples/rack-outage.json"
diff "$examples/rack-outage.out" out

# README.md's first scenario runs as it's shown.
readme=$(dirname "$0")/../README.md
sed -n '/^tmp\/main --log <</,/^END$/p' "$readme" | sed '1d;$d' > scenario.json
expect_exit 0 "$PROGRAM" --log < scenario.json
sed -n '/^```text$/,/^```$/p' "$readme" | sed '1d;$d' | diff - out

expect_exit 2 "$PROGRAM" missing
expect_text err 'no such file or folder'

expect_exit 0 "$PROGRAM" --help
expect_text out usage

if [ -w /dev/full ]; then
  expect_exit 3 sh -c '"$0" "$1" > /dev/full' "$PROGRAM" "$examples/rack-outage.json"
  expect_text err 'the output is incomplete'
fi
