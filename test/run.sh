#!/bin/sh
# Tests the output and exit codes of the built program, $PROGRAM. It runs in an empty folder.
set -eu

# Runs a command, saves what it prints in the files out and err, and checks its exit code.
expect_exit() {
  expected_code=$1
  shift
  code=0
  "$@" > out 2> err || code=$?
  if [ "$code" != "$expected_code" ]; then
    echo "$*: expected exit code $expected_code, but got $code: $(cat err)"
    exit 1
  fi
}

expect_text() {
  grep -qF -- "$2" "$1" || { echo "expected '$2' in $1, but got: $(cat "$1")"; exit 1; }
}

echo '{"kind":"read","title":"달빛 12화"}' > events
expect_exit 0 "$PROGRAM" < events
expect_text out '{"title":"달빛 12화","low":1,"high":1,"lead":"certain"}'

echo 'not an event' > bad
expect_exit 1 "$PROGRAM" < bad
expect_text err 'line 1:'

expect_exit 2 "$PROGRAM" < .
expect_text err "can't read events"

expect_exit 0 "$PROGRAM" --publish cat < events
expect_text out '"final":true'

expect_exit 3 "$PROGRAM" --publish ./missing < events
expect_text err "can't publish"

expect_exit 3 "$PROGRAM" --publish false < .
expect_text err "can't read events"
expect_text err "can't publish a chart: false exited with 1"

expect_exit 0 "$PROGRAM" --help
expect_text out usage
