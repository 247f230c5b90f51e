#!/bin/sh
# Tests the output and exit codes of the built program, $PROGRAM. It runs in an empty folder.
set -eu

# Runs a command, saves what it prints in the files out and err, and checks its exit code.
expect_exit() {
  expected_code=$1
  shift
  code=0
  "$@" > out 2> err || code=$?
  if [ "$code" != "$expected_code" ]; then
    echo "$*: expected exit code $expected_code, but got $code: $(cat err)"
    exit 1
  fi
}

expect_text() {
  grep -qF -- "$2" "$1" || { echo "expected '$2' in $1, but got: $(cat "$1")"; exit 1; }
}

example="$(dirname "$0")/../example"

expect_exit 0 "$PROGRAM" "$example" --title "The Salt Road" -o chart.svg
expect_text chart.svg '5.5 shooting days behind'
expect_text chart.svg '$66,385.60 over budget'
expect_text chart.svg ' accrued<'
expect_text chart.svg 'Likely wrap 10 Nov'
expect_text chart.svg 'with 1.3 days to make up'
expect_text chart.svg '$1,084,886 to $1,226,508'
if grep -F 'understated' chart.svg; then exit 1; fi

expect_exit 0 "$PROGRAM" "$example" --format scenes -o scenes.csv
expect_text scenes.csv 'Storm at sea'

# Of the crew's 15 days, 10 are billed at 100 over the rate, and 5 are accrued.
expect_exit 0 "$PROGRAM" "$example" --format rentals
expect_text out 'Grip crew,25000.00,25,15,10,14933.12,11000.00,0.00,5000.00,66.88,1000.00'

expect_exit 2 "$PROGRAM" missing
expect_text err 'no such file or folder'

expect_exit 0 "$PROGRAM" --help
expect_text out usage
