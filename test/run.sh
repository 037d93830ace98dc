#!/bin/sh
# Tests the output and exit codes of the built program, $PROGRAM. It runs in an empty folder.
set -eu
example=$(dirname "$0")/../example

# Runs a command, saves what it prints in the files out and err, and checks its exit code.
expect_exit() {
  expected_code=$1
  shift
  code=0
  "$@" > out 2> err || code=$?
  if [ "$code" != "$expected_code" ]; then
    echo "$*: expected exit code $expected_code, but got $code: $(cat err)"
    exit 1
  fi
}

expect_text() {
  grep -qF -- "$2" "$1" || { echo "expected '$2' in $1, but got: $(cat "$1")"; exit 1; }
}

expect_exit 0 "$PROGRAM" "$example/standard.json" "$example/readings.csv" \
  --calibration "$example/calibration.csv"
diff "$example/report.txt" out

expect_exit 0 "$PROGRAM" "$example/standard.json" "$example/readings.csv" \
  --calibration "$example/calibration.csv" --csv
diff "$example/report.csv" out

expect_exit 0 "$PROGRAM" "$example/standard.json" "$example/neighborhood-readings.csv" \
  --neighborhoods "$example/neighborhoods.csv"
diff "$example/neighborhood-report.txt" out

expect_exit 1 "$PROGRAM" "$example/standard.json" "$example/calibration.csv"
expect_text err 'no column named time'

expect_exit 2 "$PROGRAM" "$example/standard.json" missing
expect_text err 'no such file or folder'

# A report that's cut short mustn't pass for a whole one.
if [ -w /dev/full ]; then
  expect_exit 3 sh -c '"$@" > /dev/full' sh "$PROGRAM" "$example/standard.json" "$example/readings.csv"
  expect_text err 'the output is incomplete'
  expect_exit 3 sh -c '"$@" > /dev/full' sh "$PROGRAM" "$example/standard.json" "$example/readings.csv" --csv
  expect_text err 'the output is incomplete'
fi

expect_exit 0 "$PROGRAM" --help
expect_text out usage
