#!/bin/sh
# Tests the output and exit codes of the built program, $PROGRAM. It runs in an empty folder.
set -eu

# Runs a command, saves what it prints in the files out and err, and checks its exit code.
expect_exit() {
  expected_code=$1
  shift
  code=0
  "$@" > out 2> err || code=$?
  if [ "$code" != "$expected_code" ]; then
    echo "$*: expected exit code $expected_code, but got $code: $(cat err)"
    exit 1
  fi
}

expect_text() {
  grep -qF -- "$2" "$1" || { echo "expected '$2' in $1, but got: $(cat "$1")"; exit 1; }
}

example=$(dirname "$0")/../example
debrief() {
  "$PROGRAM" "$1" --airfield "$example/airfield.json" --limits "$example/school.json"
}

expect_exit 0 debrief "$example/lesson.csv"
diff "$example/debrief.txt" out

# The example lesson 1,500 times over, with a reposition in between, is about a million rows.
awk -F, -v OFS=, '
  NR == 1 { print; next }
  { rows[++count] = $0 }
  END {
    for (copy = 0; copy < 1500; copy++) {
      print copy * 1000 ",,,,,,reposition"
      for (row = 1; row <= count; row++) {
        $0 = rows[row]
        $1 = sprintf("%.2f", $1 + copy * 1000)
        print
      }
    }
  }' "$example/lesson.csv" > long.csv
expect_exit 0 debrief long.csv
expect_text out '4,500 attempts: 1,500 full stop, 1,500 touch-and-go, 1,500 climb away'
expect_text out '3,000 complete circuits'

expect_exit 2 debrief missing
expect_text err 'no such file or folder'

expect_exit 0 "$PROGRAM" --help
expect_text out usage
