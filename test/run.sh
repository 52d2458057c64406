#!/bin/sh
# Tests the output and exit codes of the built program, $PROGRAM. It runs in an empty folder.
set -eu

# Runs a command, saves what it prints in the files out and err, and checks its exit code.
expect_exit() {
  expected_code=$1
  shift
  code=0
  "$@" > out 2> err || code=$?
  if [ "$code" != "$expected_code" ]; then
    echo "$*: expected exit code $expected_code, but got $code: $(cat err)"
    exit 1
  fi
}

expect_text() {
  grep -qF -- "$2" "$1" || { echo "expected '$2' in $1, but got: $(cat "$1")"; exit 1; }
}

example=$(dirname "$0")/../example
debrief() {
  "$PROGRAM" "$@" --airfield "$example/airfield.json" --limits "$example/school.json"
}

expect_exit 0 debrief "$example/lesson.csv"
diff "$example/debrief.txt" out

# The example lesson 1,500 times over, with a reposition in between, is about a million rows.
awk -F, -v OFS=, '
  NR == 1 { print; next }
  { rows[++count] = $0 }
  END {
    for (copy = 0; copy < 1500; copy++) {
      print copy * 1000 ",,,,,,reposition"
      for (row = 1; row <= count; row++) {
        $0 = rows[row]
        $1 = sprintf("%.2f", $1 + copy * 1000)
        print
      }
    }
  }' "$example/lesson.csv" > long.csv
expect_exit 0 debrief long.csv
expect_text out '4,500 attempts: 1,500 full stop, 1,500 touch-and-go, 1,500 climb away'
expect_text out '3,000 complete circuits'

# Damages every tenth line of long.csv, unless it has an action, and deletes it by hand too. The two
# debriefs differ by just the count.
expect_damage_left_out() {
  separator=$1
  shift
  awk -F"$separator" -v OFS="$separator" '
    NR % 10 || /[a-z]$/ || /;1;0;0$|;1;0$|;1$/ { print; print > "mended.csv"; next }
    NR % 20 { $4 = "NaN"; print; next }
    { print substr($0, 1, 12) }' long.csv > damaged.csv
  count=$(($(wc -l < damaged.csv) - $(wc -l < mended.csv)))
  expect_exit 0 debrief mended.csv "$@"
  mv out mended.txt
  expect_exit 0 debrief damaged.csv --skip-damaged "$@"
  grep -v '^Left out ' out | diff mended.txt -
  tr -d , < out > bare
  expect_text bare "Left out $count damaged rows the first at line 10"
}

expect_damage_left_out ,

expect_exit 0 debrief "$example/export.csv" --format "$example/format.json"
diff "$example/export.txt" out

# The example export 6,000 times over, with a slew in between, is about a million rows, and its clock
# goes past midnight 14 times.
awk -F';' -v OFS=';' '
  NR == 1 { print; next }
  { rows[++count] = $0 }
  END {
    for (copy = 0; copy < 6000; copy++) {
      print ";;;;;;;;0;0;1"
      for (row = 1; row <= count; row++) {
        $0 = rows[row]
        split($1, time, ":")
        s = (time[1] * 3600 + time[2] * 60 + time[3] + copy * 200) % 86400
        $1 = sprintf("%d:%02d:%02d", s / 3600, s / 60 % 60, s % 60)
        print
      }
    }
  }' "$example/export.csv" > long.csv
expect_exit 0 debrief long.csv --format "$example/format.json"
expect_text out '12,000 attempts: 6,000 full stop, 6,000 climb away'
expect_text out 'Attempt 12000 at 333:18:59, runway 24: full stop'
expect_damage_left_out ';' --format "$example/format.json"

expect_exit 2 debrief missing
expect_text err 'no such file or folder'

expect_exit 0 "$PROGRAM" --help
expect_text out usage
