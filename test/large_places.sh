#!/bin/sh
# Runs the commands that tell of places on 300,000 notes, each of which names one.
set -eu

# A command needs a few seconds. This stops one whose work grows much faster than the notes.
ulimit -t 30

cat > rules.txt <<'END'
event given, sold
condition spot
  has a place
  starts on given
  lapses after 14 days
  renews on sold
END

# The notes go round $1 vendors and $2 places. $3 of them share a date, and those are a month apart.
write_notes() {
  echo "$1 vendors, $2 places, $3 notes a month"
  awk -v vendors="$1" -v places="$2" -v monthly="$3" 'BEGIN {
    print "note,recorded,vendor,event,happened,withdraws,remark"
    for (note = 0; note < 300000; note++) {
      month = int(note / monthly)
      printf "%d,2020-01-01,v%d,given at p%d,%04d-%02d-01,,\n", note + 1, note % vendors,
        note % places, 1001 + int(month / 12), month % 12 + 1
    }
  }' > notes.csv
}

expect_count() {
  count=$(grep -c -- "$2" out || true)
  test "$count" = "$1" || { echo "expected $1 lines with '$2', but got $count"; exit 1; }
}

# Each month, three newcomers share the one place.
write_notes 300000 1 3
"$PROGRAM" clashes > out
expect_count 300000 '^p0 '
"$PROGRAM" places --on 1001-01-14 > out
expect_count 1 '^p0  *v0, v1, v2 (CLASH)$'

# One vendor has three new places each month.
write_notes 1 300000 3
"$PROGRAM" timeline v0 > out
expect_count 300000 '^p[0-9]'
"$PROGRAM" places --on 1001-01-14 > out
expect_count 299997 ' nobody$'
"$PROGRAM" record v0 given --on 1001-01-02 --at pier --new-place > out
expect_count 3 '^  LOSES p'
"$PROGRAM" correct 300001 --on 1001-01-03 --at p0 > out
expect_count 1 '^  LOSES pier, '

# Three vendors share one place, month after month.
write_notes 3 1 3
"$PROGRAM" clashes > out
expect_count 100000 ' v0, v2 '
"$PROGRAM" withdraw 1 > out
expect_count 2 '^  no clash now with '

# Everyone has one place at once. A note's effect mustn't go through the others' clashes.
write_notes 300000 1 300000
"$PROGRAM" effect 300000 > out
expect_count 299999 '^  CLASH with '
"$PROGRAM" correct 300000 --at pier --new-place > out
expect_count 299999 '^  no clash now with '
