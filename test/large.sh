#!/bin/sh
# Runs each command on 300,000 notes, from many vendors or one, and in each of several shapes.
set -eu

# A command needs about a second. This stops one whose work grows much faster than the notes.
ulimit -t 15

cat > rules.txt <<'END'
event given, sold, away, barred
condition absence
  starts on away
  lapses after 2 days
condition spot
  starts on given
  ends on barred
  lapses after 14 days
  renews on sold
  pauses while absence
END

# Each vendor is given a spot, is away and sells on the 1st, 5th and 10th of month after month.
# That's $2 notes about $1 vendors, which arrive in order, or "backwards". Any others of the 300,000
# are bars, and then a withdrawal of each, with the "oldest" or the "newest" first.
write_notes() {
  awk -v vendors="$1" -v count="$2" -v order="$3" 'BEGIN {
    print "note,recorded,vendor,event,happened,withdraws,remark"
    split("given away sold", events)
    split("01 05 10", days)
    for (note = 0; note < count; note++) {
      step = int((order == "backwards" ? count - 1 - note : note) / vendors)
      month = int(step / 3)
      printf "%d,2020-01-01,v%d,%s,%04d-%02d-%s,,\n", note + 1, note % vendors,
        events[step % 3 + 1], 1001 + int(month / 12), month % 12 + 1, days[step % 3 + 1]
    }

    bars = (300000 - count) / 2
    for (bar = 0; bar < bars; bar++) {
      printf "%d,2020-01-01,v%d,barred,1001-01-02,,\n", ++note, bar % vendors
    }

    for (at = 0; at < bars; at++) {
      bar = order == "oldest" ? at : bars - 1 - at
      printf "%d,2020-01-01,v%d,,,%d,\n", ++note, bar % vendors, count + bar + 1
    }
  }' > notes.csv
}

try_shape() {
  echo "$1 vendors, $2 notes that stand, $3"
  write_notes "$@"
  vendors=$1
  months=$(($2 / 3 / vendors))
  "$PROGRAM" check | grep -qF '300,000 notes'
  "$PROGRAM" status --on 1001-01-23 > out
  test "$(grep -c ' yes (no, as known then)$' out)" = "$vendors"
  "$PROGRAM" timeline v0 > out
  test "$(grep -c '^spot ' out)" = "$months"
  "$PROGRAM" notes v0 > out
  test "$(grep -c 'sold on' out)" = "$months"
  "$PROGRAM" record v0 sold --on 1001-01-11 > out
  grep -qF 'gains 1001-01-24 to 1001-01-24 (1 day)' out
  "$PROGRAM" withdraw 300001 > out
  grep -qF 'LOSES 1001-01-24 to 1001-01-24 (1 day)' out
  "$PROGRAM" effect 300002 | diff - out
}

try_shape 1000 300000 forwards
try_shape 1 300000 forwards
try_shape 100000 300000 forwards
try_shape 1 300000 backwards
try_shape 1000 3000 oldest
try_shape 1 3000 newest

# One note is corrected over and over, between the 2nd and the 1st of a month.
awk 'BEGIN {
  print "note,recorded,vendor,event,happened,withdraws,remark"
  for (note = 1; note <= 300000; note++) {
    printf "%d,2020-01-01,Ana,given,2020-01-0%d,%s,\n", note, note % 2 + 1, note == 1 ? "" : note - 1
  }
}' > notes.csv
"$PROGRAM" correct 300000 --on 2020-01-03 > out
grep -qF 'gains 2020-01-15 to 2020-01-16 (2 days)' out
"$PROGRAM" notes Ana > out
test "$(grep -cF '[corrected by note ' out)" = 300000

# Every note is about another vendor, and their names look alike in pairs.
awk 'BEGIN {
  print "note,recorded,vendor,event,happened,withdraws,remark"
  for (note = 1; note <= 300000; note++) {
    printf "%d,2020-01-01,%s %d,sold,2020-01-01,,\n", note, note <= 150000 ? "Jose" : "José",
      note % 150000
  }
}' > notes.csv
"$PROGRAM" check > out
test "$(grep -c '^These may be one vendor: ' out)" = 150000
tail -n 1 out | grep -qF ': Jose 0 (note 150000), José 0 (note 300000)'
