#!/bin/sh
# Runs each command on 300,000 notes: first from 1,000 vendors, and then all from one.
set -eu

# A command needs about a second. This stops one whose work grows much faster than the notes.
ulimit -t 15

cat > rules.txt <<'END'
event given, sold, away
condition absence
  starts on away
  lapses after 2 days
condition spot
  starts on given
  lapses after 14 days
  renews on sold
  pauses while absence
END

# Each vendor is given a spot, is away and sells on the 1st, 5th and 10th of month after month.
write_notes() {
  awk -v vendors="$1" 'BEGIN {
    print "note,recorded,vendor,event,happened,withdraws,remark"
    split("given away sold", events)
    split("01 05 10", days)
    for (note = 0; note < 300000; note++) {
      step = int(note / vendors)
      month = int(step / 3)
      printf "%d,2020-01-01,v%d,%s,%04d-%02d-%s,,\n", note + 1, note % vendors,
        events[step % 3 + 1], 1001 + int(month / 12), month % 12 + 1, days[step % 3 + 1]
    }
  }' > notes.csv
}

for vendors in 1000 1; do
  write_notes "$vendors"
  "$PROGRAM" check | grep -qF '300,000 notes'
  "$PROGRAM" status --on 1001-01-23 > out
  test "$(grep -c ' yes (no, as known then)$' out)" = "$vendors"
  "$PROGRAM" timeline v0 > out
  test "$(grep -c '^spot ' out)" = $((100000 / vendors))
  "$PROGRAM" notes v0 > out
  test "$(grep -c 'sold on' out)" = $((100000 / vendors))
  "$PROGRAM" record v0 sold --on 1001-01-11 > out
  grep -qF 'gains 1001-01-24 to 1001-01-24 (1 day)' out
  "$PROGRAM" withdraw 300001 > out
  grep -qF 'LOSES 1001-01-24 to 1001-01-24 (1 day)' out
  "$PROGRAM" effect 300002 | diff - out
done

# An import went wrong, and every note of it was withdrawn.
write_notes 1000
head -n 150001 notes.csv > imported
awk -F, 'NR > 1 { print 150000 + $1 ",2020-01-02," $3 ",,," $1 "," }' imported | cat imported - > notes.csv
"$PROGRAM" check | grep -qF '300,000 notes'
