#!/bin/sh
# Tests the output and exit codes of the built program, $PROGRAM. It runs in an empty folder.
set -eu

# Runs a command, saves what it prints in the files out and err, and checks its exit code.
expect_exit() {
  expected_code=$1
  shift
  code=0
  "$@" > out 2> err || code=$?
  if [ "$code" != "$expected_code" ]; then
    echo "$*: expected exit code $expected_code, but got $code: $(cat err)"
    exit 1
  fi
}

expect_text() {
  grep -qF -- "$2" "$1" || { echo "expected '$2' in $1, but got: $(cat "$1")"; exit 1; }
}

cat > rules.txt <<'END'
event given, sold
condition spot
  starts on given
  lapses after 14 days
  renews on sold
END

cat > notes.csv <<'END'
note,recorded,vendor,event,happened,withdraws,remark
1,2020-01-01,Ana,given,2020-01-01,,
END

expect_exit 0 "$PROGRAM" timeline Ana
expect_text out 'spot       2020-01-01  2020-01-14'

# Twenty people record at once, and no note is lost.
for day in $(seq 10 29); do "$PROGRAM" record Ana sold --on "2020-01-$day" > "out.$day" & done
wait
expect_exit 0 "$PROGRAM" check
expect_text out '21 notes'
expect_exit 0 "$PROGRAM" timeline Ana
expect_text out 'spot       2020-01-01  2020-02-11'

# Ten people correct one note at once, and only the first does.
for day in $(seq 10 19); do "$PROGRAM" correct 1 --on "2019-12-$day" > "race.$day" 2>&1 & done
wait
test "$(cat race.* | grep -c '^Corrected for Ana')" = 1
test "$(cat race.* | grep -c 'note 1 was corrected by note 22')" = 9

# Ten people start one file at once, and only the first is told that it's new.
for n in $(seq 10); do
  "$PROGRAM" record "v$n" given --new-vendor --notes new.csv > /dev/null 2> "start.$n" &
done
wait
test "$(cat start.*)" = 'standing: started a new file, new.csv'
expect_exit 0 "$PROGRAM" check --notes new.csv
expect_text out '10 notes'

expect_exit 1 "$PROGRAM" timeline Bo
expect_exit 2 "$PROGRAM" check --notes missing
expect_text err 'no such file or folder'

expect_exit 0 "$PROGRAM" --help
expect_text out usage
