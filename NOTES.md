# Notes

## Open questions about the spec
None.

## Rules that must always hold
1. What I hold, I keep until an event or a stated lapse ends it.
2. My periods of one condition never overlap.
3. A late note counts from the day that it happened, just as if it had come in on time. So the same
   notes give me the same days and places, in whatever order they arrive.
4. Asking what the office knew on a date ignores everything that was recorded after that date.
5. One more note of an event, such as an agreed absence or a sale, never costs me a day of a condition
   that the event can only help. The event *touches* a condition that names it, or that names a
   condition which it touches. It can *only help* a condition if all of these are true:
   - None of the condition's `ends` lines is `on` the event.
   - None of its `when`s names a touched condition.
   - Any other touched condition that it names is one that the event can only help, and comes after
     `pauses while`, after `while` in a `starts` or `renews` line, or after `unless` in an `ends` line.

   Here `always ends` is an `ends` line like any other. Other conditions can lose days. If an absence
   pauses my trial, then a condition that `starts when trial lapses` starts later, and staff are shown
   those days as lost. A correction isn't one more note of its event, since it takes one away too.
6. When a note changes my standing, staff are shown exactly the days that I gain and lose.
7. A note that was recorded is never lost or altered. A new one, even a correction, is saved whole or
   not at all, and a refusal or a dry run changes nothing.
8. On a day when an `always ends` line applies to me, I don't hold that condition, whatever else is
   noted and in whatever order.
9. If someone else has my place on a day, `clashes` lists that day, and so did the note that caused it.
   No other day is called a clash.
10. Places never change which conditions I hold, on any day.
11. After a correction, I have just the days and places that I'd have if the note had been right.
12. A command line that gives one option two values is refused.
13. Direction marks in my name, or in my place's, never change my days, places or clashes.

## Other rules that a user would notice

### Dates
- What was known on a date includes all of that day.
- An event may be dated in the future, as when an absence is agreed ahead.

### The rules
- Names in the rules match exactly.
- A condition that's started on the day that it would end or lapse carries on as one period, and keeps
  its place. So `when … ends` and `when … starts` don't apply on that day. One that's ended on the day
  that it would lapse hasn't lapsed.
- If `always ends` stops a condition that held the day before, "ended by" names that line's cause, even
  if a plain end falls on that day too. If it didn't hold, there's no period, so it neither starts nor
  ends for other conditions' `when` lines. `always` before any other line is a mistake.
- A renewal never shortens the time that's left.
- The rules are refused if a condition has no start, is renewed or paused but has no lapse, or has an
  end that the same trigger's start would always undo, or a start that its `always ends` would. Here a
  lapse is also an end, and guards only help if they leave a day on which the weaker line wins. Each
  condition is judged by its own lines, as if those above it could start, end or lapse on any day.

### Names
- Vendors' and places' names match and sort whatever their case, the spaces around their words and any
  invisible characters. Accents and punctuation count.
- A remark keeps its direction marks. One in an event's name, or in the `at` before a place, is a mistake.
- `--new-vendor` is refused for a name that's in use, even if all of that vendor's notes are withdrawn.
- `check` gives each look-alike vendor as their first note spells them, even if it's withdrawn, with
  that note's number. Names and lines go in order of those numbers, and it still exits with 0. It takes
  ø for o, ł for l and æ for ae, and a lone accent for an apostrophe. Digits, other symbols and vowel
  signs such as Hindi's count.

### Places
- Every answer, even `notes`, spells a place as the first note that names it does, whoever that's about
  and even if it's withdrawn or corrected.
- `--new-place` is refused for a place that `places` lists, and without `--at`.
- A start only names a place if one of that event's own `starts on` lines applies on its day.
- `has a place` is accepted in a condition with no `starts on` line. Its holders have no place.
- Holding the condition with no place gets no line in an effect's `places` block or in `timeline`'s
  table. A dry run's closing line comes after that block.

### Withdrawals and corrections
- The same event may be noted twice, and then counts until both notes are withdrawn. A withdrawal
  can't be withdrawn.
- `timeline` gives a correction's number, and the old number is refused by `correct` and `withdraw`.
- Another spelling of the same place changes nothing, so `correct` refuses it. With just `--on`, a note
  that has no place doesn't need one.
- A correction's row has the old note's spelling of the vendor, and any extra columns are left blank. A
  row that corrects the event or the vendor, or changes nothing, is a mistake.
- `effect` of a correction begins as it does for any note, and then says what `correct` did. How late a
  correction is counts to the day that it was recorded.

### The notes file
- `notes.csv` may have more columns, in any order. Text that a spreadsheet would run, or take for a
  number such as 007, is written with a leading `'`, which is dropped when it's read. Dates aren't, and
  are refused if a spreadsheet saves them in another form.
- An opening quote ends its line if LF, CR or the end of the file comes next, even in the header. A
  remark that begins with a line break is written with a leading `'`, so it isn't such a mistake.
