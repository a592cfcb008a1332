# Reviews

## 2027-01-07, after `correct` was added (5a44d99)

One small bug, which gives a refusal and loses nothing. Each case below starts from a copy of example/.

### Bug: a name with an invisible direction mark doesn't match

Such marks often come with an Arabic or Hebrew name that's pasted from a message or a contact list.

**Input,** in bash, and **what the program did.** Each exits with 1:

    $ standing status $'Ana\u200f'
    standing: no note about "Ana\xe2\x80\x8f" was recorded by 2027-01-07
    $ standing record $'Ana\u200f' sold
    standing: the vendor's name is blank, or can't be printed
    $ standing record Bo spot_given --at $'library\u200e'
    standing: the place's name is blank, or can't be printed
    $ printf '13,2026-12-01,Ana\u200f,sold,2026-12-01,,\n' >> notes.csv; standing status Bo
    standing: notes.csv, line 14: the vendor's name is blank, or can't be printed

That row looks right in an editor, and stops every command for every vendor. U+061C, U+202A to U+202E
and U+2066 to U+2069 do the same.

**The right answer** is to take these as Ana and the library, as it does with U+200B. NOTES.md says
that names match whatever "any invisible characters" they have, and that places match as names do.

### For the owner to decide

Each was seen, and could hurt someone, but could fairly have been wanted.
- **A near spelling of a place hides a clash,** as README.md warns. After the row
  `13,2026-12-01,Bo,spot_given at station steps.,2026-11-16,,` `clashes` says `None.` and `check` finds
  nothing. Should `check` list look-alike places, as it does vendors?
- **Two characters that can look blank make another vendor.** They're U+FFFC and U+2800. A row for a
  sale on 2026-12-01 with either after "Ana" doesn't keep her spot on 2026-12-10. `check` says nothing,
  though `status` lists her twice.
- **Ditto marks can swallow a note.** If the last two rows each have a lone `"` as their remark, CSV
  reads the second row as the first one's remark. `check` finds no mistakes, and that note doesn't count.
- **A file that has lost its last line passes `check`.** Cut it from either notes.csv or rules.txt, and
  Ana has no spot on 2026-11-20. The owner has already accepted both limits.
- **A start beats a plain end on its day, even in the example's absences and spots.** After
  `correct 11 --on 2026-11-04`, Ana came back on the day that she left, and her absence grows from 3
  weeks to 8. Likewise Bo keeps the library if he gives it up on 2026-11-10, the day that he got it.
- **A start that doesn't apply isn't explained.** Giving a spot to Cy, who has no badge, says only "It
  changes nothing in the timeline".
- **A renewal that's undone every time is accepted,** as with `renews on b` beside `ends on b`.
- **A correction leaves an office's own columns blank,** as NOTES.md says, though the ticket has
  "Whatever isn't given stays". The old row still has them.
- **A save splits a hard link to notes.csv,** so each name then gets a note 13 of its own.

### What else was tried, with no fault found

- 2,203 generated offices against a new day-by-day model, with ten tries of `record`, `correct` or
  `withdraw` in each. It compared refusals, dry runs, effects, `status`, `timeline` with the notes and
  paused days that it cites, `places` and `clashes`, both today and with `--known-on`.
- Chains of corrections, old and impossible numbers, the calendar's ends, time zones and bad rules.
- Names, places and remarks that look like formulas, numbers or the program's own words. Odd headers and
  line endings, a file given twice over, and one cut at each byte of its last row.
- 90 writers at once through two symbolic links and the real path, and 60 creating the file. Kills while
  recording, a file replaced meanwhile, a save that fails, pipes, and the output fed back in.
- 300,000 notes about 300 vendors and 40 places, a fifth of them corrections. `check`, `status`,
  `timeline`, `places`, `clashes`, `notes`, `effect`, `record` and `correct` each took under a second.
