# Reviews

Since the two reviews below, five of their findings have been fixed: direction marks, ditto marks, lines
that can never apply, two `--on`s and a missing notes file. The owner has settled the rest as built.

## 2027-01-07, after `correct` was added (5a44d99)

One small bug, which gives a refusal and loses nothing. Each case below starts from a copy of example/.

### Bug: a name with an invisible direction mark doesn't match

Such marks often come with an Arabic or Hebrew name that's pasted from a message or a contact list.

**Input,** in bash, and **what the program did.** Each exits with 1:

    $ standing status $'Ana\u200f'
    standing: no note about "Ana\xe2\x80\x8f" was recorded by 2027-01-07
    $ standing record $'Ana\u200f' sold
    standing: the vendor's name is blank, or can't be printed
    $ standing record Bo spot_given --at $'library\u200e'
    standing: the place's name is blank, or can't be printed
    $ printf '13,2026-12-01,Ana\u200f,sold,2026-12-01,,\n' >> notes.csv; standing status Bo
    standing: notes.csv, line 14: the vendor's name is blank, or can't be printed

That row looks right in an editor, and stops every command for every vendor. U+061C, U+202A to U+202E
and U+2066 to U+2069 do the same.

**The right answer** is to take these as Ana and the library, as it does with U+200B. NOTES.md says
that names match whatever "any invisible characters" they have, and that places match as names do.

### For the owner to decide

Each was seen, and could hurt someone, but could fairly have been wanted.
- **A near spelling of a place hides a clash,** as README.md warns. After the row
  `13,2026-12-01,Bo,spot_given at station steps.,2026-11-16,,` `clashes` says `None.` and `check` finds
  nothing. Should `check` list look-alike places, as it does vendors?
- **Two characters that can look blank make another vendor.** They're U+FFFC and U+2800. A row for a
  sale on 2026-12-01 with either after "Ana" doesn't keep her spot on 2026-12-10. `check` says nothing,
  though `status` lists her twice.
- **Ditto marks can swallow a note.** If the last two rows each have a lone `"` as their remark, CSV
  reads the second row as the first one's remark. `check` finds no mistakes, and that note doesn't count.
- **A file that has lost its last line passes `check`.** Cut it from either notes.csv or rules.txt, and
  Ana has no spot on 2026-11-20. The owner has already accepted both limits.
- **A start beats a plain end on its day, even in the example's absences and spots.** After
  `correct 11 --on 2026-11-04`, Ana came back on the day that she left, and her absence grows from 3
  weeks to 8. Likewise Bo keeps the library if he gives it up on 2026-11-10, the day that he got it.
- **A start that doesn't apply isn't explained.** Giving a spot to Cy, who has no badge, says only "It
  changes nothing in the timeline".
- **A renewal that's undone every time is accepted,** as with `renews on b` beside `ends on b`.
- **A correction leaves an office's own columns blank,** as NOTES.md says, though the ticket has
  "Whatever isn't given stays". The old row still has them.
- **A save splits a hard link to notes.csv,** so each name then gets a note 13 of its own.

### What else was tried, with no fault found

- 2,203 generated offices against a new day-by-day model, with ten tries of `record`, `correct` or
  `withdraw` in each. It compared refusals, dry runs, effects, `status`, `timeline` with the notes and
  paused days that it cites, `places` and `clashes`, both today and with `--known-on`.
- Chains of corrections, old and impossible numbers, the calendar's ends, time zones and bad rules.
- Names, places and remarks that look like formulas, numbers or the program's own words. Odd headers and
  line endings, a file given twice over, and one cut at each byte of its last row.
- 90 writers at once through two symbolic links and the real path, and 60 creating the file. Kills while
  recording, a file replaced meanwhile, a save that fails, pipes, and the output fed back in.
- 300,000 notes about 300 vendors and 40 places, a fifth of them corrections. `check`, `status`,
  `timeline`, `places`, `clashes`, `notes`, `effect`, `record` and `correct` each took under a second.

## 2027-01-07, a second look at the same code (533f6f0)

No new bug. The one above, with direction marks, is still there. Each case below starts from a copy of
example/.

### For the owner to decide

Each was seen, and could hurt someone, but isn't ruled out by SPEC.md, README.md or NOTES.md. The worst
come first.
- **A line that can never apply is accepted.** A condition doesn't hold on the day that it ends or
  lapses. So if `established` has `starts when trial lapses while trial`, nobody is ever established. If
  `spot` has `ends when badge ends while badge`, Ana keeps hers after a bar on 2026-10-20. `check` finds
  no mistakes. Should it refuse these, as it does an end that's undone every time?
- **Adding an older record by hand can move a withdrawal to another note.** Put
  `1,2026-09-01,Cy,induction,2026-09-01,,` first and number the rows from 1, as README.md says. It
  doesn't say to change `withdraws` too. So Bo's spot is withdrawn in place of the mistaken bar, and he
  has no badge, trial or spot on 2026-11-20. `check` finds no mistakes.
- **Only the last of two `--on`s counts.** `record Bo sold --on 2026-11-20 --on 2026-11-30` exits with 0
  and notes just the later sale. Bo has no spot on 2026-12-01, though the two sales would have kept it.
- **`record` doesn't say that the notes file is missing.** With a mistyped `--notes note.csv`,
  `record Ana sold` says "there are no notes about Ana. If that's spelled right, add --new-vendor".
  Doing so starts a second file, and the only sign is that it's note 1.
- **`withdraw` doesn't say which event it takes away.** After `record Bo sold`, `withdraw 13` names Bo,
  but then says just "note 13 was wrong" and "It changes nothing in the timeline". So a mistyped number
  can go unnoticed.
- **Withdrawing a correction doesn't undo it,** as NOTES.md says but README.md doesn't. After
  `correct 3 --at pier --new-place`, `withdraw 13` takes all 62 days of Ana's spot. The loss is shown.
- **A spot with no place hides a clash.** Take ` at station steps` out of note 3, and give Bo that place
  on 2026-11-16. Neither the effect, `clashes` nor `check` mentions that Ana's place is unknown. And if
  Bo's row is written by hand with the place in a column named `place`, that's ignored.
- **A comment can swallow the next rule,** if it ends with a lone CR, U+0085, U+2028 or U+2029, which some
  editors show as a new line. With one before `pauses while agreed_absence`, `check` finds no mistakes,
  and Ana has no spot on 2026-11-20.
- **A place looks free on the last day that its holder can still keep it.** `places --on 2026-11-24` says
  that nobody has the library, but a sale by Bo that day keeps it for two more weeks.
- **README.md's way to name a held spot points to the wrong note if the vendor has moved.** "Started by"
  has the period's first `spot_given`. Giving that note today's place dates it from before the move, and
  shows a clash with whoever had it then. Correcting the later `spot_given` gives the right days.

### What else was tried, with no fault found

- 3,705 generated sets of a name, a place and a remark, made of quotes, separators, formula signs and
  invisible characters. Each went through `record`, `correct`, a clash and `withdraw`, in files with
  CR LF, a byte-order mark, unnamed columns or no last line ending. None was refused or missed its clash.
- 20,000 randomly damaged copies of the two files, and every command on the 2,162 that passed `check`.
  There was no panic, and no terminal escape got into an answer.
- Options with no value, near spellings of `--dry-run`, other forms of dates and numbers, and rules with
  two guards on a line.
- Saving keeps the file's mode, access list and extended attributes, and follows a link to a file that
  isn't there yet. With its output closed or full, `record` saves the note and exits with 3. Two users
  sharing a folder weren't tried.
- A writer stopped while it had the lock. `status` still answered, and a writer that waited past midnight
  got the new date. Of six rival corrections and withdrawals of one note, just one was saved.
- Long chains of rules: 50 conditions with 300,000 notes, 200 with 100,000 notes about one vendor, and
  2,000 with 10,000. No command that was timed took over 6 seconds. Nor did a remark of 8 MB, or a name
  with 100,000 accents.
