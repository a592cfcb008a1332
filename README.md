# standing

At a street newspaper, a vendor's badge, trial period and claim to a selling spot depend on things that
happened weeks ago, and word of those often reaches the office late. `standing` is a command for the
office's staff. You record the late note, and it shows which days the vendor gains or loses, and warns
if someone else has their spot. It can also say what held on any day, and what the office knew then.

It uses two files in the folder where you run it. Staff write the rules in `rules.txt`, which say how
events, such as a sale, start and end conditions, such as having a spot. The command keeps the notes of
those events in `notes.csv`.

## Record a late note

First build the command, and make a copy of the example office:

    stet build -o tmp/standing
    export PATH="$PWD/tmp:$PATH"
    cp -r example tmp/office && cd tmp/office

The examples on this page follow on from each other in that copy. They were run on 2027-01-08, and on
another day [the parts that depend on today's date](#todays-date) will differ.

In this office, a vendor loses their spot after 14 days without a sale, unless their absence was agreed.
Bo was given a spot on November 10 and hasn't sold since, so it was gone by the end of the month:

    $ standing status Bo --on 2026-11-30
    Standing on 2026-11-30, as known on 2027-01-08
    vendor  badge  trial  established  agreed_absence  spot
    Bo      yes    yes    no           no              no

Now word comes that Bo's absence from November 20 had been agreed. Record that with the day on which it
happened, and the command shows what it changes:

    $ standing record Bo absence_agreed --on 2026-11-20 --remark "told Jo"
    Note 13 about Bo, recorded on 2027-01-08: absence_agreed on 2026-11-20 (49 days late)

    agreed_absence
      gains 2026-11-20 to 2027-01-14 (56 days)
           first day   last day    started by                ended by
      now  2026-11-20  2027-01-14  absence_agreed (note 13)  lapse, 8 weeks from 2026-11-20 (to come)

    spot
      gains 2026-11-24 to 2027-01-18 (56 days)
           first day   last day    started by           ended by
      was  2026-11-10  2026-11-23  spot_given (note 8)  lapse, 14 days from 2026-11-10
      now  2026-11-10  2027-01-18  spot_given (note 8)  lapse, 14 days from 2026-11-10 plus 56 paused days (to come)

    places
      gains library, 2026-11-24 to 2027-01-18 (56 days)

The absence stops the count of 14 days, so Bo kept the spot after all. The rows marked `was` and `now`
are the period without the note and with it. A day that's lost would be listed after `LOSES`. To see all
this without saving the note, add `--dry-run`.

The same question now has another answer, and you can still ask what the office knew at the time:

    $ standing status Bo --on 2026-11-30
    Standing on 2026-11-30, as known on 2027-01-08
    vendor  badge  trial  established  agreed_absence           spot
    Bo      yes    yes    no           yes (no, as known then)  yes (no, as known then)

    $ standing status Bo --on 2026-11-30 --known-on 2026-11-30
    Standing on 2026-11-30, as known on 2026-11-30
    vendor  badge  trial  established  agreed_absence  spot
    Bo      yes    yes    no           no              no

## The commands

| Example | What it does |
|-|-|
| `standing record Bo sold --on 2026-12-01 --dry-run` | Adds a note, and shows its effect, which is the days that are gained and lost |
| `standing record Cy induction --new-vendor --dry-run` | Adds the first note about a vendor |
| `standing correct 5 --on 2026-10-29 --dry-run` | Mends the day of note 5, or with `--at` its place, and shows the difference |
| `standing withdraw 13 --dry-run` | Adds a note that note 13 was wrong, and shows its effect |
| `standing status` | Says what holds today for every vendor, or for one that you name. `--on DATE` asks about another day |
| `standing timeline Ana` | Lists her periods, and why each started and ended, and then her places |
| `standing notes Ana` | Lists the notes about her, with their numbers |
| `standing effect 12` | Shows how note 12 changed the timeline when it was recorded |
| `standing places` | Says who has each place today. `--on DATE` asks about another day |
| `standing clashes` | Lists the days, past or to come, on which two vendors have one place |
| `standing check` | Looks for mistakes in both files, and points out vendors whose names look alike |

The first four examples save nothing until you leave out `--dry-run`. `status`, `timeline`, `notes`,
`places` and `clashes` take `--known-on DATE`, which ignores everything that was recorded after that
date. `--rules` and `--notes` name other files. An option that takes a value may be given only once, so
two sales need two `record`s. Repeating a flag is harmless.

The exit code is 1 for a mistake in a file or a refusal, and 2 for a bad command line or a file that
can't be read or saved. It's 3 if the command did its work, but couldn't print the answer.

### Today's date

Today is the date in the machine's time zone. These parts of an answer depend on it:
- A new note is recorded today, and is shown as so many days late or ahead. Without `--on`, its event
  happened today too.
- An answer is "as known on" today, unless you give `--known-on`. `status` and `places` also ask about
  that date, unless you give `--on`.
- An ending after that date is marked "(to come)", and supposes that no more notes arrive. In a note's
  effect, the date that counts is the one on which the note was recorded.
- Notes that were recorded after today are left out, with a warning, unless you give `--known-on`. No
  note can be recorded on a date before the last one's, which in the example is 2026-11-27.

## Mending a note

To mend a note's day or place, use `correct` with `--on`, `--at` or both. Whatever you don't give stays,
including the remark:

    $ standing correct 5 --on 2026-10-29
    Corrected for Ana: sold on 2026-10-29 (was sold on 2026-11-01)

    spot
      LOSES 2026-12-03 to 2026-12-05 (3 days)
           first day   last day    started by           ended by
      was  2026-10-05  2026-12-05  spot_given (note 3)  lapse, 14 days from 2026-11-01 plus 21 paused days
      now  2026-10-05  2026-12-02  spot_given (note 3)  lapse, 14 days from 2026-10-29 plus 21 paused days

    places
      LOSES station steps, 2026-12-03 to 2026-12-05 (3 days)

The correction is a new note, and `standing notes Ana` marks the old one `[corrected by note 14]`. Use
that new number to correct it again or withdraw it. **Withdrawing a correction doesn't bring the old
note back,** since neither of them then counts. To undo a correction, correct it again.

A correction is refused if it would change neither the day nor the place, or if the note is withdrawn or
is a withdrawal. For the wrong vendor or event, `withdraw` the note and `record` the right one.

## The rules

The rules file names the events, and then says what starts and ends each condition:

    event spot_given, spot_given_up, sold

    condition spot
      has a place
      starts on spot_given while badge
      ends on spot_given_up
      ends when badge ends
      lapses after 14 days
      renews on sold
      pauses while agreed_absence

That's part of [example/rules.txt](example/rules.txt). A line can only name the events and the other
conditions that are above it, and `#` begins a comment.

| Line | Meaning |
|-|-|
| `starts on EVENT, …` | It holds from that day. If it already holds, this renews it |
| `ends on EVENT, …` | It no longer holds on that day, unless it's also started on that day |
| `always ends on EVENT, …` | It doesn't hold on that day, even if it's also started or renewed on that day. A later start works as usual |
| `lapses after 14 days` | It holds for 14 days, counting the day that it was last started or renewed. You can also write `weeks`, `months` or `years` |
| `renews on EVENT, …` | The count begins again. The day on which it would lapse is still in time, but after that it needs a new start |
| `pauses while CONDITION, …` | Days on which any of these hold aren't counted, and it doesn't lapse on one |
| `has a place` | The events in its `starts on` lines name a place. Only one condition may have this |

In place of `on EVENT`, you can write `when CONDITION starts`, `ends` or `lapses`, where a lapse also
counts as an end. A `starts`, `ends`, `always ends` or `renews` line can finish with `while CONDITION`
or `unless CONDITION`, and then it only applies on days when that holds, or doesn't.

A condition holds on the day that it starts, and not on the day that it ends or lapses. So
`when X ends while X`, `when X lapses while X` and `when X starts unless X` can never apply. Each is a
mistake, even in a line that lists other triggers too.

Notes have no time of day. So in the example, a badge `ends on badge_returned`, which lets a vendor
swap theirs and keep their standing, but it `always ends on barred`.

## Places

`record` needs `--at PLACE` for an event that starts the condition with a place, and refuses it for any
other. A place that `standing places` doesn't list also needs `--new-place`. Both options work in the
same way for `correct`.

While the condition holds, a vendor has the place named by that period's latest start which applied
and named one. So a start elsewhere moves them from that day. If that day's starts name several places,
they have them all.

A clash is two vendors having one place on one day. It's for staff to settle, so the note is still
recorded, nobody loses anything, and the exit code is 0. Say that Bo was given Ana's spot:

    $ standing record Bo spot_given --on 2026-11-16 --at "station steps"
    Note 15 about Bo, recorded on 2027-01-08: spot_given at station steps on 2026-11-16 (53 days late)

    spot
      gains 2027-01-19 to 2027-01-24 (6 days)
           first day   last day    started by           ended by
      was  2026-11-10  2027-01-18  spot_given (note 8)  lapse, 14 days from 2026-11-10 plus 56 paused days (to come)
      now  2026-11-10  2027-01-24  spot_given (note 8)  lapse, 14 days from 2026-11-16 plus 56 paused days (to come)

    places
      gains station steps, 2026-11-16 to 2027-01-24 (70 days)
      LOSES library, 2026-11-16 to 2027-01-18 (64 days)
      CLASH with Ana at station steps, 2026-11-16 to 2026-12-02 (17 days)

`clashes` then lists those days, and `places` marks them with `(CLASH)`. If it turns out that Ana's spot
was really somewhere else, correcting her note clears the clash:

    $ standing correct 3 --at "market gate" --new-place
    Corrected for Ana: spot_given at market gate on 2026-10-05 (was spot_given at station steps on 2026-10-05)

    places
      gains market gate, 2026-10-05 to 2026-12-02 (59 days)
      LOSES station steps, 2026-10-05 to 2026-12-02 (59 days)
      no clash now with Bo at station steps, 2026-11-16 to 2026-12-02 (17 days)

**A spot with no place hides a clash.** A row that's written by hand may leave the place out, as every
row does until the rules have the line `has a place`. While a vendor's period has named no place, they
clash with nobody, and only `standing places` points them out, under `(no place)`.

**To name a spot that's already held,** correct the vendor's latest `spot_given` with `--at`, as above.
`standing notes` has its number. Don't take the one under "started by" in `timeline`. If the vendor has
moved, that's an earlier note, and it would date the place from before the move.

**A misspelled place also hides a clash,** since it's another place. Places match as vendors' names do,
whatever their case and spacing, but `check` doesn't look for ones that are alike. So think twice
before you add `--new-place`, and look through `standing places` for any that's listed twice. To mend
one, `correct` its note with `--at`. Once a place's notes are all corrected or withdrawn, `places` no
longer lists it, and it needs `--new-place` again. It keeps its first spelling.

## The notes file

If the notes file is missing, every command says so, except that `record` with `--new-vendor` starts
one. It then says `started a new file` on standard error. An empty file isn't missing.

To bring in older records, write them in `notes.csv` as [the example](example/notes.csv) does, numbered
from 1 in the order that they were recorded. These rows are a note with a place, a withdrawal and a
correction:

    note,recorded,vendor,event,happened,withdraws,remark
    3,2026-10-05,Ana,spot_given at station steps,2026-10-05,,
    10,2026-11-13,Bo,,,9,wrong vendor
    14,2027-01-08,Ana,sold,2026-10-29,5,

**If you renumber rows, change the numbers under `withdraws` too.** Otherwise a withdrawal or a
correction can point to another of that vendor's notes, and `check` may find no mistake. Don't edit the
file while others are recording, or saving it will lose their notes.

Another spelling makes another vendor, so run `standing check` after you edit the file. It lists the
names that match once accents, punctuation and spaces are left out, in a line such as
`These may be one vendor: Jose (note 2), José (note 4)`. They stay separate vendors until you spell
their rows alike. Other misspellings, such as Ana and Anna, aren't found, so also look through
`standing status` for anyone who's listed twice.

A pasted Arabic or Hebrew name often has an invisible direction mark. These don't count in a vendor's or
a place's name, in the file or on the command line, and answers show names without them. They're U+061C,
U+200E, U+200F, U+202A to U+202E and U+2066 to U+2069. A name with nothing else is blank.

## Limits

Most offices will meet these:
- A wrong note is corrected or withdrawn, not erased. It stays in the file, and in what was known until
  then.
- The rules aren't dated. Editing them can change answers about the past, even with `--known-on`.
- A mistake in any row, or in the rules, stops every command, even one about an earlier date. So an
  event that any note uses has to stay in the rules. Once a note names a place, so do `has a place`
  and that event's `starts on` line.
- Rules under which good news costs days are accepted with no warning. `record --dry-run` shows the loss.
- Notes that are removed by other means can't be noticed, as when someone saves a spreadsheet that was
  opened before they were recorded, or a copy is cut short.

These are rare:
- A note that was recorded while the clock was ahead stops all recording until that date. To mend it,
  set the clock right and edit `notes.csv` while nobody is recording. In each such row, change
  `recorded` to the real date, which can't be before that of the row above. Change `happened` too if it
  came from the clock, and then run `standing check`.
- In `notes.csv`, a cell whose opening quote is the last character of its line is a mistake, which
  catches a `"` that's used as a ditto mark. Other stray pairs of quotes can still join the last rows
  into one, as when one remark is `"ten` and the next is `twelve"`. That reads as a remark of several
  lines, so after you edit the file, see that `check` counts all of your notes.
- Turkish ı and i are one letter in names, so Sıla and Sila are one vendor.
- `clashes` has a row for each pair of vendors, so it grows with the square of a place's crowd.

[NOTES.md](NOTES.md) has the rules that must always hold, and the finer points that this page leaves out.

## What's proved, and what's only tested

What's proved holds for all rules and notes, while what's tested has been tried on many of them. The
proofs start from the rules and notes as they were read, and stop before an answer is put into words.
They don't rule out a crash. They rest on two files of definitions: [src/meaning.stet](src/meaning.stet)
says what the rules' lines mean and who has which place, one day at a time, and
[src/noted.stet](src/noted.stet) says which notes count.

Many of the tests compare the program with a separate model, which works out generated rules and notes
one day at a time. `stet prove` checks the proofs, and `stet test --scripts` runs the tests.

### A vendor's days

These are proved:
- A vendor's timeline has exactly the days and the lapses that the definitions give, with each
  condition following its own lines. It comes from all of that vendor's notes that haven't been
  withdrawn or corrected, and from nobody else's.
- A condition's periods never overlap. It begins only with a start, and stops only with an end or a
  stated lapse. It never lapses early or on a paused day. A month from March 10 is over when April 10
  begins, and one from March 31 when April 30 begins. A year is twelve months.
- On a day when an `always ends` line applies, the condition doesn't hold, whatever else is noted.
- `status` has an answer for every vendor, and it's the timeline's answer.

These are only tested:
- The days that `status` and `timeline` print are the model's, for lapses in days. The periods
  themselves are also compared with it for lapses in weeks, months and years.
- `status` lists each vendor once and in order, and each period is given the right reasons.
- By the example's rules, a vendor has no badge, trial, established standing or spot on the day of a bar.

### Late notes, and what was known

These are proved:
- The same notes give the same days and the same places, however late and in whatever order they were
  recorded.
- The notes that count as known on a date are exactly those recorded by then. In `status`, "as known
  then" is what the notes recorded by that day would say alone.
- A note's effect compares the vendor's days just before it was recorded with those just after. The
  gains are exactly the days that are held only with it, and the losses those held only without it.
- Noting an event never costs a day of a condition that the event can only help, as rule 5 in
  [NOTES.md](NOTES.md) defines that. Other conditions can lose days, such as one that starts when a
  paused trial lapses. Correcting or withdrawing a note can cost days of any condition.

These are only tested:
- The gains and losses that `effect`, `record`, `correct` and `withdraw` print are the model's.
- A new note gets today's date.
- By the example's rules, an agreed absence or a sale can only help every condition.

### Places and clashes

These are proved:
- A vendor's places have exactly the days that the definition gives, and each place that `places` lists
  has exactly the vendors who have it on that day.
- `clashes` has a pair of vendors, a place and a day exactly if both have that place on that day.
- A note's effect has exactly the days at a place, and the days of a clash, that come or go with it,
  whoever they concern.
- Naming places in the notes, or naming others, changes no day of any condition.

These are only tested:
- What every command prints about places, apart from `notes`, is what the model gives. That includes
  which places `places` lists, whom it lists with no place, and where it says `(CLASH)`.
- The days of a place or a clash come as unbroken runs, once each and in order.
- A place is needed or refused as this page says, and the line `has a place` leaves the conditions as
  they were.

### Corrections

These are proved:
- Just after a correction, every vendor has the days and places that they'd have if the note had been
  right. A correction of the place alone changes no day of any condition.
- A correction keeps the note's vendor and event, and changes its day or its place. A withdrawal can't
  be corrected, and nor can a note that's already withdrawn or corrected.

These are only tested:
- A good correction is accepted, and one of the place alone shows no condition's block.
- After several corrections, the days and places are those of a file that was right all along.

### Saving a note

It's proved that a file is only written to add a note, and keeps all of its old text. A dry run writes
nothing, and a missing file is only started by a note that's asked for with `--new-vendor`.

One rule is checked on every call. If `record`, `correct` or `withdraw` succeeds, and isn't a dry run,
the saved file has the old notes unchanged and then just the one that was asked for. A correction has
the day and the place that were given, and the rest as the wrong note had it, apart from any columns of
your own. To check that, the command reads the new text back before it saves, and refuses if anything
differs. It's proved that no save skips this check.

These are only tested:
- A good note always passes that check, whatever its remark.
- A note is saved whole or not at all after a crash or a power cut, and a refusal leaves the file alone.
- No note is lost when several people record or correct at once.
- A missing or a new notes file is reported.

### Mistakes in the rules

These are proved:
- Rules that are accepted never define a condition twice, or name one that isn't above.
- A trigger and a guard that are found to contradict each other really do apply on no day.

These are only tested, against a model that tries every kind of day:
- Just the lines that can never apply are refused as such. Each line is judged alone.
- A start or an end that's undone every time by the same trigger is refused, and lines that both matter
  aren't. A `renews` line that's undone every time is accepted.

### Reading, printing and speed

All of these are only tested:
- Both files are read rightly, and a cell whose opening quote ends its line is refused.
- Options such as `--dry-run` and `--known-on` reach the proved code, and one with two values is refused.
- The right spellings are taken for the same vendor or place, the first is the one that's shown, and
  `check` finds those that look alike. Direction marks in a name change nothing that's read, printed or
  saved.
- Each answer has the right words, and the examples on this page run as they're shown.
- Every command works on 300,000 notes within seconds, even if half of them are withdrawals, or each
  names a place. So do `correct` and `notes` if each corrects the last.

## Finding your way in the code

Start with [src/main.stet](src/main.stet), which reads the command line. It gets answers from
[src/office.stet](src/office.stet), has [src/reports.stet](src/reports.stet) put them into words, and
adds notes through [src/saving.stet](src/saving.stet). Each module's tests are beside it, and
[src/command_tests/](src/command_tests/) has a file of tests for each command and for each wider rule.
The scripts in [test/](test/) run the built program.
