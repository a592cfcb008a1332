# standing

Works out what held for a street newspaper vendor on any day, such as a badge, a trial period or a
claim to a spot, and what the office knew then. Staff write the rules in `rules.txt`, and the command
keeps the notes in `notes.csv`. When a note arrives late, it shows the days that the vendor gains or
loses, and warns if someone else has their spot.

## Try it

    stet build -o tmp/standing
    export PATH="$PWD/tmp:$PATH"
    cp -r example tmp/office && cd tmp/office

Ana seemed to have lost her spot in November, until word came that her absence had been agreed:

    $ standing status --on 2026-11-20 --known-on 2026-11-30
    Standing on 2026-11-20, as known on 2026-11-30
    vendor  badge  trial  established  agreed_absence           spot
    Ana     yes    no     yes          yes (no, as known then)  yes (no, as known then)
    Bo      yes    yes    no           no                       yes

    $ standing effect 12
    Note 12 about Ana, recorded on 2026-11-27: absence_agreed on 2026-11-04 (23 days late)

    agreed_absence
      gains 2026-11-04 to 2026-11-24 (21 days)
           first day   last day    started by                ended by
      now  2026-11-04  2026-11-24  absence_agreed (note 12)  came_back (note 11)

    spot
      gains 2026-11-15 to 2026-12-05 (21 days)
           first day   last day    started by           ended by
      was  2026-10-05  2026-11-14  spot_given (note 3)  lapse, 14 days from 2026-11-01
      now  2026-10-05  2026-12-05  spot_given (note 3)  lapse, 14 days from 2026-11-01 plus 21 paused days (to come)

    places
      gains station steps, 2026-11-15 to 2026-12-05 (21 days)

| Command | What it does |
|-|-|
| `standing status` | Says what holds today for every vendor, or for one that you name. `--on DATE` asks about another day |
| `standing timeline Ana` | Lists her periods, and why each started and ended, and then her places |
| `standing places` | Says who has each place today. `--on DATE` asks about another day |
| `standing clashes` | Lists the days, past or to come, on which two vendors have one place |
| `standing notes Ana` | Lists the notes about her, with their numbers |
| `standing effect 12` | Shows how note 12 changed the timeline when it was recorded |
| `standing record Bo absence_agreed --on 2026-11-20 --remark "told Jo"` | Adds a note, recorded today, and shows its effect |
| `standing record Cy induction --new-vendor` | Adds the first note about a vendor |
| `standing record Bo spot_given --at "station steps"` | Adds a note that names a place. One that `places` doesn't list needs `--new-place` |
| `standing correct 5 --on 2026-10-29` | Mends the day of note 5, or with `--at` its place, and shows the difference |
| `standing withdraw 13` | Adds a note that note 13 was wrong, and shows its effect |
| `standing check` | Looks for mistakes in both files, and points out vendors whose names look alike |

`status`, `timeline`, `places`, `clashes` and `notes` take `--known-on DATE`, which ignores everything
that was recorded after that date. `record`, `correct` and `withdraw` take `--dry-run`. `--rules` and
`--notes` name other files. An option that takes a value may be given only once, so two sales need two
`record`s. Repeating a flag is harmless.

The exit code is 1 for a mistake in a file or a refusal, and 2 for a bad command line or a file that
can't be read or saved. It's 3 if the command did its work, but couldn't print the answer.

If the notes file is missing, every command says so, except that `record` with `--new-vendor` starts
one. It then says `started a new file` on standard error. An empty file isn't missing.

To bring in older records, write them in `notes.csv` as [the example](example/notes.csv) does,
numbered from 1 in the order that they were recorded. Don't edit the file while others are recording,
or saving it will lose their notes. Another spelling makes another vendor, so then run
`standing check`. It lists the names that match once accents, punctuation and spaces are left out:

    These may be one vendor: Jose (note 2), José (note 4)

They stay separate vendors until you spell their rows alike. Other misspellings, such as Ana and Anna,
aren't found, so also look through `standing status` for anyone who's listed twice.

A pasted Arabic or Hebrew name often has an invisible direction mark. These don't count in a vendor's or
a place's name, in the file or on the command line, and answers show names without them. They're U+061C,
U+200E, U+200F, U+202A to U+202E and U+2066 to U+2069. A name with nothing else is blank.

## Mending a day or a place

Use `correct`, with `--on`, `--at` or both. Whatever you don't give stays, including the remark:

    $ standing correct 5 --on 2026-10-29
    Corrected for Ana: sold on 2026-10-29 (was sold on 2026-11-01)

    spot
      LOSES 2026-12-03 to 2026-12-05 (3 days)
           first day   last day    started by           ended by
      was  2026-10-05  2026-12-05  spot_given (note 3)  lapse, 14 days from 2026-11-01 plus 21 paused days
      now  2026-10-05  2026-12-02  spot_given (note 3)  lapse, 14 days from 2026-10-29 plus 21 paused days

    places
      LOSES station steps, 2026-12-03 to 2026-12-05 (3 days)

`--at` and `--new-place` work as they do for `record`. A correction is refused if it would change
neither the day nor the place, or if the note is withdrawn or is a withdrawal. For the wrong vendor or
event, `withdraw` the note and `record` the right one.

The correction is a new note, and `standing notes` marks the old one `[corrected by note 13]`. Use that
new number to correct it again or withdraw it. Its row has the right event and day, and the old note's
number under `withdraws`:

    13,2027-01-07,Ana,sold,2026-10-29,5,

## The rules

    event spot_given, spot_given_up, sold

    condition spot
      has a place
      starts on spot_given while badge
      ends on spot_given_up
      ends when badge ends
      lapses after 14 days
      renews on sold
      pauses while agreed_absence

That's part of [example/rules.txt](example/rules.txt). A line can only name the events and the other
conditions that are above it, and `#` begins a comment.

| Line | Meaning |
|-|-|
| `starts on EVENT, …` | It holds from that day. If it already holds, this renews it |
| `ends on EVENT, …` | It no longer holds on that day, unless it's also started on that day |
| `always ends on EVENT, …` | It doesn't hold on that day, even if it's also started or renewed on that day. A later start works as usual |
| `lapses after 14 days` | It holds for 14 days, counting the day that it was last started or renewed. You can also write `weeks`, `months` or `years` |
| `renews on EVENT, …` | The count begins again. The day on which it would lapse is still in time, but after that it needs a new start |
| `pauses while CONDITION, …` | Days on which any of these hold aren't counted, and it doesn't lapse on one |
| `has a place` | The events in its `starts on` lines name a place. Only one condition may have this |

In place of `on EVENT`, you can write `when CONDITION starts`, `ends` or `lapses`, where a lapse also
counts as an end. A `starts`, `ends`, `always ends` or `renews` line can finish with `while CONDITION`
or `unless CONDITION`, and then it only applies on days when that holds, or doesn't.

A condition holds on the day that it starts, and not on the day that it ends or lapses. So
`when X ends while X`, `when X lapses while X` and `when X starts unless X` can never apply. Each is a
mistake, even in a line that lists other triggers too.

Notes have no time of day. So in the example, a badge `ends on badge_returned`, which lets a vendor
swap theirs and keep their standing, but it `always ends on barred`.

## Places

`record` needs `--at PLACE` for an event that starts the condition with a place, and refuses it for any
other. It's saved in the event's cell, as `spot_given at station steps`. A row that's written by hand
may leave the place out.

While the condition holds, a vendor has the place named by that period's latest start which applied
and named one. So a start elsewhere moves them from that day. If that day's starts name several places,
they have them all, and if the period has named none yet, `places` lists them under `(no place)`.

A clash is two vendors having one place on one day. It's for staff to settle, so the note is still
recorded, nobody loses anything, and the exit code is 0. Say that Bo was given Ana's spot:

    $ standing record Bo spot_given --on 2026-11-16 --at "station steps"
    …
    places
      gains station steps, 2026-11-16 to 2026-11-29 (14 days)
      LOSES library, 2026-11-16 to 2026-11-23 (8 days)
      CLASH with Ana at station steps, 2026-11-16 to 2026-11-29 (14 days)

`clashes` then lists those days, and `places` marks them with `(CLASH)`. A note that clears a clash
says `no clash now with Ana at station steps`, and gives the days.

**To name a spot that's already held,** add `has a place` to your rules, and correct the note that gave
it. `standing timeline` has its number under "started by". No period changes, so the effect has only a
`places` block:

    standing correct 21 --at "market gate" --new-place

**A misspelled place hides a clash,** since it's another place. Places match as vendors' names do,
whatever their case and spacing, but `check` doesn't look for ones that are alike. So think twice
before you add `--new-place`, and look through `standing places` for any that's listed twice. To mend
one, `correct` its note with `--at`. Once a place's notes are all corrected or withdrawn, `places` no
longer lists it, and it needs `--new-place` again. It keeps its first spelling.

## Limits

- The rules aren't dated. Editing them can change answers about the past, even with `--known-on`.
- A wrong note is corrected or withdrawn, not erased. It stays in the file, and in what was known until
  then.
- A mistake in any row, or in the rules, stops every command, even one about an earlier date. So an
  event that any note uses has to stay in the rules. Once a note names a place, so do `has a place`
  and that event's `starts on` line.
- In `notes.csv`, a cell whose opening quote is the last character of its line is a mistake, which
  catches a `"` that's used as a ditto mark. Other stray pairs of quotes can still join the last rows
  into one, as when one remark is `"ten` and the next is `twelve"`. That reads as a remark of several
  lines, so after you edit the file, see that `check` counts all of your notes.
- Rules under which good news costs days are accepted with no warning. `record --dry-run` shows the loss.
- Turkish ı and i are one letter in names, so Sıla and Sila are one vendor.
- Notes that are removed by other means can't be noticed, as when someone saves a spreadsheet that was
  opened before they were recorded, or a copy is cut short.
- A note that was recorded while the clock was ahead stops all recording until that date. To mend it,
  set the clock right and edit `notes.csv` while nobody is recording. In each such row, change
  `recorded` to the real date, which can't be before that of the row above. Change `happened` too if it
  came from the clock, and then run `standing check`.

## What's proved, and what's tested

[src/meaning.stet](src/meaning.stet) says what the rules' lines mean and who has which place, one day
at a time, and [src/noted.stet](src/noted.stet) says which notes count. The proofs start from the rules
and notes as they were read, and stop before an answer is put into words. They don't rule out a crash.
It's only tested that options such as `--dry-run` and `--known-on` reach the proved code, and which
spellings are the same vendor or place.

Proved, for all rules and notes:
- A vendor's timeline has exactly the days and the lapses that those definitions give, with each
  condition following its own lines. It comes from all of that vendor's notes that haven't been
  withdrawn or corrected, and from nobody else's.
- A condition's periods never overlap. It begins only with a start, and stops only with an end or a
  stated lapse. It never lapses early or on a paused day. A month from March 10 is over when April 10
  begins, and one from March 31 when April 30 begins. A year is twelve months.
- On a day when an `always ends` line applies, the condition doesn't hold, whatever else is noted.
- The same notes give the same days and the same places, however late and in whatever order they were
  recorded.
- The notes that count as known on a date are exactly those recorded by then.
- `status` has an answer for every vendor. It's the timeline's answer, and "as known then" is what the
  notes recorded by that day would say alone.
- A note's effect compares the vendor's days just before it was recorded with those just after. The
  gains are exactly the days that are held only with it, and the losses those held only without it.
- A vendor's places have exactly the days that the definition gives, and each place that `places` lists
  has exactly the vendors who have it on that day.
- `clashes` has a pair of vendors, a place and a day exactly if both have that place on that day.
- A note's effect has exactly the days at a place, and the days of a clash, that come or go with it,
  whoever they concern.
- Just after a correction, every vendor has the days and places that they'd have if the note had been
  right. A correction of the place alone changes no day of any condition.
- A correction keeps the note's vendor and event, and changes its day or its place. A withdrawal can't
  be corrected, and nor can a note that's already withdrawn or corrected.
- Naming places in the notes, or naming others, changes no day of any condition.
- Noting an event never costs a day of a condition that the event can only help, as rule 5 in
  [NOTES.md](NOTES.md) defines that. Other conditions can lose days, such as one that starts when a
  paused trial lapses. Correcting or withdrawing a note can cost days of any condition.
- Rules that are accepted never define a condition twice, or name one that isn't above.
- A trigger and a guard that are found to contradict each other really do apply on no day. Finding and
  refusing all such lines is only tested.
- A file is only written to add a note, and keeps all of its old text. A dry run writes nothing. A
  missing file is only started by a note that's asked for with `--new-vendor`.

Checked on every call:
- If `record`, `correct` or `withdraw` succeeds, and isn't a dry run, the saved file has the old notes
  unchanged and then just the one that was asked for. A correction has the day and the place that were
  given, and the rest as the wrong note had it, apart from any columns of your own.
- To check that, the command reads the new text back before it saves, and refuses if anything differs.
  It's proved that no save skips this check. That a good note always passes it is only tested.

Only tested:
- Reading both files, passing on what the command line gives, and printing the answer. What `status`,
  `timeline`, `effect`, `record`, `correct` and `withdraw` print is compared with a separate day-by-day
  model, on generated rules and notes with lapses in days. The periods are also compared with it for
  lapses in weeks, months and years.
- That a good correction is accepted, and that one of the place alone shows no condition's block. After
  several corrections, the days and places are compared with those of a file that was right all along.
- Which spellings are the same vendor, which ones `check` says look alike, that a note gets today's
  date, that `status` lists each vendor once and in order, the reasons given for a period, and the
  rest of each answer's wording.
- That the days of a place or a clash come as unbroken runs, once each and in order. Also which places
  `places` lists, whom it lists with no place, and where it says `(CLASH)`. What every command prints
  about places, apart from `notes`, is compared with the model too.
- Which spellings are the same place and which is shown, when a place is needed or refused, and that
  the line `has a place` leaves the conditions as they were.
- That a start or an end which is undone every time by the same trigger is refused, and that lines
  which both matter aren't. The pairs of lines are compared with a model that tries every kind of day.
  A `renews` line that's undone every time is accepted.
- That just the lines which can never apply are refused as such. Each line is judged alone, and
  compared with that model.
- That an option with two values is refused, that a missing or a new notes file is reported, and that a
  cell whose opening quote ends its line is refused, though any remark can be recorded.
- That direction marks in a name change nothing that's read, printed or saved.
- That by the example's rules, an agreed absence or a sale can only help every condition, and a
  vendor has no badge, trial, established standing or spot on the day of a bar.
- That a note or a correction is saved whole or not at all after a crash or a power cut, that a refusal
  leaves the file alone, and that no note is lost when several people record or correct at once.
- That every command works on 300,000 notes within seconds, even if half of them are withdrawals, or
  each names a place. So do `correct` and `notes` if each corrects the last. `clashes` has a row for
  each pair, so it grows with the square of a place's crowd.
