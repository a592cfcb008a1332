// `correct`, which mends a note's day or place.
import server/scenarios { read_file, run_command, write_file }
import ../main {
  example_notes, example_rules, lowercase_lines, printed, refused, with_example, with_files,
}
import ../model { DayChoice, Entry, Happening, Position, Spot, Steps, Who }
import ../place_model { Drawn }
import ./samples { corrected_rows, place_rules, restored_rows }

test "correct mends a day, and shows just the difference" with scenarios {
  with_example(() => {
    known_before = run_command("timeline Ana --known-on 2027-02-28")
    expect run_command("correct 5 --on 2026-10-29") == printed("""
      Corrected for Ana: sold on 2026-10-29 (was sold on 2026-11-01)

      spot
        LOSES 2026-12-03 to 2026-12-05 (3 days)
             first day   last day    started by           ended by
        was  2026-10-05  2026-12-05  spot_given (note 3)  lapse, 14 days from 2026-11-01 plus 21 paused days
        now  2026-10-05  2026-12-02  spot_given (note 3)  lapse, 14 days from 2026-10-29 plus 21 paused days

      places
        LOSES station steps, 2026-12-03 to 2026-12-05 (3 days)
      """)
    expect run_command("timeline Ana --known-on 2099-01-01") == printed("""
      Ana, as known on 2099-01-01
      condition       first day   last day    started by                ended by
      badge           2026-10-01  2027-09-30  badge_issued (note 2)     lapse, 1 year from 2026-10-01
      trial           2026-10-01  2026-10-28  induction (note 1)        lapse, 4 weeks from 2026-10-01
      established     2026-10-29  no end      lapse of trial
      agreed_absence  2026-11-04  2026-11-24  absence_agreed (note 12)  came_back (note 11)
      spot            2026-10-05  2026-12-02  spot_given (note 3)       lapse, 14 days from 2026-10-29 plus 21 paused days

      place          first day   last day
      station steps  2026-10-05  2026-12-02
      """)
    expect run_command("timeline Ana --known-on 2027-02-28") == known_before
    expect read_file("notes.csv")
      == example_notes.utf8_lossy() + "13,2027-03-01,Ana,sold,2026-10-29,5,\n"
  })
}

test "correct mends a place, keeps the remark, and forgets the misspelling" with scenarios {
  rows = """
    13,2026-11-28,Cy,badge_issued,2026-11-02,,
    14,2026-11-28,Cy,spot_given at staton steps,2026-11-16,,told Jo
    """
  with_example(() => {
    write_file("notes.csv", concat([example_notes, rows]))
    expect run_command("correct 14 --at 'Station Steps'") == printed("""
      Corrected for Cy: spot_given at station steps on 2026-11-16 (was spot_given at staton steps on 2026-11-16)

      places
        gains station steps, 2026-11-16 to 2026-11-29 (14 days)
        LOSES staton steps, 2026-11-16 to 2026-11-29 (14 days)
        CLASH with Ana at station steps, 2026-11-16 to 2026-11-29 (14 days)
      """)
    expect run_command("places --on 2026-11-20 --known-on 2099-01-01") == printed("""
      Places on 2026-11-20, as known on 2099-01-01
      place          held by
      library        Bo
      station steps  Ana, Cy (CLASH)
      """)
    expect run_command("notes Cy").stdout.ends_with(", correcting note 14   told Jo\n")
    expect run_command("record Bo spot_given --at 'staton steps'") == refused(
      "no note names the place staton steps any more. If that's spelled right, add --new-place"
    )
  })
}

test "a dry run of a correction leaves the notes alone" with scenarios {
  with_example(() => {
    expect run_command("correct 4 --on 2026-10-18 --dry-run") == printed("""
      Corrected for Ana: sold on 2026-10-18 (was sold on 2026-10-19)
      It changes nothing in the timeline.

      This was a dry run, so nothing was recorded.
      """)
    expect read_file("notes.csv") == example_notes.utf8_lossy()
  })
}

test "correct refuses a note that doesn't count, a bad place, or no change" with scenarios {
  (arguments, message) = each(
    ("0 --on 2026-11-11", "there's no note 0"),
    ("13 --on 2026-11-11", "there's no note 13"),
    ("9 --on 2026-11-11", "note 9 is already withdrawn"),
    ("10 --on 2026-11-11", "note 10 is a withdrawal. To undo it, record the event again"),
    ("5 --at library", "sold doesn't take a place"),
    ("5 --on 2026-11-11 --new-place", "sold doesn't take a place"),
    ("8 --on 2026-11-11 --new-place", "spot_given needs a place, so add --at PLACE"),
    ("8 --on 2026-11-11 --at ''", "the place's name is blank, or can't be printed"),
    ("8 --at pier", "no note names the place pier. If that's spelled right, add --new-place"),
    ("3 --at LIBRARY --new-place", "there's already a place named library"),
    ("8 --on 2026-11-10 --at Library", "neither the day nor the place of note 8 would change"),
    ("8 --at Library", "neither the day nor the place of note 8 would change"),
    ("5 --on 2026-11-01", "neither the day nor the place of note 5 would change"),
    ("5", "neither the day nor the place of note 5 would change"),
  )
  dry_run = each("", " --dry-run")
  with_example(() => {
    expect run_command("correct {arguments}{dry_run}") == refused(message)
    expect read_file("notes.csv") == example_notes.utf8_lossy()
  })
}

test "a note can be corrected again, even back to a place that was forgotten" with scenarios {
  with_example(() => {
    expect run_command("correct 8 --on 2026-11-11 --at Pier --new-place").stdout.lines()[0]
      == "Corrected for Bo: spot_given at Pier on 2026-11-11 (was spot_given at library on 2026-11-10)"
    expect run_command("correct 8 --on 2026-11-12") == refused("note 8 was corrected by note 13")
    expect run_command("correct 13 --at LIBRARY").stderr.contains("add --new-place")
    expect run_command("correct 13 --at LIBRARY --new-place").stdout.lines()[0]
      == "Corrected for Bo: spot_given at library on 2026-11-11 (was spot_given at Pier on 2026-11-11)"
    expect lowercase_lines("places --on 2026-11-11")[2..] == ["library bo", "station steps ana"]
  })
}

test "a note with no place can be given another day without one, or be given one" with scenarios {
  with_files(place_rules, restored_rows, () => {
    expect run_command("correct 8 --on 2026-11-17").stdout.lines()[0]
      == "Corrected for Di: spot_given on 2026-11-17 (was spot_given on 2026-11-16)"
    expect run_command("correct 14 --at library") == printed("""
      Corrected for Di: spot_given at library on 2026-11-17 (was spot_given on 2026-11-17)

      places
        gains library, 2026-11-17 to 2026-11-30 (14 days)
        CLASH with Cy at library, 2026-11-28 to 2026-11-30 (3 days)
      """)
  })
}

test "naming the latest start of a vendor who has moved dates the place from the move"
    with scenarios {
  rows = """
    1,2026-11-01,Ana,badge_issued,2026-11-01,,
    2,2026-11-01,Ana,spot_given,2026-11-01,,
    3,2026-11-10,Ana,spot_given,2026-11-10,,moved
    """
  with_files(example_rules.utf8_lossy(), rows, () => {
    expect run_command("correct 3 --at 'market gate' --new-place") == printed("""
      Corrected for Ana: spot_given at market gate on 2026-11-10 (was spot_given on 2026-11-10)

      places
        gains market gate, 2026-11-10 to 2026-11-23 (14 days)
      """)
  })
}

test "mending a place shows no condition, even if another note starts it that day" with scenarios {
  with_files(place_rules, restored_rows, () => {
    expect run_command("record Di spot_given --on 2026-11-16 --at library").exit_code == 0
    expect lowercase_lines("correct 8 --at library")[1..] == ["it changes nothing in the timeline."]
  })
}

test "a row that corrects a note takes over from it, once it's recorded" with scenarios {
  with_files(place_rules, corrected_rows, () => {
    expect run_command("notes Bo") == printed("""
      Bo, as known on 2027-03-01
      note  recorded    says                                                                                        remark
      3     2026-11-02  badge_issued on 2026-11-02
      4     2026-11-04  spot_given at library on 2026-11-04 [corrected by note 5]                                   told Jo
      5     2026-11-05  spot_given at library on 2026-11-02 (3 days late), correcting note 4 [corrected by note 6]  told Jo
      6     2026-11-06  spot_given at station steps on 2026-11-02 (4 days late), correcting note 5                  told Jo
      """)
    expect lowercase_lines("timeline Bo --known-on 2026-11-04")[7..]
      == ["library 2026-11-04 2026-11-17"]
    expect lowercase_lines("timeline Bo --known-on 2026-11-05")[7..]
      == ["library 2026-11-02 2026-11-15"]
    expect lowercase_lines("timeline Bo")[7..] == ["station steps 2026-11-02 2026-11-15"]
    expect lowercase_lines("status Bo --on 2026-11-03")[2..]
      == ["bo yes no yes (no, as known then)"]
    expect lowercase_lines("places --on 2026-11-03")[2..] == ["station steps ana, bo (clash)"]
    expect lowercase_lines("clashes")[2..] == ["station steps ana, bo 2026-11-02 2026-11-14"]
  })
}

// Picks one of the notes that stand, and gives it another day, another place, both or neither.
data Mend { pick: Position, day: DayChoice?, spot: Spot? }

// Returns all that's said of days and places, without the reasons, which cite notes by number.
fn days_and_places(vendors: [Who]) -> List<Text> {
  var lines = lowercase_lines("clashes") + lowercase_lines("places --on {model.date(12)}")
  for who in vendors {
    for line in lowercase_lines("timeline {who.name}") {
      lines.push(line.words().list().first_items(3).join(" "))
    }
  }

  lines
}

test "corrections give the days and places of a file in which the notes were right all along" (
  drawn: Drawn,
  mends: [Mend; 4],
) with scenarios {
  office = drawn.made_valid()
  with_files(office.rules_text(), model.rows_text(office.entries), () => {
    // These are the notes that stand, as if nothing had ever been wrong, and each one's number.
    var numbers = List.filled_by(office.entries.size, at => at + 1)
    numbers.retain(number => model.stands(office.entries, number - 1))
    var right = numbers.map(number => Entry { ..office.entries[number - 1], corrects: none })
    if right.is_empty() { return }

    var note_count = office.entries.size
    for mend in mends {
      at = mend.pick % right.size
      :tells(was) = right[at].says else panic("a note that stands tells of an event")
      var arguments = "correct {numbers[at]}", mended = right[at]
      if mend.day is some(day) {
        arguments += " --on {model.date(day)}"
        mended.says = :tells(Happening { ..was, day })
      }

      if mend.spot is some(spot) and office.takes_spot(was.kind) {
        arguments += " --at {spot.name}"
        if not model.is_named(spot, right) { arguments += " --new-place" }
        mended.spot = spot
      }

      if mended == right[at] {
        saved = read_file("notes.csv")
        expect run_command(arguments).exit_code == 1 and read_file("notes.csv") == saved
        continue
      }

      lines = lowercase_lines(arguments)
      if mended.says == right[at].says { expect not lines.any(line => line.contains("started by")) }
      right[at] = mended
      note_count += 1
      numbers[at] = note_count
    }

    vendors = Who.all.filter(who => right.any(entry => entry.who == who))
    corrected = days_and_places(vendors)
    write_file("notes.csv", model.notes_text(right))
    expect corrected == days_and_places(vendors)
  })
}
