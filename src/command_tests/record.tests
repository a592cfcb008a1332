// `record`, which adds a note. effect.tests compares what it prints with the model.
import server/scenarios { read_file, run_command }
import ../main { example_notes, printed, refused, with_example, with_files }
import ./samples { place_rules, restored_rows }

test "a late note changes the past, and not what was known then" with scenarios {
  with_example(() => {
    known_before = run_command("timeline Bo --known-on 2027-02-28")
    answer = run_command("record bo absence_agreed --on 2026-11-20 --remark 'told Jo'")
    expect answer.stdout.contains("spot\n  gains 2026-11-24 to 2027-01-18 (56 days)\n")
    expect answer.stdout.contains("lapse, 14 days from 2026-11-10 plus 56 paused days\n")
    expect run_command("effect 13") == answer
    expect read_file("notes.csv")
      == example_notes.utf8_lossy() + "13,2027-03-01,Bo,absence_agreed,2026-11-20,,told Jo\n"
    expect run_command("timeline Bo --known-on 2027-02-28") == known_before
  })
}

test "by the example's rules, a sale during an agreed absence costs no day" with scenarios {
  with_example(() => {
    answer = run_command("record Ana sold --on 2026-11-06").stdout
    expect answer.contains("gains 2026-12-06 to 2026-12-08") and not answer.contains("LOSES")
  })
}

test "a vendor isn't new again once all their notes are withdrawn" with scenarios {
  with_files(place_rules, "1,2026-11-01,Ana,sold,2026-11-01,,\n2,2026-11-01,Ana,,,1,", () => {
    expect run_command("record Ana sold --new-vendor")
      == refused("there's already a vendor named Ana")
    expect run_command("record Ana sold").exit_code == 0
  })
}

test "record saves a place in the event's cell, as it was first spelled" with scenarios {
  with_files(place_rules, restored_rows, () => {
    expect run_command("record Bo spot_given --at ' STATION  steps'").stdout.lines()[0]
      == "Note 14 about Bo, recorded on 2027-03-01: spot_given at station steps on 2027-03-01"
    expect run_command("record Di spot_given --at 'Pier,  north' --new-place").exit_code == 0
    expect (read_file("notes.csv") else "").lines()[14..] == [
      "14,2027-03-01,Bo,spot_given at station steps,2027-03-01,,",
      "15,2027-03-01,Di,\"spot_given at Pier, north\",2027-03-01,,",
    ]
  })
}

test "record refuses a place that's missing, out of place, unknown or not new" with scenarios {
  (arguments, message) = each(
    ("spot_given", "spot_given needs a place, so add --at PLACE"),
    ("spot_given --new-place", "spot_given needs a place, so add --at PLACE"),
    ("sold --at library", "sold doesn't take a place"),
    ("sold --at ''", "sold doesn't take a place"),
    ("sold --new-place", "sold doesn't take a place"),
    ("spot_given --at '' --new-place", "the place's name is blank, or can't be printed"),
    ("spot_given --at LIBRARY --new-place", "there's already a place named library"),
    (
      "spot_given --at libary",
      "no note names the place libary any more. If that's spelled right, add --new-place",
    ),
    (
      "spot_given --at 'station step'",
      "no note names the place station step. If that's spelled right, add --new-place",
    ),
  )
  dry_run = each("", " --dry-run")
  with_files(place_rules, restored_rows, () => {
    saved = read_file("notes.csv")
    expect run_command("record Bo {arguments}{dry_run}") == refused(message)
    expect read_file("notes.csv") == saved
  })
}

test "a place is new again once all its notes are withdrawn, and keeps its spelling"
    with scenarios {
  with_files(place_rules, restored_rows, () => {
    expect run_command("withdraw 4").exit_code == 0
    expect run_command("record Bo spot_given --at library --dry-run").exit_code == 0
    expect run_command("withdraw 13").exit_code == 0
    expect run_command("record Bo spot_given --at library").exit_code == 1
    expect run_command("record Bo spot_given --at LIBRARY --new-place").stdout.lines()[0]
      == "Note 16 about Bo, recorded on 2027-03-01: spot_given at library on 2027-03-01"
    expect run_command("record Cy spot_given --at library").exit_code == 0
  })
}

test "noting a start again on its own day names the spot, and changes nothing else" with scenarios {
  naming = "record Di spot_given --on 2026-11-16 --at library"
  effect = """
    Note 14 about Di, recorded on 2027-03-01: spot_given at library on 2026-11-16 (105 days late)

    places
      gains library, 2026-11-16 to 2026-11-29 (14 days)
      CLASH with Cy at library, 2026-11-28 to 2026-11-29 (2 days)
    """
  with_files(place_rules, restored_rows, () => {
    expect run_command("{naming} --dry-run")
      == printed("{effect}\n\nThis was a dry run, so nothing was recorded.")
    expect run_command(naming) == printed(effect)
    expect run_command(naming).stdout.ends_with("\nIt changes nothing in the timeline.\n")
  })
}
