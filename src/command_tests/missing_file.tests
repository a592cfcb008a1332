// Only the first note about a vendor starts a notes file, and every other command says it's
// missing.
import server/scenarios { read_file, remove_file, run_command, write_file }
import ../main { printed, refused, stopped, with_example }

test "the first note creates the file" with scenarios {
  with_example(() => {
    remove_file("notes.csv")
    expect run_command("record Cy induction --new-vendor --dry-run").exit_code == 0
    expect read_file("notes.csv") is none
    expect run_command("record Cy induction --new-vendor").stdout.contains("gains 2027-03-01 to")
    expect run_command("record Cy barred --on 2027-03-03").stdout.contains("(2 days ahead)")
    expect run_command("check") == printed("No mistakes in 5 conditions and 2 notes.")
  })
}

test "a mistyped file name isn't taken for an office with no notes" with scenarios {
  missing = "\"note.csv\": no such file or folder"
  with_example(() => {
    expect run_command("record Ana sold --notes note.csv")
      == stopped("{missing}. To start a new file, add --new-vendor")
    expect run_command("withdraw 3 --notes note.csv") == stopped(missing)
    expect run_command("correct 3 --on 2026-10-01 --notes note.csv") == stopped(missing)
    expect run_command("record Ana sold --notes note.csv --new-vendor").stderr
      == "standing: started a new file, note.csv\n"
  })
}

test "without --new-vendor, every command says that the notes file is missing" with scenarios {
  dry_run = each("", " --dry-run")
  command: Text = each(
    "check",
    "status",
    "timeline Ana",
    "places",
    "clashes",
    "notes Ana",
    "effect 3",
    "withdraw 3{dry_run}",
    "correct 3 --at pier --new-place{dry_run}",
    "record Ana spot_given --at pier --new-place{dry_run}",
    "record '' slod{dry_run}",
  )
  (option, name) = each(("", "notes.csv"), ("--notes x", "x"), ("--notes old/x", "old/x"))
  advice = if command.starts_with("record") {
    ". To start a new file, add --new-vendor"
  } else {
    ""
  }

  with_example(() => {
    remove_file("notes.csv")
    expect run_command("{command} {option}")
      == stopped("\"{name}\": no such file or folder{advice}")
    expect run_command("{command} {option} --rules y") == stopped("\"y\": no such file or folder")
    expect read_file(name) is none
  })
}

test "an empty notes file isn't missing" with scenarios {
  dry_run = each("", " --dry-run")
  with_example(() => {
    write_file("notes.csv", "")
    expect run_command("withdraw 3{dry_run}") == refused("there's no note 3")
    expect run_command("correct 3 --on 2026-10-01{dry_run}") == refused("there's no note 3")
    expect run_command("record Ana sold{dry_run}")
      == refused("there are no notes about Ana. If that's spelled right, add --new-vendor")
    expect run_command("record Ana sold --new-vendor{dry_run}").stderr == ""
  })
}

test "only the run that creates the notes file says so" with scenarios {
  with_example(() => {
    remove_file("notes.csv")
    expect run_command("record Cy sold --new-vendor --dry-run").stderr == ""
    expect run_command("record Cy sold --new-vendor --at pier")
      == refused("sold doesn't take a place")
    expect run_command("record Cy sold --new-vendor --notes old/x")
      == stopped("\"old/x\": no such file or folder")
    expect run_command("record Cy sold --new-vendor").stderr
      == "standing: started a new file, notes.csv\n"
    expect run_command("record Di sold --new-vendor").stderr == ""
  })
}
