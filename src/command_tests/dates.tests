// Every answer leaves out the notes that were recorded after today, or after `--known-on`.
import server/scenarios { CommandResult, move_clock, run_command, write_file }
import ../main { example_notes, printed, refused, with_example }

test "an answer about an earlier date is the same without the later notes" with scenarios {
  question = each(
    "status",
    "status Bo --on 2026-12-01",
    "timeline Ana",
    "timeline Bo",
    "notes Bo",
    "places --on 2026-11-20",
    "clashes",
  )
  (day, known_count) =
    each(("2026-09-30", 0), ("2026-11-01", 4), ("2026-11-12", 9), ("2026-11-26", 11))
  with_example(() => {
    answer = run_command("{question} --known-on {day}")
    write_file(
      "notes.csv",
      example_notes.utf8_lossy().lines().first_items(1 + known_count).join("\n"),
    )
    expect run_command("{question} --known-on {day}") == answer
  })
}

test "a vendor is unknown until a note about them is recorded" with scenarios {
  with_example(() => {
    expect run_command("timeline Bo --known-on 2026-11-08")
      == refused("no note about \"Bo\" was recorded by 2026-11-08")
  })
}

test "today is the date in the office's time zone" with scenarios {
  with_example(() => {
    expect run_command("TZ=HST10 timeline Ana").stdout.starts_with("Ana, as known on 2027-02-28\n")
  })
}

test "notes that were recorded after today aren't left out silently" with scenarios {
  with_example(() => {
    write_file("notes.csv", concat([example_notes, "13,2027-03-02,Ana,barred,2027-03-01,,\n"]))
    answer = run_command("timeline Ana")
    expect answer.stderr
      == "standing: the notes from 13 on were recorded after today, and are left out\n"
    expect answer.exit_code == 0 and not answer.stdout.contains("barred")
  })
}

test "effect doesn't show a loss from a note that was recorded after today" with scenarios {
  with_example(() => {
    write_file("notes.csv", concat([example_notes, "13,2027-03-02,Ana,barred,2027-03-01,,\n"]))
    answer = run_command("effect 13")
    expect answer.stdout == "" and answer.stderr.contains("recorded after today")
  })
}

test "effect says that there's no such note if it was recorded after today" with scenarios {
  with_example(() => {
    write_file("notes.csv", concat([example_notes, "13,2999-01-01,Ana,barred,2026-11-01,,\n"]))
    answer = run_command("effect 13")
    expect answer.exit_code == 1 and answer.stdout == ""
    expect answer.stderr.ends_with("standing: there's no note 13\n")
  })
}

test "every answer is the same without the notes recorded after today, but for a warning"
    with scenarios {
  question = each(
    "check",
    "status",
    "status Cy",
    "timeline Ana",
    "notes Ana",
    "places --on 2026-11-20",
    "clashes",
    "effect 12",
    "effect 13",
    "effect 14",
  )
  later = each(
    "13,2027-03-02,Ana,barred,2027-03-01,,\n",
    "13,2027-03-02,Aná,sold,2027-03-01,,\n",
    "13,2027-03-02,Bo,spot_given at station steps,2026-11-15,,\n",
    "13,2027-03-02,Ana,,,12,\n14,2037-01-01,Cy,induction,2026-11-01,,\n",
  )
  warning = "standing: the notes from 13 on were recorded after today, and are left out\n"
  with_example(() => {
    answer = run_command(question)
    write_file("notes.csv", concat([example_notes, later]))
    expect run_command(question) == CommandResult { ..answer, stderr: warning + answer.stderr }
  })
}

test "a clock that went back can't add to what was known earlier" with scenarios {
  with_example(() => {
    expect run_command("record Ana sold").exit_code == 0
    move_clock(-24h)
    expect run_command("record Ana sold")
      == refused("the last note was recorded on 2027-03-01, so the next can't be recorded earlier")
  })
}

test "a note from a clock that was ahead can be mended by hand" with scenarios {
  with_example(() => {
    write_file("notes.csv", concat([example_notes, "13,2037-03-01,Ana,sold,2037-03-01,,\n"]))
    expect run_command("record Bo sold").exit_code == 1
    write_file("notes.csv", concat([example_notes, "13,2027-03-01,Ana,sold,2027-03-01,,\n"]))
    expect run_command("check") == printed("No mistakes in 5 conditions and 13 notes.")
    expect run_command("record Bo sold").exit_code == 0
  })
}
