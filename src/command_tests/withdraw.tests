// `withdraw`, which adds a note that an earlier one was wrong.
import server/scenarios { run_command, write_file }
import ../main { example_notes, lowercase_lines, printed, refused, with_example, with_files }
import ./samples { corrected_rows, place_rules }

test "a withdrawal undoes a note from the day that it's recorded" with scenarios {
  with_example(() => {
    expect run_command("withdraw 12 --remark 'never agreed'").stdout
      .contains("spot\n  LOSES 2026-11-15 to 2026-12-05")
    expect not run_command("timeline Ana").stdout.contains("note 12")
    expect run_command("notes Ana").stdout.ends_with("never agreed\n")
    expect run_command("status Ana --on 2026-11-30").stdout.ends_with("no (yes, as known then)\n")
    expect run_command("timeline Ana --known-on 2027-02-28").stdout.contains("note 12")
  })
}

test "a withdrawn note still counts on the days before it was withdrawn" with scenarios {
  with_example(() => {
    expect run_command("timeline Bo --known-on 2026-11-12").stdout
      .contains("spot            2026-11-10  2026-11-11  spot_given (note 8)    end of badge\n")
    expect not run_command("timeline Bo --known-on 2026-11-13").stdout.contains("barred")
  })
}

test "a corrected note is withdrawn by its latest number, and no older one comes back"
    with scenarios {
  with_files(place_rules, corrected_rows, () => {
    expect run_command("withdraw 4") == refused("note 4 was corrected by note 5")
    expect run_command("withdraw 5") == refused("note 5 was corrected by note 6")
    expect run_command("withdraw 6").exit_code == 0
    expect lowercase_lines("timeline Bo")[4..] == ["spot never"]
  })
}

test "withdrawing a correction doesn't bring the old note back" with scenarios {
  rows = """
    13,2026-12-01,Ana,spot_given at pier,2026-10-05,3,
    14,2026-12-02,Ana,,,13,
    """
  with_example(() => {
    write_file("notes.csv", concat([example_notes, rows]))
    expect run_command("status Ana --on 2026-10-20 --known-on 2026-12-31") == printed("""
      Standing on 2026-10-20, as known on 2026-12-31
      vendor  badge  trial  established  agreed_absence  spot
      Ana     yes    yes    no           no              no (yes, as known then)
      """)
  })
}
