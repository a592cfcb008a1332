// `notes`, which lists the notes about a vendor.
import server/scenarios { run_command, write_file }
import ../main { example_notes, printed, with_example, with_files }
import ./samples { place_rules, restored_rows }

test "notes says how late each was, and which were withdrawn" with scenarios {
  with_example(() => {
    expect run_command("notes Bo") == printed("""
      Bo, as known on 2027-03-01
      note  recorded    says                                 remark
      6     2026-11-09  induction on 2026-11-09
      7     2026-11-09  badge_issued on 2026-11-09
      8     2026-11-10  spot_given at library on 2026-11-10
      9     2026-11-12  barred on 2026-11-12 [withdrawn]
      10    2026-11-13  note 9 was wrong                     wrong vendor
      """)
    expect run_command("notes Ana").stdout.contains("absence_agreed on 2026-11-04 (23 days late)")
  })
}

test "a note's place is shown as it was first spelled, but not under started by" with scenarios {
  with_files(place_rules, restored_rows, () => {
    expect run_command("notes Cy") == printed("""
      Cy, as known on 2027-03-01
      note  recorded    says                                               remark
      5     2026-11-16  badge_issued on 2026-11-16
      6     2026-11-16  spot_given at station steps on 2026-11-16
      13    2026-12-01  spot_given at library on 2026-11-28 (3 days late)
      """)
    effect = run_command("effect 6").stdout
    expect effect.lines()[0]
      == "Note 6 about Cy, recorded on 2026-11-16: spot_given at station steps on 2026-11-16"
    expect effect.contains("  spot_given (note 6)  ")
  })
}

test "notes marks a corrected note, and says how far ahead an event was noted" with scenarios {
  rows = """
    13,2026-12-01,BO,spot_given at LIBRARY,2026-11-11,8,
    14,2026-12-02,Bo,absence_agreed,2026-12-03,,told Jo
    """
  with_example(() => {
    write_file("notes.csv", concat([example_notes, rows]))
    expect run_command("notes bo --known-on 2026-12-31") == printed("""
      Bo, as known on 2026-12-31
      note  recorded    says                                                                   remark
      6     2026-11-09  induction on 2026-11-09
      7     2026-11-09  badge_issued on 2026-11-09
      8     2026-11-10  spot_given at library on 2026-11-10 [corrected by note 13]
      9     2026-11-12  barred on 2026-11-12 [withdrawn]
      10    2026-11-13  note 9 was wrong                                                       wrong vendor
      13    2026-12-01  spot_given at library on 2026-11-11 (20 days late), correcting note 8
      14    2026-12-02  absence_agreed on 2026-12-03 (1 day ahead)                             told Jo
      """)
  })
}
