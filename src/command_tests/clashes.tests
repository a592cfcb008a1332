// `clashes`, which lists the days on which two vendors have one place.
import server/scenarios { run_command }
import ../main { lowercase_lines, printed, with_files }
import ../model { DayChoice }
import ../place_model { Drawn }
import ./samples { place_rules, restored_rows }

test "clashes lists a clash once the note that caused it is known" with scenarios {
  with_files(place_rules, restored_rows, () => {
    expect run_command("clashes --known-on 2026-11-26")
      == printed("Clashes, as known on 2026-11-26\nNone.")
    expect run_command("clashes --known-on 2026-11-30") == printed("""
      Clashes, as known on 2026-11-30
      place          vendors  first day   last day
      station steps  Ana, Cy  2026-11-16  2026-11-29
      """)
    expect lowercase_lines("clashes")[2..] == ["station steps ana, cy 2026-11-16 2026-11-27"]
  })
}

test "clashes gives each run for each pair, even if it's still to come" with scenarios {
  rows = """
    1,2026-10-01,Fay,badge_issued,2026-10-01,,
    2,2026-10-01,Eve,badge_issued,2026-10-01,,
    3,2026-10-01,Gus,badge_issued,2026-10-01,,
    4,2026-10-01,Fay,spot_given at market,2026-10-01,,
    5,2026-10-02,Hal,spot_given at market,2026-10-02,,
    6,2026-10-05,Eve,spot_given at market,2026-10-05,,
    7,2026-10-08,Eve,spot_given_up,2026-10-08,,
    8,2026-10-08,Gus,spot_given at market,2026-10-08,,
    9,2026-10-12,Eve,spot_given at market,2026-10-12,,
    10,2026-10-20,Gus,barred,2026-10-09,,
    """
  with_files(place_rules, rows, () => {
    expect run_command("clashes --known-on 2026-10-15") == printed("""
      Clashes, as known on 2026-10-15
      place   vendors   first day   last day
      market  Eve, Fay  2026-10-05  2026-10-07
      market  Fay, Gus  2026-10-08  2026-10-14
      market  Eve, Fay  2026-10-12  2026-10-14
      market  Eve, Gus  2026-10-12  2026-10-21
      """)
  })
}

test "clashes gives the model's runs, as known on any date" (drawn: Drawn, known_on: DayChoice)
    with scenarios {
  office = drawn.made_valid()
  with_files(
    office.rules_text(),
    model.rows_text(office.entries),
    () => for day in [Int(known_on), 100] {
      rows = office.known_on(day).clash_rows()
      expect lowercase_lines("clashes --known-on {model.date(day)}")[1..]
        == if rows.is_empty() { ["none."] } else { ["place vendors first day last day"] + rows }
    },
  )
}
