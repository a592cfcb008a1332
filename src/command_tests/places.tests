// `places`, which says who had each place on a day.
import server/scenarios { run_command }
import ../main { lowercase_lines, printed, refused, with_files }
import ../model { DayChoice }
import ../place_model { Drawn }
import ./samples { bar_rules, place_rules, restored_rows }

test "places says who had each place on a day, and marks a clash" with scenarios {
  with_files(place_rules, restored_rows, () => {
    expect run_command("places --on 2026-11-20 --known-on 2026-11-30") == printed("""
      Places on 2026-11-20, as known on 2026-11-30
      place          held by
      library        nobody
      station steps  Ana, Cy (CLASH)
      (no place)     Di
      """)
    expect run_command("places --known-on 2026-11-15") == printed("""
      Places on 2026-11-15, as known on 2026-11-15
      place          held by
      library        Bo
      station steps  nobody
      """)
    expect run_command("places").stdout
      .starts_with("Places on 2027-03-01, as known on 2027-03-01\n")
  })
}

test "places and vendors sort whatever their case, and are spelled as first noted" with scenarios {
  rows = """
    1,2026-10-01,Bo,given at Pier,2026-10-01,,
    2,2026-10-01,Bo,,,1,
    3,2026-10-01,BO,given at pier,2026-10-01,,
    4,2026-10-01,ana,given at PIER,2026-10-01,,
    5,2026-10-01,Cy,given at bridge,2026-10-01,,
    """
  with_files("event given\ncondition spot\nstarts on given\nhas a place", rows, () => {
    expect run_command("places").stdout.lines()[2..] == ["bridge  Cy", "Pier    ana, Bo (CLASH)"]
  })
}

test "asking about places is refused if no condition has one" with scenarios {
  with_files(bar_rules, "", () => {
    expect run_command(each("places", "clashes"))
      == refused("no condition in the rules has a place")
  })
}

test "places gives the model's holders, as known on any date" (drawn: Drawn, known_on: DayChoice)
    with scenarios {
  office = drawn.made_valid()
  with_files(
    office.rules_text(),
    model.rows_text(office.entries),
    () => for day in 0..30 by 3 {
      expect lowercase_lines("places --on {model.date(day)} --known-on {model.date(known_on)}")[2..]
        == office.known_on(known_on).holder_rows(day)
    },
  )
}
