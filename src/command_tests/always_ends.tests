// On a day when an `always ends` line applies, the condition doesn't hold.
import server/scenarios { run_command }
import ../main { lowercase_lines, printed, with_example, with_files }
import ./samples { bar_rules }

test "a vendor who's barred on the day that they get a badge has none" with scenarios {
  with_example(() => {
    expect run_command("record Cy badge_issued --on 2026-12-10 --new-vendor").exit_code == 0
    expect run_command("record Cy barred --on 2026-12-10").stdout
      .contains("\nbadge\n  LOSES 2026-12-10 to 2027-12-09 (365 days)\n")
    expect lowercase_lines("status Cy")[2..] == ["cy no no no no no"]
  })
}

test "a bar beats a new badge in either order, but a returned badge doesn't" with scenarios {
  rows = """
    1,2026-12-01,Eve,badge_issued,2026-12-01,,
    2,2026-12-01,Eve,spot_given,2026-12-01,,
    3,2026-12-10,Cy,badge_issued,2026-12-10,,
    4,2026-12-10,Cy,spot_given,2026-12-10,,
    5,2026-12-10,Cy,barred,2026-12-10,,
    6,2026-12-10,Di,barred,2026-12-10,,
    7,2026-12-10,Di,badge_issued,2026-12-10,,
    8,2026-12-10,Eve,badge_returned,2026-12-10,,
    9,2026-12-10,Eve,badge_issued,2026-12-10,,
    """
  with_files(bar_rules, rows, () => {
    expect run_command("status --known-on 2026-12-10") == printed("""
      Standing on 2026-12-10, as known on 2026-12-10
      vendor  badge  spot  welcome
      Cy      no     no    no
      Di      no     no    no
      Eve     yes    yes   no
      """)
  })
}

test "a bar on a badge's first day leaves no period, so nothing starts with it" with scenarios {
  rows = """
    1,2026-12-10,Cy,badge_issued,2026-12-10,,
    2,2026-12-12,Cy,barred,2026-12-10,,
    """
  with_files(bar_rules, rows, () => {
    expect run_command("effect 2") == printed("""
      Note 2 about Cy, recorded on 2026-12-12: barred on 2026-12-10 (2 days late)

      badge
        LOSES 2026-12-10 to 2027-12-09 (365 days)
             first day   last day    started by             ended by
        was  2026-12-10  2027-12-09  badge_issued (note 1)  lapse, 1 year from 2026-12-10 (to come)

      welcome
        LOSES 2026-12-10 to 2026-12-12 (3 days)
             first day   last day    started by      ended by
        was  2026-12-10  2026-12-12  start of badge  lapse, 3 days from 2026-12-10 (to come)
      """)
  })
}

test "a bar is named before a plain end on its day, and a later start works" with scenarios {
  rows = """
    1,2026-12-01,Cy,badge_issued,2026-12-01,,
    2,2026-12-01,Cy,spot_given,2026-12-01,,
    3,2026-12-10,Cy,badge_returned,2026-12-10,,
    4,2026-12-10,Cy,badge_issued,2026-12-10,,
    5,2026-12-10,Cy,barred,2026-12-10,,
    6,2026-12-20,Cy,badge_issued,2026-12-20,,
    """
  with_files(bar_rules, rows, () => {
    expect run_command("timeline Cy --known-on 2026-12-31") == printed("""
      Cy, as known on 2026-12-31
      condition  first day   last day    started by             ended by
      badge      2026-12-01  2026-12-09  badge_issued (note 1)  barred (note 5)
      badge      2026-12-20  2027-12-19  badge_issued (note 6)  lapse, 1 year from 2026-12-20 (to come)
      spot       2026-12-01  2026-12-09  spot_given (note 2)    end of badge
      welcome    2026-12-01  2026-12-03  start of badge         lapse, 3 days from 2026-12-01
      welcome    2026-12-20  2026-12-22  start of badge         lapse, 3 days from 2026-12-20
      """)
  })
}

test "`always ends` only applies when its guard lets it" with scenarios {
  appeal_rules = """
    event appeal_lodged, badge_issued, barred

    condition appeal
      starts on appeal_lodged

    condition badge
      starts on badge_issued
      always ends on barred unless appeal
    """
  rows = """
    1,2026-12-10,Cy,appeal_lodged,2026-12-10,,
    2,2026-12-10,Cy,badge_issued,2026-12-10,,
    3,2026-12-10,Cy,barred,2026-12-10,,
    4,2026-12-10,Di,badge_issued,2026-12-10,,
    5,2026-12-10,Di,barred,2026-12-10,,
    """
  with_files(appeal_rules, rows, () => {
    expect run_command("status --known-on 2026-12-10") == printed("""
      Standing on 2026-12-10, as known on 2026-12-10
      vendor  appeal  badge
      Cy      yes     yes
      Di      no      no
      """)
  })
}
