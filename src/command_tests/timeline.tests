// `timeline`, which lists a vendor's periods and places.
import server/scenarios { run_command, write_file }
import ../main { lowercase_lines, printed, with_example, with_files }
import ../model { DayChoice, Plan, Steps, Who, days_between, held_days, recorded_by }
import ../place_model { Drawn }
import ./samples { place_rules }

test "a late note of an absence saves the spot, but not in what was known before" with scenarios {
  with_example(() => {
    expect run_command("timeline ana") == printed("""
      Ana, as known on 2027-03-01
      condition       first day   last day    started by                ended by
      badge           2026-10-01  2027-09-30  badge_issued (note 2)     lapse, 1 year from 2026-10-01 (to come)
      trial           2026-10-01  2026-10-28  induction (note 1)        lapse, 4 weeks from 2026-10-01
      established     2026-10-29  no end      lapse of trial
      agreed_absence  2026-11-04  2026-11-24  absence_agreed (note 12)  came_back (note 11)
      spot            2026-10-05  2026-12-05  spot_given (note 3)       lapse, 14 days from 2026-11-01 plus 21 paused days

      place          first day   last day
      station steps  2026-10-05  2026-12-05
      """)
    expect run_command("timeline ana --known-on 2026-11-26") == printed("""
      Ana, as known on 2026-11-26
      condition       first day   last day    started by             ended by
      badge           2026-10-01  2027-09-30  badge_issued (note 2)  lapse, 1 year from 2026-10-01 (to come)
      trial           2026-10-01  2026-10-28  induction (note 1)     lapse, 4 weeks from 2026-10-01
      established     2026-10-29  no end      lapse of trial
      agreed_absence  never
      spot            2026-10-05  2026-11-14  spot_given (note 3)    lapse, 14 days from 2026-11-01

      place          first day   last day
      station steps  2026-10-05  2026-11-14
      """)
  })
}

test "timeline lists each unbroken stay at a place, by first day and then place" with scenarios {
  rows = """
    1,2026-10-01,Eve,badge_issued,2026-10-01,,
    2,2026-10-01,Eve,spot_given at market,2026-10-01,,
    3,2026-10-05,Eve,spot_given,2026-10-05,,
    4,2026-10-10,Eve,spot_given at library,2026-10-10,,
    5,2026-10-10,Eve,spot_given at bridge,2026-10-10,,
    6,2026-10-15,Eve,spot_given at library,2026-10-15,,
    7,2026-11-10,Eve,spot_given,2026-11-10,,
    8,2026-11-20,Eve,spot_given at market,2026-11-13,,
    """
  with_files(place_rules, rows, () => {
    expect run_command("timeline Eve --known-on 2026-11-30") == printed("""
      Eve, as known on 2026-11-30
      condition       first day   last day    started by             ended by
      badge           2026-10-01  no end      badge_issued (note 1)
      agreed_absence  never
      spot            2026-10-01  2026-10-28  spot_given (note 2)    lapse, 14 days from 2026-10-15
      spot            2026-11-10  2026-11-26  spot_given (note 7)    lapse, 14 days from 2026-11-13

      place    first day   last day
      market   2026-10-01  2026-10-09
      bridge   2026-10-10  2026-10-14
      library  2026-10-10  2026-10-28
      market   2026-11-13  2026-11-26
      """)
  })
}

test "timeline joins the days of two starts at one place, however it's spelled" with scenarios {
  moving_rules = """
    event induction, given

    condition trial
      starts on induction
      lapses after 1 month

    condition spot
      has a place
      starts on given
    """
  rows = """
    1,2026-01-31,Cy,given at pier,2026-01-31,,
    2,2026-02-10,Cy,given at bridge,2026-02-10,,
    3,2026-02-12,Cy,given at Bridge,2026-02-12,,
    4,2026-02-12,Cy,induction,2026-01-31,,
    """
  with_files(moving_rules, rows, () => {
    expect run_command("timeline Cy --known-on 2026-03-15") == printed("""
      Cy, as known on 2026-03-15
      condition  first day   last day    started by          ended by
      trial      2026-01-31  2026-02-27  induction (note 4)  lapse, 1 month from 2026-01-31
      spot       2026-01-31  no end      given (note 1)

      place   first day   last day
      pier    2026-01-31  2026-02-09
      bridge  2026-02-10  no end
      """)
  })
}

test "a start that didn't apply moves nobody, even on the day of one that did" with scenarios {
  lending_rules = """
    event given, lent, badge_issued
    condition badge
      starts on badge_issued
    condition spot
      has a place
      starts on given while badge
      starts on lent
    """
  rows = """
    1,2026-10-01,Eve,lent at market,2026-10-01,,
    2,2026-10-01,Eve,given at bridge,2026-10-01,,
    3,2026-10-05,Eve,given at library,2026-10-05,,
    """
  with_files(lending_rules, rows, () => {
    expect lowercase_lines("timeline Eve")[4..]
      == ["", "place first day last day", "market 2026-10-01 no end"]
  })
}

test "timeline lists the model's days, as known on any date" (
  drawn: [Plan; 4],
  steps: Steps,
  later: DayChoice,
) with scenarios {
  (plans, entries) = (model.made_valid(drawn), model.entries(steps))
  (who, known_on) = (entries[0].who, entries[0].recorded + later)
  with_files(model.rules_text(plans, :days), model.rows_text(entries), () => {
    var listed = List.filled(plans.size, List.filled(model.Scale.days.day_count, false))
    for line in lowercase_lines("timeline {who.name} --known-on {model.date(known_on)}")[2..] {
      [name, first, last, ..] = line.words().list() else continue
      at = name.trim_prefix("c").to_int() else panic("a row begins with a condition")
      for day in days_between(first, if last == "no" { "9999" } else { last }) {
        listed[at][day] = true
      }
    }

    expect listed == held_days(plans, recorded_by(entries, known_on), who)
  })
}

test "timeline adds the model's places, and is otherwise as it would be without them" (drawn: Drawn)
    with scenarios {
  office = drawn.made_valid()
  with_files(office.rules_text(), model.rows_text(office.entries), () => {
    known = Who.all.filter(who => office.entries.any(entry => entry.who == who))
    answers = known.map(who => lowercase_lines("timeline {who.name}"))
    write_file("rules.txt", model.rules_text(office.plans, :days))
    write_file("notes.csv", model.notes_text(model.entries(drawn.steps)))
    for at, who in known {
      var expected = lowercase_lines("timeline {who.name}")
      rows = office.stay_rows(who)
      if not rows.is_empty() { expected += ["", "place first day last day"] + rows }
      expect answers[at] == expected
    }
  })
}
