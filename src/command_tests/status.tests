// `status`, which says what held on a day.
import server/scenarios { run_command }
import ../main { lowercase_lines, printed, with_example, with_files }
import ../model { DayChoice, Plan, Steps, Who, held_days, recorded_by }

test "status says what held, and where the office then thought otherwise" with scenarios {
  with_example(() => {
    expect run_command("status --on 2026-11-20") == printed("""
      Standing on 2026-11-20, as known on 2027-03-01
      vendor  badge  trial  established  agreed_absence           spot
      Ana     yes    no     yes          yes (no, as known then)  yes (no, as known then)
      Bo      yes    yes    no           no                       yes
      """)
    expect run_command("status ANA --known-on 2026-11-20") == printed("""
      Standing on 2026-11-20, as known on 2026-11-20
      vendor  badge  trial  established  agreed_absence  spot
      Ana     yes    no     yes          no              no
      """)
    expect run_command("status Bo") == printed("""
      Standing on 2027-03-01, as known on 2027-03-01
      vendor  badge  trial  established  agreed_absence  spot
      Bo      yes    no     yes          no              no
      """)
  })
}

test "status gives the model's answers, now and as known then" (
  drawn: [Plan; 4],
  steps: Steps,
  day: DayChoice,
  known_on: DayChoice,
) with scenarios {
  (plans, entries) = (model.made_valid(drawn), model.entries(steps))
  known = recorded_by(entries, known_on)
  with_files(model.rules_text(plans, :days), model.rows_text(entries), () => {
    dates = "--on {model.date(day)} --known-on {model.date(known_on)}"
    var rows = List<Text>()
    for who in Who.all.filter(each => known.any(entry => entry.who == each)) {
      (now, then) = (held_days(plans, known, who), held_days(plans, recorded_by(known, day), who))
      var row = Text(who.name)
      for at in 0..plans.size {
        row += if now[at][day] { " yes" } else { " no" }
        if then[at][day] and not now[at][day] { row += " (yes, as known then)" }
        if now[at][day] and not then[at][day] { row += " (no, as known then)" }
      }

      expect lowercase_lines("status {who.name} {dates}")[2..] == [row]
      rows.push(row)
    }

    expect lowercase_lines("status {dates}")[2..] == rows
  })
}
