import ./notes_file
import ./rules_parser

const example_rules: [u8] = embed "../example/rules.txt"

// Returns all the conditions that rule 5 covers for this event.
fn safe_from(event: Str, read_rules: Rules) -> List<Text> {
  var reach = Reach { event }
  for condition in read_rules.conditions {
    if reach.leaves_alone(condition) { reach.untouched.add(condition.name) }
    if reach.only_helps(condition) { reach.safe.add(condition.name) }
  }

  expect reach.fits(read_rules)
  reach.safe.keys()
}

test "by the example's rules, no condition can lose a day to an agreed absence or a sale" {
  read_rules = rules_parser.parse(example_rules.utf8_lossy())
  expect safe_from(each("absence_agreed", "sold"), read_rules)
    == read_rules.conditions.map(condition => condition.name)
}

const trial_rules = """
  event induction, absence_agreed, reviewed
  condition away
    starts on absence_agreed
    lapses after 1 week
  condition trial
    starts on induction
    lapses after 4 weeks
    pauses while away
  condition established
  """

const trial_notes = """
  note,recorded,vendor,event,happened,withdraws,remark
  1,2026-10-01,Ana,induction,2026-10-01,,
  2,2026-10-12,Ana,reviewed,2026-10-12,,
  3,2026-10-20,Ana,absence_agreed,2026-10-10,,
  """

// Gives `established` these lines, which are separated by semicolons, and says whether rule 5
// covers it and which days the absence costs it.
fn cost_of_absence(lines: Str) -> Text {
  read_rules = rules_parser.parse("{trial_rules}\n{lines.replace(";", "\n")}")
  safe = safe_from("absence_agreed", read_rules)
  expect safe[..2] == ["away", "trial"]

  var text = Text(if safe.has("established") { "covered" } else { "not covered" })
  for change in impact.of_note(read_rules, notes_file.parse(trial_notes, read_rules), 3).changes {
    for span in change.lost {
      expect change.condition.name == "established"
      text += ", loses {calendar.date(span.from)} to {calendar.date(span.until - 1)}"
    }
  }

  text
}

test "an absence that pauses a trial puts off what the trial's lapse starts" {
  expect cost_of_absence("starts when trial lapses")
    == "not covered, loses 2026-10-29 to 2026-11-04"
}

// Each kind of line that the rule leaves out can really cost a day.
test cost_of_absence {
  "starts when trial ends"                                      => "not covered, loses 2026-10-29 to 2026-11-04"
  "starts on induction;ends on absence_agreed"                  => "not covered, loses 2026-10-10 to 9999-12-31"
  "starts on induction;ends when away starts"                   => "not covered, loses 2026-10-10 to 9999-12-31"
  "starts on induction;ends on reviewed while away"             => "not covered, loses 2026-10-12 to 9999-12-31"
  "starts on reviewed unless away"                              => "not covered, loses 2026-10-12 to 9999-12-31"
  "starts on induction;lapses after 2 weeks;renews on reviewed unless away" => "not covered, loses 2026-10-15 to 2026-10-25"
  "starts on induction;always ends on absence_agreed"           => "not covered, loses 2026-10-10 to 9999-12-31"
  "starts on induction;always ends on reviewed while away"      => "not covered, loses 2026-10-12 to 9999-12-31"
  "starts on induction;always ends on reviewed unless away"     => "covered"
  "starts on induction;ends on reviewed unless away"            => "covered"
  "starts on reviewed while away"                               => "covered"
  "starts on induction;lapses after 1 month;renews on absence_agreed" => "covered"
  "starts on induction;lapses after 1 month;pauses while trial" => "covered"
}
