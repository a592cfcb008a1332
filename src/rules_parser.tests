import ./model { Line, Plan, Proviso, When }

const sample = """
  # Every kind of line
  event given, sold,gone
  event prüfung-2

  condition away
    starts on gone
    lapses after 1 week

  condition spot  # a claim
    starts on given, sold unless away
    ends when away lapses unless away
    always ends on gone while away
    lapses after 14 days
    renews when away starts, away ends
    pauses while away
  """

test "every kind of line is read" {
  read_rules = parse(sample)
  expect read_rules.events == Set.of(["given", "sold", "gone", "prüfung-2"])
  expect read_rules.conditions[0].lapse == Length { count: 1, unit: :week }

  unless_away = Guard { condition: "away", must_hold: false }
  while_away = Guard { condition: "away", must_hold: true }
  expect read_rules.conditions[1] == Condition {
    name: "spot",
    clauses: [
      Clause { verb: :starts, trigger: :event("given"), guard: unless_away },
      Clause { verb: :starts, trigger: :event("sold"), guard: unless_away },
      Clause { verb: :ends, trigger: :turn("away", :lapses), guard: unless_away },
      Clause { verb: :always_ends, trigger: :event("gone"), guard: while_away },
      Clause { verb: :renews, trigger: :turn("away", :starts), guard: none },
      Clause { verb: :renews, trigger: :turn("away", :ends), guard: none },
    ],
    lapse: Length { count: 14, unit: :day },
    paused_by: ["away"],
  }
}

test "a file from a Windows editor reads the same" {
  expect parse("\u{feff}" + sample.replace("\n", "\r\n")) == parse(sample)
}

fn mistake_in_file(text: Str) -> Text {
  _ = parse(text) catch mistake { return "{mistake.line}: {mistake.message}" }

  "none"
}

// The lines are separated by semicolons, and the first is line 4.
fn mistake_in(lines: Str) -> Text {
  mistake_in_file("event a, b\ncondition c\nstarts on a\n" + lines.replace(";", "\n"))
}

test mistake_in {
  "event c"                                   => "4: c is named twice"
  "condition a"                               => "4: a is named twice"
  "event d,"                                  => "4: expected a name, but the line ends"
  "event d;ends on d"                         => "5: expected event or condition, but found \"ends on d\""
  "stops on b"                                => "4: expected starts, ends, lapses, renews or pauses, but found \"stops on b\""
  "ends b"                                    => "4: expected on or when, but found \"b\""
  "ends on x"                                 => "4: no event above this line is named x"
  "ends on b a"                               => "4: expected the end of the line, but found \"a\""
  "ends on b unless c"                        => "4: no condition above this one is named c"
  "lapses in 3 days"                          => "4: expected after, but found \"in 3 days\""
  "lapses after 0 days"                       => "4: expected a number from 1 to 4294967295, but found \"0 days\""
  "lapses after 4294967296"                   => "4: expected a number from 1 to 4294967295, but found \"4294967296\""
  "lapses after 3 hours"                      => "4: expected days, weeks, months or years, but found \"hours\""
  "lapses after 1 day;lapses after 1 year"    => "5: c already has a lapse"
  "renews on b"                               => "2: c has no lapse to renew"
  "ends on b, a"                              => "2: c is started and ended by the same thing"
  "condition d;ends on a"                     => "4: d has nothing that starts it"
  "condition d;starts when c lapses"          => "5: c never lapses"
  "condition d;starts when c stops"           => "5: expected starts, ends or lapses, but found \"stops\""
  "condition d;starts on a;pauses c"          => "6: expected while, but found \"c\""
  "condition d;starts on a;pauses while c"    => "4: d has no lapse to pause"
  "condition d;starts on a while c;ends on a" => "none"
  "always"                                    => "4: expected ends after always, but the line ends"
  "always_ends on b"                          => "4: expected starts, ends, lapses, renews or pauses, but found \"always_ends on b\""
  "always ends on a"                          => "2: c is started and ended by the same thing"
  "ends on b;always ends on b"                => "none"
  "condition d;starts on a while c;always ends on a" => "4: d is started and ended by the same thing"
  "condition d;starts on a;always ends on a while c" => "none"
  "event always;condition d;starts on always" => "none"
  "has a place"                               => "none"
  "has place"                                 => "4: expected the line to be \"has a place\""
  "has a spot"                                => "4: expected the line to be \"has a place\""
  "has a place while c"                       => "4: expected the end of the line, but found \"while c\""
  "has a place;has a place"                   => "5: c already has a place"
  "has a place;condition d;starts on b;has a place" => "7: c already has a place"
  "event d;has a place"                       => "5: expected event or condition, but found \"has a place\""
}

test "just the events that start the condition with a place take one" {
  (plain, placed) = (parse(sample), parse("{sample}\nhas a place"))
  expect plain.events.all(event => not plain.takes_place(event))
  expect placed.events.keys().filter(event => placed.takes_place(event)) == ["given", "sold"]
  expect placed.conditions == plain.conditions
}

test "a lapse is an end, so a line on one can be undone every time by a line on the other" {
  trial = "lapses after 4 weeks;condition review"
  lines =
    each("starts when c ends;ends when c lapses", "starts when c lapses;always ends when c ends")
  expect mistake_in("{trial};{lines}") == "5: review is started and ended by the same thing"
}

test "`always` only goes before `ends`" {
  line = each(
    "starts on b",
    "renews on b",
    "lapses after 1 day",
    "pauses while c",
    "event d",
    "condition d",
    "always ends on b",
  )
  expect mistake_in("always {line}") == "4: expected ends after always, but found \"{line}\""
}

expect parse("") fails Mistake { line: 1, message: "there are no conditions" }

// Gives the lines to a condition below c, which can lapse or be ended, and d.
fn is_accepted(lines: Str) -> Bool {
  mistake = mistake_in("ends on b;lapses after 1 day;condition d;starts on b;condition e;{lines}")
  expect mistake is "none" | "8: e is started and ended by the same thing"
  mistake == "none"
}

test is_accepted {
  "starts when c lapses;ends when c ends"                          => true
  "starts when c ends;always ends when c lapses"                   => true
  "starts when c ends while d;ends when c lapses"                  => true
  "starts when c lapses;always ends when c ends unless d"          => true
  "starts when c ends;ends when c lapses while d"                  => false
  "starts when c ends while d;ends when c lapses while d"          => false
  "starts when c ends unless c;ends when c lapses"                 => false
  "starts on a;always ends on a while d;always ends on a unless d" => false
}

// Gives the lines to a third condition, which has a start of its own as well.
fn expect_models_verdict(lines: [Line]) {
  start = Line { verb: :starts, when: :event(:c), proviso: :always }
  above = Plan { lines: [start], lapse: 1, pauses: [] }
  text = model.rules_text([above, above, Plan { ..above, lines: [start] + lines }], :days)
  if lines.find_where(line => not model.can_fire(line, 2)) is some(at) {
    written = text.lines()[10 + at].trim_prefix("{lines[at].verb.words} ")
    expect mistake_in_file(text) == "{11 + at}: \"{written}\" can never apply"
  } else if model.has_undone_line(lines, 2) {
    expect parse(text) fails Mistake {
      line: 8,
      message: "c2 is started and ended by the same thing",
    }
  } else {
    expect parse(text) succeeds
  }
}

const triggers: List<When> = [
  :event(:a),
  :event(:b),
  :change(0, :starts),
  :change(0, :ends),
  :change(0, :lapses),
  :change(1, :ends),
]

const provisos: List<Proviso> = [:always, :during(0), :outside(0), :during(1), :outside(1)]

fn every_line(verb: model.Verb) -> List<Line> {
  triggers.flat_map(when => provisos.map(proviso => Line { verb, when, proviso }))
}

test "a line is refused just if the model has no day on which it applies" {
  for line in every_line(each(model.Verb.all)) { expect_models_verdict([line]) }
}

test "a line with a trigger that can never apply is refused, even if its others could" {
  (trigger, guard) = each(("c ends", "while c"), ("c lapses", "while c"), ("c starts", "unless c"))
  listed = each("{trigger}, d starts", "d starts, {trigger}", "d starts, {trigger}, d ends")
  above = "lapses after 1 day;condition d;starts on b;condition e;starts on a;lapses after 1 day"
  expect mistake_in("{above};{each(model.Verb.all).words} when {listed} {guard}")
    == "10: \"when {trigger} {guard}\" can never apply"
}

test "a start and another line are refused just if the model always has one undo the other" {
  verb = each(model.Verb.all)
  for start in every_line(:starts) {
    for other in every_line(verb) { expect_models_verdict([start, other]) }
  }
}

test "a line is refused just if the model always has one of two others undo it" {
  (weak, strong): (model.Verb, model.Verb) = each((:ends, :starts), (:starts, :always_ends))
  proviso = each(provisos)
  for line in every_line(weak) {
    first = Line { verb: strong, when: line.when, proviso }
    for second in every_line(strong) { expect_models_verdict([first, line, second]) }
  }
}
