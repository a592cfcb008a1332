// `effect`, and the same account of a note that `record`, `correct` and `withdraw` give.
import server/scenarios { run_command, write_file }
import ../main { lowercase_lines, printed, refused, with_example, with_files }
import ../model { Entry, Plan, Steps, days_between, held_days }
import ../place_model { Drawn }
import ./samples { corrected_rows, place_rules, restored_rows }

test "effect shows the days that a late note gave back" with scenarios {
  with_example(() => {
    expect run_command("effect 12") == printed("""
      Note 12 about Ana, recorded on 2026-11-27: absence_agreed on 2026-11-04 (23 days late)

      agreed_absence
        gains 2026-11-04 to 2026-11-24 (21 days)
             first day   last day    started by                ended by
        now  2026-11-04  2026-11-24  absence_agreed (note 12)  came_back (note 11)

      spot
        gains 2026-11-15 to 2026-12-05 (21 days)
             first day   last day    started by           ended by
        was  2026-10-05  2026-11-14  spot_given (note 3)  lapse, 14 days from 2026-11-01
        now  2026-10-05  2026-12-05  spot_given (note 3)  lapse, 14 days from 2026-11-01 plus 21 paused days (to come)

      places
        gains station steps, 2026-11-15 to 2026-12-05 (21 days)
      """)
  })
}

test "effect shows losses, and leaves out later notes even from the same day" with scenarios {
  with_example(() => {
    barred = run_command("effect 9").stdout
    expect barred.contains("\nspot\n  LOSES 2026-11-12 to 2026-11-23 (12 days)\n")
    expect barred.contains("\nestablished\n  LOSES every day from 2026-12-07\n")
    expect run_command("effect 10").stdout.contains("\nspot\n  gains 2026-11-12 to 2026-11-23")
    expect not run_command("effect 1").stdout.contains("established")
    expect run_command("effect 11") == printed("""
      Note 11 about Ana, recorded on 2026-11-25: came_back on 2026-11-25
      It changes nothing in the timeline.
      """)
    expect run_command("effect 13") == refused("there's no note 13")
  })
}

test "effect warns of the clash that a late note causes" with scenarios {
  with_files(place_rules, restored_rows, () => {
    expect run_command("effect 12") == printed("""
      Note 12 about Ana, recorded on 2026-11-27: absence_agreed on 2026-11-04 (23 days late)

      agreed_absence
        gains 2026-11-04 to 2026-11-24 (21 days)
             first day   last day    started by                ended by
        now  2026-11-04  2026-11-24  absence_agreed (note 12)  came_back (note 11)

      spot
        gains 2026-11-15 to 2026-12-05 (21 days)
             first day   last day    started by           ended by
        was  2026-11-01  2026-11-14  spot_given (note 2)  lapse, 14 days from 2026-11-01
        now  2026-11-01  2026-12-05  spot_given (note 2)  lapse, 14 days from 2026-11-01 plus 21 paused days (to come)

      places
        gains station steps, 2026-11-15 to 2026-12-05 (21 days)
        CLASH with Cy at station steps, 2026-11-16 to 2026-11-29 (14 days)
      """)
  })
}

test "effect shows a move, and the days of a clash that it clears" with scenarios {
  with_files(place_rules, restored_rows, () => {
    expect run_command("effect 13") == printed("""
      Note 13 about Cy, recorded on 2026-12-01: spot_given at library on 2026-11-28 (3 days late)

      spot
        gains 2026-11-30 to 2026-12-11 (12 days)
             first day   last day    started by           ended by
        was  2026-11-16  2026-11-29  spot_given (note 6)  lapse, 14 days from 2026-11-16
        now  2026-11-16  2026-12-11  spot_given (note 6)  lapse, 14 days from 2026-11-28 (to come)

      places
        gains library, 2026-11-28 to 2026-12-11 (14 days)
        LOSES station steps, 2026-11-28 to 2026-11-29 (2 days)
        no clash now with Ana at station steps, 2026-11-28 to 2026-11-29 (2 days)
      """)
  })
}

test "effect shows a correction as one change, with no condition for a place alone" with scenarios {
  with_files(place_rules, corrected_rows, () => {
    expect run_command("effect 5") == printed("""
      Note 5 about Bo, recorded on 2026-11-05: spot_given at library on 2026-11-02 (3 days late), correcting note 4

      spot
        gains 2026-11-02 to 2026-11-03 (2 days)
        LOSES 2026-11-16 to 2026-11-17 (2 days)
             first day   last day    started by           ended by
        was  2026-11-04  2026-11-17  spot_given (note 4)  lapse, 14 days from 2026-11-04 (to come)
        now  2026-11-02  2026-11-15  spot_given (note 5)  lapse, 14 days from 2026-11-02 (to come)

      places
        gains library, 2026-11-02 to 2026-11-03 (2 days)
        LOSES library, 2026-11-16 to 2026-11-17 (2 days)
      """)
    expect run_command("effect 6") == printed("""
      Note 6 about Bo, recorded on 2026-11-06: spot_given at station steps on 2026-11-02 (4 days late), correcting note 5

      places
        gains station steps, 2026-11-02 to 2026-11-15 (14 days)
        LOSES library, 2026-11-02 to 2026-11-15 (14 days)
        CLASH with Ana at station steps, 2026-11-02 to 2026-11-14 (13 days)
      """)
  })
}

// Returns an item such as "c1 loses 7" for each day that the command says is gained or lost.
fn changes_shown(arguments: Str) -> List<Text> {
  var shown = List<Text>(), condition = ""
  for line in lowercase_lines(arguments) {
    words = line.words().list()
    if words is [name] { condition = name }
    if words.first() is not some("gains" | "loses") { continue }
    days = if words[1] == "every" {
      days_between(words[4], "9999")
    } else {
      days_between(words[1], words[3])
    }

    for day in days { shown.push("{condition} {words[0]} {day}") }
  }

  shown.sorted()
}

// Returns the same for what the last of these notes changes in the model.
fn changes_expected(plans: [Plan], entries: [Entry]) -> List<Text> {
  who = entries[entries.size - 1].who
  before = held_days(plans, entries[..entries.size - 1], who)
  var expected = List<Text>()
  for at, days in held_days(plans, entries, who) {
    for day, holds in days {
      if holds != before[at][day] {
        expected.push("c{at} {if holds { "gains" } else { "loses" }} {day}")
      }
    }
  }

  expected.sorted()
}

test "effect shows just the days that the model gains and loses" (drawn: [Plan; 4], steps: Steps)
    with scenarios {
  (plans, entries) = (model.made_valid(drawn), model.entries(steps))
  with_files(
    model.rules_text(plans, :days),
    model.rows_text(entries),
    () => for number in 1..=entries.size {
      expect changes_shown("effect {number}") == changes_expected(plans, entries[..number])
    },
  )
}

// Returns the command that records this note, apart from any place.
fn arguments_for(entry: Entry, earlier: [Entry]) -> Text {
  flag = if earlier.any(each => each.who == entry.who) { "" } else { " --new-vendor" }
  match entry.says {
    :tells(event) if entry.corrects is some(wrong) => "correct {wrong} --on {model.date(event.day)}"
    :tells(event) => "record {entry.who.name} {event.kind.name} --on {model.date(event.day)}{flag}"
    :withdraws(number) => "withdraw {number}"
  }
}

test "record, correct and withdraw show the model's gains and losses, even in a dry run" (
  drawn: [Plan; 4],
  steps: Steps,
) with scenarios {
  (plans, entries) = (model.made_valid(drawn), model.entries(steps))
  with_files(
    model.rules_text(plans, :days),
    "",
    () => for at, entry in entries {
      arguments = arguments_for(entry, entries[..at])
      expected = changes_expected(plans, entries[..at + 1])
      expect changes_shown("{arguments} --dry-run") == expected
      expect changes_shown(arguments) == expected
    },
  )
}

fn expect_places_block(arguments: Str, expected: [Text]) {
  lines = lowercase_lines(arguments)
  if expected.is_empty() {
    expect not lines.has("places")
  } else {
    expect lines.last_items(expected.size + 2) == ["", "places"] + expected
    expect not lines.has("it changes nothing in the timeline.")
  }
}

test "effect ends with the places and clashes that the model's note changes" (drawn: Drawn)
    with scenarios {
  office = drawn.made_valid()
  with_files(
    office.rules_text(),
    model.rows_text(office.entries),
    () => for number in 1..=office.entries.size {
      expect_places_block("effect {number}", office.effect_lines(number))
    },
  )
}

test "record, correct and withdraw end with the model's changes to places and clashes" (
  drawn: Drawn,
) with scenarios {
  office = drawn.made_valid()
  with_files(
    office.rules_text(),
    "",
    () => for at, entry in office.entries {
      var arguments = arguments_for(entry, office.entries[..at])
      if entry.spot is some(spot) {
        arguments += " --at {spot.name}"
        if not model.is_named(spot, office.entries[..at]) { arguments += " --new-place" }
      } else if entry.says is :tells(event) and office.takes_spot(event.kind) {
        // Only a row that's written by hand can leave out the place.
        write_file("notes.csv", model.notes_text(office.entries[..at + 1]))
        continue
      }

      expect_places_block(arguments, office.effect_lines(at + 1))
    },
  )
}
