// `check`, which reports a mistake in either file, and points out names that look alike.
import unicode
import server/scenarios { CommandResult, run_command, write_file }
import ../main {
  example_notes, example_rules, lowercase_lines, printed, refused, with_example, with_files,
}
import ./samples { bar_rules, place_rules }

test "a mistake is reported with its file and line" with scenarios {
  with_example(() => {
    expect run_command("check") == printed("No mistakes in 5 conditions and 12 notes.")

    write_file("other", "event sold\ncondition seller\nstarts on sold")
    expect run_command("check --rules other")
      == refused("notes.csv, line 2: the rules have no event named induction")
    expect run_command("check --notes other")
      == refused("other, line 1: there's no column named note")
    expect run_command("check --rules notes.csv").stderr
      .starts_with("standing: notes.csv, line 1: ")
    expect run_command("check --notes x")
      == CommandResult { exit_code: 2, stderr: "standing: \"x\": no such file or folder\n" }
    expect run_command("timeline Ana --known-on 2026-02-30").exit_code == 2
  })
}

test "a line that would let a barred vendor keep her spot is a mistake" with scenarios {
  line = "ends when badge ends"
  with_example(() => {
    write_file("notes.csv", concat([example_notes, "13,2026-12-01,Ana,barred,2026-10-20,,\n"]))
    write_file("rules.txt", example_rules.replace(line, "{line} while badge"))
    expect run_command("check")
      == refused("rules.txt, line 30: \"when badge ends while badge\" can never apply")

    write_file("rules.txt", example_rules.replace(line, "{line} unless badge"))
    expect lowercase_lines("timeline Ana").last() == "station steps 2026-10-05 2026-10-19"
  })
}

test "a place on another event is a mistake" with scenarios {
  rows = """
    1,2026-11-01,Ana,badge_issued,2026-11-01,,
    2,2026-11-02,Ana,sold at library,2026-11-02,,
    """
  with_files(place_rules, rows, () => {
    expect run_command("check") == refused("notes.csv, line 3: sold doesn't take a place")
  })
}

// Notes 9 and 10 are both Bo's, and 10 withdraws 9.
test "a row that can't withdraw a note for two reasons is refused for the first" with scenarios {
  (number, message) = each(
    (10, "note 10 is a withdrawal. To undo it, record the event again"),
    (9, "note 9 is about another vendor"),
  )
  with_example(() => {
    write_file("notes.csv", concat([example_notes, "13,2026-12-01,Ana,,,{number},\n"]))
    expect run_command("check") == refused("notes.csv, line 14: {message}")
  })
}

test "ditto marks can't swallow a note" with scenarios {
  rows = "13,2026-12-01,Bo,sold,2026-11-20,,\"\n14,2026-12-01,Ana,sold,2026-12-01,,\"\n"
  command = each("check", "status Ana --on 2026-12-10", "record Ana sold")
  with_example(() => {
    write_file("notes.csv", concat([example_notes, rows]))
    expect run_command(command) == refused(
      "notes.csv, line 14: a cell's opening quote ends its line, so it could swallow the next row"
    )
  })
}

test "a remark may have quotes and several lines, if its opening quote doesn't end one"
    with scenarios {
  rows = [
    `13,2026-12-01,Bo,sold,2026-11-20,,"he said ""ten""`,
    `or so"`,
    `14,2026-12-01,Ana,sold,2026-12-01,,""""`,
    `"15","2026-12-01","Bo","sold","2026-12-01","","'`,
    `by phone`,
    `"`,
  ]
  with_example(() => {
    write_file("notes.csv", concat([example_notes, rows.join("\n")]))
    expect run_command("check") == printed("No mistakes in 5 conditions and 15 notes.")

    for remark in ["\"", "\nby phone", "\r\nby phone", "\r", "ten,\"\n"] {
      expect run_command("record Bo sold --remark '{remark}'").exit_code == 0
    }

    expect run_command("correct 15 --on 2026-11-30").exit_code == 0
    expect run_command("check") == printed("No mistakes in 5 conditions and 21 notes.")
  })
}

test "check points out vendors whose names look alike, and they stay separate" with scenarios {
  rows = """
    1,2026-12-10,O'Neill,sold,2026-12-10,,
    2,2026-12-10,Jose,sold,2026-12-10,,
    3,2026-12-10,O’Neill,sold,2026-12-10,,
    4,2026-12-10,José,sold,2026-12-10,,
    5,2026-12-10,JOSE,sold,2026-12-10,,
    6,2026-12-10,o neill,sold,2026-12-10,,
    7,2026-12-10,Ana,sold,2026-12-10,,
    8,2026-12-10,Anna,sold,2026-12-10,,
    """
  with_files(bar_rules, rows, () => {
    expect run_command("check") == printed("""
      No mistakes in 3 conditions and 8 notes.
      These may be one vendor: O'Neill (note 1), O’Neill (note 3), o neill (note 6)
      These may be one vendor: Jose (note 2), José (note 4)
      """)
    expect lowercase_lines("status")[2..].size == 7
  })
}

// A letter, alone and with accents, some of which Unicode can't split off.
table Letter | forms: List<Text> {
  o          | ["o", "ó", "ø", "o\u{323}\u{300}"]
  l          | ["l", "ł", "ľ", "ḷ"]
  alpha      | ["α", "ά", "ἀ", "ἄ"]
}

const gaps: List<Text> = ["", " ", "'", "’", "ʼ", "ʻ", "`", "´", "-", "–", ". ", "_", "·"]

type Accent = Int where 0 <= it < 4
type Gap = Int where 0 <= it < 13

// Each of these is another vendor, and those with the same letters look alike.
data Name { letters: [Letter; 2], accent: Accent, gap: Gap }

// A note is about one of six names, and may have it in capitals.
type NameChoice = Int where 0 <= it < 6
data Mention { name: NameChoice, is_upper: Bool }

test "check groups just the vendors who have the same letters, in order of their first notes" (
  names: [Name; 6],
  mentions: [Mention; 10],
) with scenarios {
  var rows = "", firsts = List<(Name, Text)>()
  for at, mention in mentions {
    name = names[mention.name]
    small = name.letters[0].forms[name.accent] + gaps[name.gap] + name.letters[1].forms[0]
    spelled = if mention.is_upper { unicode.upper(small) } else { small }
    rows += "{at + 1},2026-12-10,{spelled},sold,2026-12-10,,\n"
    if not firsts.any(first => first.0 == name) { firsts.push((name, "{spelled} (note {at + 1})")) }
  }

  var expected = "No mistakes in 3 conditions and 10 notes."
  for (name, _) in firsts {
    alike = firsts.filter(other => other.0.letters == name.letters)
    if alike.size > 1 and alike[0].0 == name {
      expected += "\nThese may be one vendor: {alike.map(each => each.1).join(", ")}"
    }
  }

  with_files(bar_rules, rows, () => { expect run_command("check") == printed(expected) })
}
