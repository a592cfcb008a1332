// Runs the real main on a simulated machine, where today is 2027-03-01. The tests that use these
// helpers are in src/command_tests/, which has a file for each command and for each wider rule.
import unicode
import server/scenarios {
  CommandResult, check_all_or_nothing, check_concurrent, move_clock, read_file, read_file_bytes,
  remove_file, run_command, start_command, write_file,
}
import ./direction_marks { marked_spellings }
import ./model { DayChoice }
import ./place_model { Drawn }
import ./command_tests/samples { bar_rules, place_rules, restored_rows }

pub const example_rules: [u8] = embed "../example/rules.txt"
pub const example_notes: [u8] = embed "../example/notes.csv"

pub fn with_example(scene: fn()) {
  files = [("rules.txt", example_rules), ("notes.csv", example_notes)]
  scenarios.run(main, autostart: false, files: files, scene)
}

// Starts with these rules, and a notes file that has these rows below its header.
pub fn with_files(rules_text: Str, rows: Str, scene: fn()) {
  scenarios.run(main, autostart: false, () => {
    write_file("rules.txt", rules_text)
    write_file("notes.csv", "note,recorded,vendor,event,happened,withdraws,remark\n{rows}")
    scene()
  })
}

pub fn printed(lines: Str) -> CommandResult { CommandResult { stdout: "{lines}\n" } }

pub fn refused(message: Str) -> CommandResult {
  CommandResult { exit_code: 1, stderr: "standing: {message}\n" }
}

pub fn stopped(message: Str) -> CommandResult { CommandResult { ..refused(message), exit_code: 2 } }

// Runs a command that has to succeed. Returns its lines, in small letters and with single spaces.
pub fn lowercase_lines(arguments: Str) -> List<Text> {
  answer = run_command(arguments)
  expect answer.exit_code == 0 and answer.stderr == ""
  answer.stdout.lower_ascii().lines().map(line => line.words().list().join(" "))
}

test "an answer about an earlier date is the same without the later notes" with scenarios {
  question = each(
    "status",
    "status Bo --on 2026-12-01",
    "timeline Ana",
    "timeline Bo",
    "notes Bo",
    "places --on 2026-11-20",
    "clashes",
  )
  (day, known_count) =
    each(("2026-09-30", 0), ("2026-11-01", 4), ("2026-11-12", 9), ("2026-11-26", 11))
  with_example(() => {
    answer = run_command("{question} --known-on {day}")
    write_file(
      "notes.csv",
      example_notes.utf8_lossy().lines().first_items(1 + known_count).join("\n"),
    )
    expect run_command("{question} --known-on {day}") == answer
  })
}

test "a vendor is unknown until a note about them is recorded" with scenarios {
  with_example(() => {
    expect run_command("timeline Bo --known-on 2026-11-08")
      == refused("no note about \"Bo\" was recorded by 2026-11-08")
  })
}

test "a sale saves the spot though its row has the name in another form" with scenarios {
  (name, other_form) = each(("Ana", "Ana\u{200b}"), ("Işık", "IŞIK"), ("Ali", "ALİ"))
  with_example(() => {
    earlier = example_notes.utf8_lossy().replace("Ana", name)
    write_file("notes.csv", "{earlier}13,2026-12-01,{other_form},sold,2026-12-01,,\n")
    expect lowercase_lines("status --on 2026-12-10")[2..].sorted()
      == ["{name.lower_ascii()} yes no yes no yes", "bo yes no yes no no"].sorted()
  })
}

test "a pasted name is taken on the command line, and saved without its marks" with scenarios {
  with_example(() => {
    expect lowercase_lines("status Ana\u{200f}") == lowercase_lines("status Ana")
    expect run_command("record Ana\u{200f} sold").exit_code == 0
    expect run_command("record Bo spot_given --at library\u{200e}").exit_code == 0
    expect read_file("notes.csv")
      == example_notes.utf8_lossy()
        + "13,2027-03-01,Ana,sold,2027-03-01,,\n14,2027-03-01,Bo,spot_given at library,2027-03-01,,\n"
  })
}

test "a pasted name is taken in the file, and shown without its marks" with scenarios {
  rows = """
    13,2026-12-01,Ana\u{200f},sold,2026-12-01,,
    14,2026-12-03,Bo,spot_given at \u{2066}station steps\u{2069},2026-12-03,,
    15,2026-12-03,\u{202b}Cy\u{202c},induction,2026-12-03,,
    """
  with_example(() => {
    write_file("notes.csv", concat([example_notes, rows]))
    expect run_command("clashes --known-on 2026-12-31") == printed("""
      Clashes, as known on 2026-12-31
      place          vendors  first day   last day
      station steps  Ana, Bo  2026-12-03  2026-12-14
      """)
    expect run_command("status cy\u{200e} --known-on 2026-12-10") == printed("""
      Standing on 2026-12-10, as known on 2026-12-10
      vendor  badge  trial  established  agreed_absence  spot
      Cy      no     yes    no           no              no
      """)
  })
}

test "direction marks in a name never change what a command prints or saves" with scenarios {
  (command, name) = each(
    ("status NAME", "Bo"),
    ("status NAME", "Cy"),
    ("timeline NAME", "Bo"),
    ("notes NAME", "Bo"),
    ("record NAME sold --on 2026-11-20", "Bo"),
    ("record NAME sold --new-vendor", "Bo"),
    ("record NAME sold --new-vendor", "007"),
    ("record NAME sold --new-vendor", ""),
    ("record Bo spot_given --on 2026-11-16 --at NAME", "station steps"),
    ("record Bo spot_given --new-place --at NAME", ""),
    ("correct 8 --new-place --at NAME", "שוק"),
  )
  with_example(() => {
    answer = run_command(command.replace("NAME", "'{name}'"))
    saved = read_file("notes.csv")
    for marked in marked_spellings(name) {
      write_file("notes.csv", example_notes)
      expect run_command(command.replace("NAME", "'{marked}'")) == answer
      expect read_file("notes.csv") == saved
    }
  })
}

test "a mistake is reported with its file and line" with scenarios {
  with_example(() => {
    expect run_command("check") == printed("No mistakes in 5 conditions and 12 notes.")

    write_file("other", "event sold\ncondition seller\nstarts on sold")
    expect run_command("check --rules other")
      == refused("notes.csv, line 2: the rules have no event named induction")
    expect run_command("check --notes other")
      == refused("other, line 1: there's no column named note")
    expect run_command("check --rules notes.csv").stderr
      .starts_with("standing: notes.csv, line 1: ")
    expect run_command("check --notes x")
      == CommandResult { exit_code: 2, stderr: "standing: \"x\": no such file or folder\n" }
    expect run_command("timeline Ana --known-on 2026-02-30").exit_code == 2
  })
}

test "a line that would let a barred vendor keep her spot is a mistake" with scenarios {
  line = "ends when badge ends"
  with_example(() => {
    write_file("notes.csv", concat([example_notes, "13,2026-12-01,Ana,barred,2026-10-20,,\n"]))
    write_file("rules.txt", example_rules.replace(line, "{line} while badge"))
    expect run_command("check")
      == refused("rules.txt, line 30: \"when badge ends while badge\" can never apply")

    write_file("rules.txt", example_rules.replace(line, "{line} unless badge"))
    expect lowercase_lines("timeline Ana").last() == "station steps 2026-10-05 2026-10-19"
  })
}

test "ditto marks can't swallow a note" with scenarios {
  rows = "13,2026-12-01,Bo,sold,2026-11-20,,\"\n14,2026-12-01,Ana,sold,2026-12-01,,\"\n"
  command = each("check", "status Ana --on 2026-12-10", "record Ana sold")
  with_example(() => {
    write_file("notes.csv", concat([example_notes, rows]))
    expect run_command(command) == refused(
      "notes.csv, line 14: a cell's opening quote ends its line, so it could swallow the next row"
    )
  })
}

test "a remark may have quotes and several lines, if its opening quote doesn't end one"
    with scenarios {
  rows = [
    `13,2026-12-01,Bo,sold,2026-11-20,,"he said ""ten""`,
    `or so"`,
    `14,2026-12-01,Ana,sold,2026-12-01,,""""`,
    `"15","2026-12-01","Bo","sold","2026-12-01","","'`,
    `by phone`,
    `"`,
  ]
  with_example(() => {
    write_file("notes.csv", concat([example_notes, rows.join("\n")]))
    expect run_command("check") == printed("No mistakes in 5 conditions and 15 notes.")

    for remark in ["\"", "\nby phone", "\r\nby phone", "\r", "ten,\"\n"] {
      expect run_command("record Bo sold --remark '{remark}'").exit_code == 0
    }

    expect run_command("correct 15 --on 2026-11-30").exit_code == 0
    expect run_command("check") == printed("No mistakes in 5 conditions and 21 notes.")
  })
}

test "notes that were recorded after today aren't left out silently" with scenarios {
  with_example(() => {
    write_file("notes.csv", concat([example_notes, "13,2027-03-02,Ana,barred,2027-03-01,,\n"]))
    answer = run_command("timeline Ana")
    expect answer.stderr
      == "standing: the notes from 13 on were recorded after today, and are left out\n"
    expect answer.exit_code == 0 and not answer.stdout.contains("barred")
  })
}

test "effect doesn't show a loss from a note that was recorded after today" with scenarios {
  with_example(() => {
    write_file("notes.csv", concat([example_notes, "13,2027-03-02,Ana,barred,2027-03-01,,\n"]))
    answer = run_command("effect 13")
    expect answer.stdout == "" and answer.stderr.contains("recorded after today")
  })
}

test "every answer is the same without the notes recorded after today, but for a warning"
    with scenarios {
  question = each(
    "check",
    "status",
    "status Cy",
    "timeline Ana",
    "notes Ana",
    "places --on 2026-11-20",
    "clashes",
    "effect 12",
    "effect 13",
    "effect 14",
  )
  later = each(
    "13,2027-03-02,Ana,barred,2027-03-01,,\n",
    "13,2027-03-02,Aná,sold,2027-03-01,,\n",
    "13,2027-03-02,Bo,spot_given at station steps,2026-11-15,,\n",
    "13,2027-03-02,Ana,,,12,\n14,2037-01-01,Cy,induction,2026-11-01,,\n",
  )
  warning = "standing: the notes from 13 on were recorded after today, and are left out\n"
  with_example(() => {
    answer = run_command(question)
    write_file("notes.csv", concat([example_notes, later]))
    expect run_command(question) == CommandResult { ..answer, stderr: warning + answer.stderr }
  })
}

test "today is the date in the office's time zone" with scenarios {
  with_example(() => {
    expect run_command("TZ=HST10 timeline Ana").stdout.starts_with("Ana, as known on 2027-02-28\n")
  })
}

test "a vendor who's barred on the day that they get a badge has none" with scenarios {
  with_example(() => {
    expect run_command("record Cy badge_issued --on 2026-12-10 --new-vendor").exit_code == 0
    expect run_command("record Cy barred --on 2026-12-10").stdout
      .contains("\nbadge\n  LOSES 2026-12-10 to 2027-12-09 (365 days)\n")
    expect lowercase_lines("status Cy")[2..] == ["cy no no no no no"]
  })
}

test "a bar beats a new badge in either order, but a returned badge doesn't" with scenarios {
  rows = """
    1,2026-12-01,Eve,badge_issued,2026-12-01,,
    2,2026-12-01,Eve,spot_given,2026-12-01,,
    3,2026-12-10,Cy,badge_issued,2026-12-10,,
    4,2026-12-10,Cy,spot_given,2026-12-10,,
    5,2026-12-10,Cy,barred,2026-12-10,,
    6,2026-12-10,Di,barred,2026-12-10,,
    7,2026-12-10,Di,badge_issued,2026-12-10,,
    8,2026-12-10,Eve,badge_returned,2026-12-10,,
    9,2026-12-10,Eve,badge_issued,2026-12-10,,
    """
  with_files(bar_rules, rows, () => {
    expect run_command("status --known-on 2026-12-10") == printed("""
      Standing on 2026-12-10, as known on 2026-12-10
      vendor  badge  spot  welcome
      Cy      no     no    no
      Di      no     no    no
      Eve     yes    yes   no
      """)
  })
}

test "a bar on a badge's first day leaves no period, so nothing starts with it" with scenarios {
  rows = """
    1,2026-12-10,Cy,badge_issued,2026-12-10,,
    2,2026-12-12,Cy,barred,2026-12-10,,
    """
  with_files(bar_rules, rows, () => {
    expect run_command("effect 2") == printed("""
      Note 2 about Cy, recorded on 2026-12-12: barred on 2026-12-10 (2 days late)

      badge
        LOSES 2026-12-10 to 2027-12-09 (365 days)
             first day   last day    started by             ended by
        was  2026-12-10  2027-12-09  badge_issued (note 1)  lapse, 1 year from 2026-12-10 (to come)

      welcome
        LOSES 2026-12-10 to 2026-12-12 (3 days)
             first day   last day    started by      ended by
        was  2026-12-10  2026-12-12  start of badge  lapse, 3 days from 2026-12-10 (to come)
      """)
  })
}

test "a bar is named before a plain end on its day, and a later start works" with scenarios {
  rows = """
    1,2026-12-01,Cy,badge_issued,2026-12-01,,
    2,2026-12-01,Cy,spot_given,2026-12-01,,
    3,2026-12-10,Cy,badge_returned,2026-12-10,,
    4,2026-12-10,Cy,badge_issued,2026-12-10,,
    5,2026-12-10,Cy,barred,2026-12-10,,
    6,2026-12-20,Cy,badge_issued,2026-12-20,,
    """
  with_files(bar_rules, rows, () => {
    expect run_command("timeline Cy --known-on 2026-12-31") == printed("""
      Cy, as known on 2026-12-31
      condition  first day   last day    started by             ended by
      badge      2026-12-01  2026-12-09  badge_issued (note 1)  barred (note 5)
      badge      2026-12-20  2027-12-19  badge_issued (note 6)  lapse, 1 year from 2026-12-20 (to come)
      spot       2026-12-01  2026-12-09  spot_given (note 2)    end of badge
      welcome    2026-12-01  2026-12-03  start of badge         lapse, 3 days from 2026-12-01
      welcome    2026-12-20  2026-12-22  start of badge         lapse, 3 days from 2026-12-20
      """)
  })
}

test "`always ends` only applies when its guard lets it" with scenarios {
  appeal_rules = """
    event appeal_lodged, badge_issued, barred

    condition appeal
      starts on appeal_lodged

    condition badge
      starts on badge_issued
      always ends on barred unless appeal
    """
  rows = """
    1,2026-12-10,Cy,appeal_lodged,2026-12-10,,
    2,2026-12-10,Cy,badge_issued,2026-12-10,,
    3,2026-12-10,Cy,barred,2026-12-10,,
    4,2026-12-10,Di,badge_issued,2026-12-10,,
    5,2026-12-10,Di,barred,2026-12-10,,
    """
  with_files(appeal_rules, rows, () => {
    expect run_command("status --known-on 2026-12-10") == printed("""
      Standing on 2026-12-10, as known on 2026-12-10
      vendor  appeal  badge
      Cy      yes     yes
      Di      no      no
      """)
  })
}

test "check points out vendors whose names look alike, and they stay separate" with scenarios {
  rows = """
    1,2026-12-10,O'Neill,sold,2026-12-10,,
    2,2026-12-10,Jose,sold,2026-12-10,,
    3,2026-12-10,O’Neill,sold,2026-12-10,,
    4,2026-12-10,José,sold,2026-12-10,,
    5,2026-12-10,JOSE,sold,2026-12-10,,
    6,2026-12-10,o neill,sold,2026-12-10,,
    7,2026-12-10,Ana,sold,2026-12-10,,
    8,2026-12-10,Anna,sold,2026-12-10,,
    """
  with_files(bar_rules, rows, () => {
    expect run_command("check") == printed("""
      No mistakes in 3 conditions and 8 notes.
      These may be one vendor: O'Neill (note 1), O’Neill (note 3), o neill (note 6)
      These may be one vendor: Jose (note 2), José (note 4)
      """)
    expect lowercase_lines("status")[2..].size == 7
  })
}

// A letter, alone and with accents, some of which Unicode can't split off.
table Letter | forms: List<Text> {
  o          | ["o", "ó", "ø", "o\u{323}\u{300}"]
  l          | ["l", "ł", "ľ", "ḷ"]
  alpha      | ["α", "ά", "ἀ", "ἄ"]
}

const gaps: List<Text> = ["", " ", "'", "’", "ʼ", "ʻ", "`", "´", "-", "–", ". ", "_", "·"]

type Accent = Int where 0 <= it < 4
type Gap = Int where 0 <= it < 13

// Each of these is another vendor, and those with the same letters look alike.
data Name { letters: [Letter; 2], accent: Accent, gap: Gap }

// A note is about one of six names, and may have it in capitals.
type NameChoice = Int where 0 <= it < 6
data Mention { name: NameChoice, is_upper: Bool }

test "check groups just the vendors who have the same letters, in order of their first notes" (
  names: [Name; 6],
  mentions: [Mention; 10],
) with scenarios {
  var rows = "", firsts = List<(Name, Text)>()
  for at, mention in mentions {
    name = names[mention.name]
    small = name.letters[0].forms[name.accent] + gaps[name.gap] + name.letters[1].forms[0]
    spelled = if mention.is_upper { unicode.upper(small) } else { small }
    rows += "{at + 1},2026-12-10,{spelled},sold,2026-12-10,,\n"
    if not firsts.any(first => first.0 == name) { firsts.push((name, "{spelled} (note {at + 1})")) }
  }

  var expected = "No mistakes in 3 conditions and 10 notes."
  for (name, _) in firsts {
    alike = firsts.filter(other => other.0.letters == name.letters)
    if alike.size > 1 and alike[0].0 == name {
      expected += "\nThese may be one vendor: {alike.map(each => each.1).join(", ")}"
    }
  }

  with_files(bar_rules, rows, () => { expect run_command("check") == printed(expected) })
}

test "a dry run or a refusal leaves the notes alone" with scenarios {
  with_example(() => {
    expect run_command("withdraw 12 --dry-run").stdout.contains("LOSES")
    expect run_command("record Ana barred --dry-run").stdout.ends_with("nothing was recorded.\n")
    expect run_command("record Anna sold")
      == refused("there are no notes about Anna. If that's spelled right, add --new-vendor")
    expect run_command("record ana sold --new-vendor")
      == refused("there's already a vendor named Ana")
    expect run_command("record ' ' sold --new-vendor")
      == refused("the vendor's name is blank, or can't be printed")
    expect run_command("record Ana slod").stderr
      .starts_with("standing: there's no event named \"slod\". The rules have induction, ")
    expect run_command("withdraw 9") == refused("note 9 is already withdrawn")
    expect run_command("withdraw 10")
      == refused("note 10 is a withdrawal. To undo it, record the event again")
    expect run_command("withdraw 13") == refused("there's no note 13")
    expect read_file("notes.csv") == example_notes.utf8_lossy()
  })
}

test "an option that's given two values is refused, and nothing is saved" with scenarios {
  (command, option, value, other) = each(
    ("record Bo sold", "--on", "2026-11-20", "2026-11-30"),
    ("record Bo sold", "--remark", "ten", "twelve"),
    ("record Bo spot_given", "--at", "library", "'station steps'"),
    ("correct 3", "--on", "2026-10-06", "2026-10-07"),
    ("correct 3", "--at", "library", "'station steps'"),
    ("withdraw 3", "--remark", "ten", "twelve"),
    ("status", "--on", "2026-11-20", "2026-11-30"),
    ("status", "--known-on", "2026-11-20", "2026-11-30"),
    ("places", "--on", "2026-11-20", "2026-11-30"),
    ("places", "--known-on", "2026-11-20", "2026-11-30"),
    ("timeline Ana", "--known-on", "2026-11-20", "2026-11-30"),
    ("notes Ana", "--known-on", "2026-11-20", "2026-11-30"),
    ("clashes", "--known-on", "2026-11-20", "2026-11-30"),
    ("check", "--rules", "rules.txt", "other"),
    ("effect 12", "--notes", "notes.csv", "other"),
  )
  twice = "{option}{each(" ", "=")}{each(value, other)} {option}{each(" ", "=")}{value}"
  with_example(() => {
    expect run_command("{command} {twice}") == stopped("{option} was given more than once")
    expect read_file("notes.csv") == example_notes.utf8_lossy()
  })
}

test "an option that's given on both sides of the command is refused" with scenarios {
  with_example(() => {
    expect run_command("--notes other record Bo sold --notes notes.csv")
      == stopped("--notes was given more than once")
    expect read_file("notes.csv") == example_notes.utf8_lossy()
  })
}

test "repeating a flag is harmless" with scenarios {
  command = "record Cy spot_given --at pier --new-vendor --new-place --dry-run"
  flag = each("--new-vendor", "--new-place", "--dry-run")
  with_example(() => {
    expect lowercase_lines("{command} {flag}") == lowercase_lines(command)
  })
}

test "notes that can't be read aren't replaced" with scenarios {
  damaged = concat([example_notes, each(copy "13,2026-".bytes, [0xff])])
  with_example(() => {
    write_file("notes.csv", damaged)
    expect run_command("record Ana sold").exit_code == if damaged.utf8() is none { 2 } else { 1 }
    expect read_file_bytes("notes.csv") == damaged
  })
}

test "the first note creates the file" with scenarios {
  with_example(() => {
    remove_file("notes.csv")
    expect run_command("record Cy induction --new-vendor --dry-run").exit_code == 0
    expect read_file("notes.csv") is none
    expect run_command("record Cy induction --new-vendor").stdout.contains("gains 2027-03-01 to")
    expect run_command("record Cy barred --on 2027-03-03").stdout.contains("(2 days ahead)")
    expect run_command("check") == printed("No mistakes in 5 conditions and 2 notes.")
  })
}

test "a mistyped file name isn't taken for an office with no notes" with scenarios {
  missing = "\"note.csv\": no such file or folder"
  with_example(() => {
    expect run_command("record Ana sold --notes note.csv")
      == stopped("{missing}. To start a new file, add --new-vendor")
    expect run_command("withdraw 3 --notes note.csv") == stopped(missing)
    expect run_command("correct 3 --on 2026-10-01 --notes note.csv") == stopped(missing)
    expect run_command("record Ana sold --notes note.csv --new-vendor").stderr
      == "standing: started a new file, note.csv\n"
  })
}

test "without --new-vendor, every command says that the notes file is missing" with scenarios {
  dry_run = each("", " --dry-run")
  command: Text = each(
    "check",
    "status",
    "timeline Ana",
    "places",
    "clashes",
    "notes Ana",
    "effect 3",
    "withdraw 3{dry_run}",
    "correct 3 --at pier --new-place{dry_run}",
    "record Ana spot_given --at pier --new-place{dry_run}",
    "record '' slod{dry_run}",
  )
  (option, name) = each(("", "notes.csv"), ("--notes x", "x"), ("--notes old/x", "old/x"))
  advice = if command.starts_with("record") {
    ". To start a new file, add --new-vendor"
  } else {
    ""
  }

  with_example(() => {
    remove_file("notes.csv")
    expect run_command("{command} {option}")
      == stopped("\"{name}\": no such file or folder{advice}")
    expect run_command("{command} {option} --rules y") == stopped("\"y\": no such file or folder")
    expect read_file(name) is none
  })
}

test "an empty notes file isn't missing" with scenarios {
  dry_run = each("", " --dry-run")
  with_example(() => {
    write_file("notes.csv", "")
    expect run_command("withdraw 3{dry_run}") == refused("there's no note 3")
    expect run_command("correct 3 --on 2026-10-01{dry_run}") == refused("there's no note 3")
    expect run_command("record Ana sold{dry_run}")
      == refused("there are no notes about Ana. If that's spelled right, add --new-vendor")
    expect run_command("record Ana sold --new-vendor{dry_run}").stderr == ""
  })
}

test "only the run that creates the notes file says so" with scenarios {
  with_example(() => {
    remove_file("notes.csv")
    expect run_command("record Cy sold --new-vendor --dry-run").stderr == ""
    expect run_command("record Cy sold --new-vendor --at pier")
      == refused("sold doesn't take a place")
    expect run_command("record Cy sold --new-vendor --notes old/x")
      == stopped("\"old/x\": no such file or folder")
    expect run_command("record Cy sold --new-vendor").stderr
      == "standing: started a new file, notes.csv\n"
    expect run_command("record Di sold --new-vendor").stderr == ""
  })
}

test "a clock that went back can't add to what was known earlier" with scenarios {
  with_example(() => {
    expect run_command("record Ana sold").exit_code == 0
    move_clock(-24h)
    expect run_command("record Ana sold")
      == refused("the last note was recorded on 2027-03-01, so the next can't be recorded earlier")
  })
}

test "a note from a clock that was ahead can be mended by hand" with scenarios {
  with_example(() => {
    write_file("notes.csv", concat([example_notes, "13,2037-03-01,Ana,sold,2037-03-01,,\n"]))
    expect run_command("record Bo sold").exit_code == 1
    write_file("notes.csv", concat([example_notes, "13,2027-03-01,Ana,sold,2027-03-01,,\n"]))
    expect run_command("check") == printed("No mistakes in 5 conditions and 13 notes.")
    expect run_command("record Bo sold").exit_code == 0
  })
}

table Concurrent | arguments: Str {
  sale           | "record Ana sold"
  newcomer       | "record Cy induction --new-vendor"
  withdrawal     | "withdraw 12"
  correction     | "correct 12 --on 2026-11-05"
  reading        | "notes Ana"
}

test "two commands at once act as if one ran after the other" (
  first: Concurrent,
  second: Concurrent,
) with scenarios {
  with_example(() => check_concurrent(first.arguments, second.arguments))
}

test "whatever fails, a note is recorded whole or not at all" with scenarios {
  command = each("withdraw 12", "correct 3 --on 2026-10-06 --at library")
  with_example(() => check_all_or_nothing(command, reads: ["notes Ana"]))
}

test "a reader that goes away ends the tool with 141" with scenarios {
  with_example(() => {
    process = start_command("check")
    process.close_output()
    expect process.wait_for_exit(1m) == 141
  })
}

test "a place on another event is a mistake" with scenarios {
  rows = """
    1,2026-11-01,Ana,badge_issued,2026-11-01,,
    2,2026-11-02,Ana,sold at library,2026-11-02,,
    """
  with_files(place_rules, rows, () => {
    expect run_command("check") == refused("notes.csv, line 3: sold doesn't take a place")
  })
}

test "places says who had each place on a day, and marks a clash" with scenarios {
  with_files(place_rules, restored_rows, () => {
    expect run_command("places --on 2026-11-20 --known-on 2026-11-30") == printed("""
      Places on 2026-11-20, as known on 2026-11-30
      place          held by
      library        nobody
      station steps  Ana, Cy (CLASH)
      (no place)     Di
      """)
    expect run_command("places --known-on 2026-11-15") == printed("""
      Places on 2026-11-15, as known on 2026-11-15
      place          held by
      library        Bo
      station steps  nobody
      """)
    expect run_command("places").stdout
      .starts_with("Places on 2027-03-01, as known on 2027-03-01\n")
  })
}

test "places and vendors sort whatever their case, and are spelled as first noted" with scenarios {
  rows = """
    1,2026-10-01,Bo,given at Pier,2026-10-01,,
    2,2026-10-01,Bo,,,1,
    3,2026-10-01,BO,given at pier,2026-10-01,,
    4,2026-10-01,ana,given at PIER,2026-10-01,,
    5,2026-10-01,Cy,given at bridge,2026-10-01,,
    """
  with_files("event given\ncondition spot\nstarts on given\nhas a place", rows, () => {
    expect run_command("places").stdout.lines()[2..] == ["bridge  Cy", "Pier    ana, Bo (CLASH)"]
  })
}

test "asking about places is refused if no condition has one" with scenarios {
  with_files(bar_rules, "", () => {
    expect run_command(each("places", "clashes"))
      == refused("no condition in the rules has a place")
  })
}

test "clashes lists a clash once the note that caused it is known" with scenarios {
  with_files(place_rules, restored_rows, () => {
    expect run_command("clashes --known-on 2026-11-26")
      == printed("Clashes, as known on 2026-11-26\nNone.")
    expect run_command("clashes --known-on 2026-11-30") == printed("""
      Clashes, as known on 2026-11-30
      place          vendors  first day   last day
      station steps  Ana, Cy  2026-11-16  2026-11-29
      """)
    expect lowercase_lines("clashes")[2..] == ["station steps ana, cy 2026-11-16 2026-11-27"]
  })
}

test "clashes gives each run for each pair, even if it's still to come" with scenarios {
  rows = """
    1,2026-10-01,Fay,badge_issued,2026-10-01,,
    2,2026-10-01,Eve,badge_issued,2026-10-01,,
    3,2026-10-01,Gus,badge_issued,2026-10-01,,
    4,2026-10-01,Fay,spot_given at market,2026-10-01,,
    5,2026-10-02,Hal,spot_given at market,2026-10-02,,
    6,2026-10-05,Eve,spot_given at market,2026-10-05,,
    7,2026-10-08,Eve,spot_given_up,2026-10-08,,
    8,2026-10-08,Gus,spot_given at market,2026-10-08,,
    9,2026-10-12,Eve,spot_given at market,2026-10-12,,
    10,2026-10-20,Gus,barred,2026-10-09,,
    """
  with_files(place_rules, rows, () => {
    expect run_command("clashes --known-on 2026-10-15") == printed("""
      Clashes, as known on 2026-10-15
      place   vendors   first day   last day
      market  Eve, Fay  2026-10-05  2026-10-07
      market  Fay, Gus  2026-10-08  2026-10-14
      market  Eve, Fay  2026-10-12  2026-10-14
      market  Eve, Gus  2026-10-12  2026-10-21
      """)
  })
}

table Giving     | arguments: Str {
  pier_to_bo     | "record Bo spot_given --at pier --new-place"
  pier_to_di     | "record Di spot_given --at Pier --new-place"
  library_to_ana | "record Ana spot_given --at library"
  library_to_cy  | "record Cy spot_given --at library"
  bo_to_pier     | "correct 4 --at pier --new-place"
  listing        | "clashes"
}

test "when two people give out a place at once, the later is told of the earlier" (
  first: Giving,
  second: Giving,
) with scenarios {
  with_files(place_rules, restored_rows, () => check_concurrent(first.arguments, second.arguments))
}

test "places gives the model's holders, as known on any date" (drawn: Drawn, known_on: DayChoice)
    with scenarios {
  office = drawn.made_valid()
  with_files(
    office.rules_text(),
    model.rows_text(office.entries),
    () => for day in 0..30 by 3 {
      expect lowercase_lines("places --on {model.date(day)} --known-on {model.date(known_on)}")[2..]
        == office.known_on(known_on).holder_rows(day)
    },
  )
}

test "clashes gives the model's runs, as known on any date" (drawn: Drawn, known_on: DayChoice)
    with scenarios {
  office = drawn.made_valid()
  with_files(
    office.rules_text(),
    model.rows_text(office.entries),
    () => for day in [Int(known_on), 100] {
      rows = office.known_on(day).clash_rows()
      expect lowercase_lines("clashes --known-on {model.date(day)}")[1..]
        == if rows.is_empty() { ["none."] } else { ["place vendors first day last day"] + rows }
    },
  )
}
