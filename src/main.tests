// Runs the real main on a simulated machine, where today is 2027-03-01. The tests that use these
// helpers are in src/command_tests/, which has a file for each command and for each wider rule.
import server/scenarios {
  CommandResult, check_all_or_nothing, check_concurrent, move_clock, read_file, read_file_bytes,
  remove_file, run_command, start_command, write_file,
}
import ./direction_marks { marked_spellings }
import ./command_tests/samples { bar_rules, place_rules, restored_rows }

pub const example_rules: [u8] = embed "../example/rules.txt"
pub const example_notes: [u8] = embed "../example/notes.csv"

pub fn with_example(scene: fn()) {
  files = [("rules.txt", example_rules), ("notes.csv", example_notes)]
  scenarios.run(main, autostart: false, files: files, scene)
}

// Starts with these rules, and a notes file that has these rows below its header.
pub fn with_files(rules_text: Str, rows: Str, scene: fn()) {
  scenarios.run(main, autostart: false, () => {
    write_file("rules.txt", rules_text)
    write_file("notes.csv", "note,recorded,vendor,event,happened,withdraws,remark\n{rows}")
    scene()
  })
}

pub fn printed(lines: Str) -> CommandResult { CommandResult { stdout: "{lines}\n" } }

pub fn refused(message: Str) -> CommandResult {
  CommandResult { exit_code: 1, stderr: "standing: {message}\n" }
}

pub fn stopped(message: Str) -> CommandResult { CommandResult { ..refused(message), exit_code: 2 } }

// Runs a command that has to succeed. Returns its lines, in small letters and with single spaces.
pub fn lowercase_lines(arguments: Str) -> List<Text> {
  answer = run_command(arguments)
  expect answer.exit_code == 0 and answer.stderr == ""
  answer.stdout.lower_ascii().lines().map(line => line.words().list().join(" "))
}

test "an answer about an earlier date is the same without the later notes" with scenarios {
  question = each(
    "status",
    "status Bo --on 2026-12-01",
    "timeline Ana",
    "timeline Bo",
    "notes Bo",
    "places --on 2026-11-20",
    "clashes",
  )
  (day, known_count) =
    each(("2026-09-30", 0), ("2026-11-01", 4), ("2026-11-12", 9), ("2026-11-26", 11))
  with_example(() => {
    answer = run_command("{question} --known-on {day}")
    write_file(
      "notes.csv",
      example_notes.utf8_lossy().lines().first_items(1 + known_count).join("\n"),
    )
    expect run_command("{question} --known-on {day}") == answer
  })
}

test "a vendor is unknown until a note about them is recorded" with scenarios {
  with_example(() => {
    expect run_command("timeline Bo --known-on 2026-11-08")
      == refused("no note about \"Bo\" was recorded by 2026-11-08")
  })
}

test "a sale saves the spot though its row has the name in another form" with scenarios {
  (name, other_form) = each(("Ana", "Ana\u{200b}"), ("Işık", "IŞIK"), ("Ali", "ALİ"))
  with_example(() => {
    earlier = example_notes.utf8_lossy().replace("Ana", name)
    write_file("notes.csv", "{earlier}13,2026-12-01,{other_form},sold,2026-12-01,,\n")
    expect lowercase_lines("status --on 2026-12-10")[2..].sorted()
      == ["{name.lower_ascii()} yes no yes no yes", "bo yes no yes no no"].sorted()
  })
}

test "a pasted name is taken on the command line, and saved without its marks" with scenarios {
  with_example(() => {
    expect lowercase_lines("status Ana\u{200f}") == lowercase_lines("status Ana")
    expect run_command("record Ana\u{200f} sold").exit_code == 0
    expect run_command("record Bo spot_given --at library\u{200e}").exit_code == 0
    expect read_file("notes.csv")
      == example_notes.utf8_lossy()
        + "13,2027-03-01,Ana,sold,2027-03-01,,\n14,2027-03-01,Bo,spot_given at library,2027-03-01,,\n"
  })
}

test "a pasted name is taken in the file, and shown without its marks" with scenarios {
  rows = """
    13,2026-12-01,Ana\u{200f},sold,2026-12-01,,
    14,2026-12-03,Bo,spot_given at \u{2066}station steps\u{2069},2026-12-03,,
    15,2026-12-03,\u{202b}Cy\u{202c},induction,2026-12-03,,
    """
  with_example(() => {
    write_file("notes.csv", concat([example_notes, rows]))
    expect run_command("clashes --known-on 2026-12-31") == printed("""
      Clashes, as known on 2026-12-31
      place          vendors  first day   last day
      station steps  Ana, Bo  2026-12-03  2026-12-14
      """)
    expect run_command("status cy\u{200e} --known-on 2026-12-10") == printed("""
      Standing on 2026-12-10, as known on 2026-12-10
      vendor  badge  trial  established  agreed_absence  spot
      Cy      no     yes    no           no              no
      """)
  })
}

test "direction marks in a name never change what a command prints or saves" with scenarios {
  (command, name) = each(
    ("status NAME", "Bo"),
    ("status NAME", "Cy"),
    ("timeline NAME", "Bo"),
    ("notes NAME", "Bo"),
    ("record NAME sold --on 2026-11-20", "Bo"),
    ("record NAME sold --new-vendor", "Bo"),
    ("record NAME sold --new-vendor", "007"),
    ("record NAME sold --new-vendor", ""),
    ("record Bo spot_given --on 2026-11-16 --at NAME", "station steps"),
    ("record Bo spot_given --new-place --at NAME", ""),
    ("correct 8 --new-place --at NAME", "שוק"),
  )
  with_example(() => {
    answer = run_command(command.replace("NAME", "'{name}'"))
    saved = read_file("notes.csv")
    for marked in marked_spellings(name) {
      write_file("notes.csv", example_notes)
      expect run_command(command.replace("NAME", "'{marked}'")) == answer
      expect read_file("notes.csv") == saved
    }
  })
}

test "notes that were recorded after today aren't left out silently" with scenarios {
  with_example(() => {
    write_file("notes.csv", concat([example_notes, "13,2027-03-02,Ana,barred,2027-03-01,,\n"]))
    answer = run_command("timeline Ana")
    expect answer.stderr
      == "standing: the notes from 13 on were recorded after today, and are left out\n"
    expect answer.exit_code == 0 and not answer.stdout.contains("barred")
  })
}

test "effect doesn't show a loss from a note that was recorded after today" with scenarios {
  with_example(() => {
    write_file("notes.csv", concat([example_notes, "13,2027-03-02,Ana,barred,2027-03-01,,\n"]))
    answer = run_command("effect 13")
    expect answer.stdout == "" and answer.stderr.contains("recorded after today")
  })
}

test "every answer is the same without the notes recorded after today, but for a warning"
    with scenarios {
  question = each(
    "check",
    "status",
    "status Cy",
    "timeline Ana",
    "notes Ana",
    "places --on 2026-11-20",
    "clashes",
    "effect 12",
    "effect 13",
    "effect 14",
  )
  later = each(
    "13,2027-03-02,Ana,barred,2027-03-01,,\n",
    "13,2027-03-02,Aná,sold,2027-03-01,,\n",
    "13,2027-03-02,Bo,spot_given at station steps,2026-11-15,,\n",
    "13,2027-03-02,Ana,,,12,\n14,2037-01-01,Cy,induction,2026-11-01,,\n",
  )
  warning = "standing: the notes from 13 on were recorded after today, and are left out\n"
  with_example(() => {
    answer = run_command(question)
    write_file("notes.csv", concat([example_notes, later]))
    expect run_command(question) == CommandResult { ..answer, stderr: warning + answer.stderr }
  })
}

test "today is the date in the office's time zone" with scenarios {
  with_example(() => {
    expect run_command("TZ=HST10 timeline Ana").stdout.starts_with("Ana, as known on 2027-02-28\n")
  })
}

test "a vendor who's barred on the day that they get a badge has none" with scenarios {
  with_example(() => {
    expect run_command("record Cy badge_issued --on 2026-12-10 --new-vendor").exit_code == 0
    expect run_command("record Cy barred --on 2026-12-10").stdout
      .contains("\nbadge\n  LOSES 2026-12-10 to 2027-12-09 (365 days)\n")
    expect lowercase_lines("status Cy")[2..] == ["cy no no no no no"]
  })
}

test "a bar beats a new badge in either order, but a returned badge doesn't" with scenarios {
  rows = """
    1,2026-12-01,Eve,badge_issued,2026-12-01,,
    2,2026-12-01,Eve,spot_given,2026-12-01,,
    3,2026-12-10,Cy,badge_issued,2026-12-10,,
    4,2026-12-10,Cy,spot_given,2026-12-10,,
    5,2026-12-10,Cy,barred,2026-12-10,,
    6,2026-12-10,Di,barred,2026-12-10,,
    7,2026-12-10,Di,badge_issued,2026-12-10,,
    8,2026-12-10,Eve,badge_returned,2026-12-10,,
    9,2026-12-10,Eve,badge_issued,2026-12-10,,
    """
  with_files(bar_rules, rows, () => {
    expect run_command("status --known-on 2026-12-10") == printed("""
      Standing on 2026-12-10, as known on 2026-12-10
      vendor  badge  spot  welcome
      Cy      no     no    no
      Di      no     no    no
      Eve     yes    yes   no
      """)
  })
}

test "a bar on a badge's first day leaves no period, so nothing starts with it" with scenarios {
  rows = """
    1,2026-12-10,Cy,badge_issued,2026-12-10,,
    2,2026-12-12,Cy,barred,2026-12-10,,
    """
  with_files(bar_rules, rows, () => {
    expect run_command("effect 2") == printed("""
      Note 2 about Cy, recorded on 2026-12-12: barred on 2026-12-10 (2 days late)

      badge
        LOSES 2026-12-10 to 2027-12-09 (365 days)
             first day   last day    started by             ended by
        was  2026-12-10  2027-12-09  badge_issued (note 1)  lapse, 1 year from 2026-12-10 (to come)

      welcome
        LOSES 2026-12-10 to 2026-12-12 (3 days)
             first day   last day    started by      ended by
        was  2026-12-10  2026-12-12  start of badge  lapse, 3 days from 2026-12-10 (to come)
      """)
  })
}

test "a bar is named before a plain end on its day, and a later start works" with scenarios {
  rows = """
    1,2026-12-01,Cy,badge_issued,2026-12-01,,
    2,2026-12-01,Cy,spot_given,2026-12-01,,
    3,2026-12-10,Cy,badge_returned,2026-12-10,,
    4,2026-12-10,Cy,badge_issued,2026-12-10,,
    5,2026-12-10,Cy,barred,2026-12-10,,
    6,2026-12-20,Cy,badge_issued,2026-12-20,,
    """
  with_files(bar_rules, rows, () => {
    expect run_command("timeline Cy --known-on 2026-12-31") == printed("""
      Cy, as known on 2026-12-31
      condition  first day   last day    started by             ended by
      badge      2026-12-01  2026-12-09  badge_issued (note 1)  barred (note 5)
      badge      2026-12-20  2027-12-19  badge_issued (note 6)  lapse, 1 year from 2026-12-20 (to come)
      spot       2026-12-01  2026-12-09  spot_given (note 2)    end of badge
      welcome    2026-12-01  2026-12-03  start of badge         lapse, 3 days from 2026-12-01
      welcome    2026-12-20  2026-12-22  start of badge         lapse, 3 days from 2026-12-20
      """)
  })
}

test "`always ends` only applies when its guard lets it" with scenarios {
  appeal_rules = """
    event appeal_lodged, badge_issued, barred

    condition appeal
      starts on appeal_lodged

    condition badge
      starts on badge_issued
      always ends on barred unless appeal
    """
  rows = """
    1,2026-12-10,Cy,appeal_lodged,2026-12-10,,
    2,2026-12-10,Cy,badge_issued,2026-12-10,,
    3,2026-12-10,Cy,barred,2026-12-10,,
    4,2026-12-10,Di,badge_issued,2026-12-10,,
    5,2026-12-10,Di,barred,2026-12-10,,
    """
  with_files(appeal_rules, rows, () => {
    expect run_command("status --known-on 2026-12-10") == printed("""
      Standing on 2026-12-10, as known on 2026-12-10
      vendor  appeal  badge
      Cy      yes     yes
      Di      no      no
      """)
  })
}

test "a dry run or a refusal leaves the notes alone" with scenarios {
  with_example(() => {
    expect run_command("withdraw 12 --dry-run").stdout.contains("LOSES")
    expect run_command("record Ana barred --dry-run").stdout.ends_with("nothing was recorded.\n")
    expect run_command("record Anna sold")
      == refused("there are no notes about Anna. If that's spelled right, add --new-vendor")
    expect run_command("record ana sold --new-vendor")
      == refused("there's already a vendor named Ana")
    expect run_command("record ' ' sold --new-vendor")
      == refused("the vendor's name is blank, or can't be printed")
    expect run_command("record Ana slod").stderr
      .starts_with("standing: there's no event named \"slod\". The rules have induction, ")
    expect run_command("withdraw 9") == refused("note 9 is already withdrawn")
    expect run_command("withdraw 10")
      == refused("note 10 is a withdrawal. To undo it, record the event again")
    expect run_command("withdraw 13") == refused("there's no note 13")
    expect read_file("notes.csv") == example_notes.utf8_lossy()
  })
}

test "an option that's given two values is refused, and nothing is saved" with scenarios {
  (command, option, value, other) = each(
    ("record Bo sold", "--on", "2026-11-20", "2026-11-30"),
    ("record Bo sold", "--remark", "ten", "twelve"),
    ("record Bo spot_given", "--at", "library", "'station steps'"),
    ("correct 3", "--on", "2026-10-06", "2026-10-07"),
    ("correct 3", "--at", "library", "'station steps'"),
    ("withdraw 3", "--remark", "ten", "twelve"),
    ("status", "--on", "2026-11-20", "2026-11-30"),
    ("status", "--known-on", "2026-11-20", "2026-11-30"),
    ("places", "--on", "2026-11-20", "2026-11-30"),
    ("places", "--known-on", "2026-11-20", "2026-11-30"),
    ("timeline Ana", "--known-on", "2026-11-20", "2026-11-30"),
    ("notes Ana", "--known-on", "2026-11-20", "2026-11-30"),
    ("clashes", "--known-on", "2026-11-20", "2026-11-30"),
    ("check", "--rules", "rules.txt", "other"),
    ("effect 12", "--notes", "notes.csv", "other"),
  )
  twice = "{option}{each(" ", "=")}{each(value, other)} {option}{each(" ", "=")}{value}"
  with_example(() => {
    expect run_command("{command} {twice}") == stopped("{option} was given more than once")
    expect read_file("notes.csv") == example_notes.utf8_lossy()
  })
}

test "an option that's given on both sides of the command is refused" with scenarios {
  with_example(() => {
    expect run_command("--notes other record Bo sold --notes notes.csv")
      == stopped("--notes was given more than once")
    expect read_file("notes.csv") == example_notes.utf8_lossy()
  })
}

test "repeating a flag is harmless" with scenarios {
  command = "record Cy spot_given --at pier --new-vendor --new-place --dry-run"
  flag = each("--new-vendor", "--new-place", "--dry-run")
  with_example(() => {
    expect lowercase_lines("{command} {flag}") == lowercase_lines(command)
  })
}

test "notes that can't be read aren't replaced" with scenarios {
  damaged = concat([example_notes, each(copy "13,2026-".bytes, [0xff])])
  with_example(() => {
    write_file("notes.csv", damaged)
    expect run_command("record Ana sold").exit_code == if damaged.utf8() is none { 2 } else { 1 }
    expect read_file_bytes("notes.csv") == damaged
  })
}

test "the first note creates the file" with scenarios {
  with_example(() => {
    remove_file("notes.csv")
    expect run_command("record Cy induction --new-vendor --dry-run").exit_code == 0
    expect read_file("notes.csv") is none
    expect run_command("record Cy induction --new-vendor").stdout.contains("gains 2027-03-01 to")
    expect run_command("record Cy barred --on 2027-03-03").stdout.contains("(2 days ahead)")
    expect run_command("check") == printed("No mistakes in 5 conditions and 2 notes.")
  })
}

test "a mistyped file name isn't taken for an office with no notes" with scenarios {
  missing = "\"note.csv\": no such file or folder"
  with_example(() => {
    expect run_command("record Ana sold --notes note.csv")
      == stopped("{missing}. To start a new file, add --new-vendor")
    expect run_command("withdraw 3 --notes note.csv") == stopped(missing)
    expect run_command("correct 3 --on 2026-10-01 --notes note.csv") == stopped(missing)
    expect run_command("record Ana sold --notes note.csv --new-vendor").stderr
      == "standing: started a new file, note.csv\n"
  })
}

test "without --new-vendor, every command says that the notes file is missing" with scenarios {
  dry_run = each("", " --dry-run")
  command: Text = each(
    "check",
    "status",
    "timeline Ana",
    "places",
    "clashes",
    "notes Ana",
    "effect 3",
    "withdraw 3{dry_run}",
    "correct 3 --at pier --new-place{dry_run}",
    "record Ana spot_given --at pier --new-place{dry_run}",
    "record '' slod{dry_run}",
  )
  (option, name) = each(("", "notes.csv"), ("--notes x", "x"), ("--notes old/x", "old/x"))
  advice = if command.starts_with("record") {
    ". To start a new file, add --new-vendor"
  } else {
    ""
  }

  with_example(() => {
    remove_file("notes.csv")
    expect run_command("{command} {option}")
      == stopped("\"{name}\": no such file or folder{advice}")
    expect run_command("{command} {option} --rules y") == stopped("\"y\": no such file or folder")
    expect read_file(name) is none
  })
}

test "an empty notes file isn't missing" with scenarios {
  dry_run = each("", " --dry-run")
  with_example(() => {
    write_file("notes.csv", "")
    expect run_command("withdraw 3{dry_run}") == refused("there's no note 3")
    expect run_command("correct 3 --on 2026-10-01{dry_run}") == refused("there's no note 3")
    expect run_command("record Ana sold{dry_run}")
      == refused("there are no notes about Ana. If that's spelled right, add --new-vendor")
    expect run_command("record Ana sold --new-vendor{dry_run}").stderr == ""
  })
}

test "only the run that creates the notes file says so" with scenarios {
  with_example(() => {
    remove_file("notes.csv")
    expect run_command("record Cy sold --new-vendor --dry-run").stderr == ""
    expect run_command("record Cy sold --new-vendor --at pier")
      == refused("sold doesn't take a place")
    expect run_command("record Cy sold --new-vendor --notes old/x")
      == stopped("\"old/x\": no such file or folder")
    expect run_command("record Cy sold --new-vendor").stderr
      == "standing: started a new file, notes.csv\n"
    expect run_command("record Di sold --new-vendor").stderr == ""
  })
}

test "a clock that went back can't add to what was known earlier" with scenarios {
  with_example(() => {
    expect run_command("record Ana sold").exit_code == 0
    move_clock(-24h)
    expect run_command("record Ana sold")
      == refused("the last note was recorded on 2027-03-01, so the next can't be recorded earlier")
  })
}

test "a note from a clock that was ahead can be mended by hand" with scenarios {
  with_example(() => {
    write_file("notes.csv", concat([example_notes, "13,2037-03-01,Ana,sold,2037-03-01,,\n"]))
    expect run_command("record Bo sold").exit_code == 1
    write_file("notes.csv", concat([example_notes, "13,2027-03-01,Ana,sold,2027-03-01,,\n"]))
    expect run_command("check") == printed("No mistakes in 5 conditions and 13 notes.")
    expect run_command("record Bo sold").exit_code == 0
  })
}

table Concurrent | arguments: Str {
  sale           | "record Ana sold"
  newcomer       | "record Cy induction --new-vendor"
  withdrawal     | "withdraw 12"
  correction     | "correct 12 --on 2026-11-05"
  reading        | "notes Ana"
}

test "two commands at once act as if one ran after the other" (
  first: Concurrent,
  second: Concurrent,
) with scenarios {
  with_example(() => check_concurrent(first.arguments, second.arguments))
}

test "whatever fails, a note is recorded whole or not at all" with scenarios {
  command = each("withdraw 12", "correct 3 --on 2026-10-06 --at library")
  with_example(() => check_all_or_nothing(command, reads: ["notes Ana"]))
}

test "a reader that goes away ends the tool with 141" with scenarios {
  with_example(() => {
    process = start_command("check")
    process.close_output()
    expect process.wait_for_exit(1m) == 141
  })
}

table Giving     | arguments: Str {
  pier_to_bo     | "record Bo spot_given --at pier --new-place"
  pier_to_di     | "record Di spot_given --at Pier --new-place"
  library_to_ana | "record Ana spot_given --at library"
  library_to_cy  | "record Cy spot_given --at library"
  bo_to_pier     | "correct 4 --at pier --new-place"
  listing        | "clashes"
}

test "when two people give out a place at once, the later is told of the earlier" (
  first: Giving,
  second: Giving,
) with scenarios {
  with_files(place_rules, restored_rows, () => check_concurrent(first.arguments, second.arguments))
}
