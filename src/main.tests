// Runs the real main on a simulated machine, where today is 2027-03-01. The tests that use these
// helpers are in src/command_tests/, which has a file for each command and for each wider rule.
import server/scenarios {
  CommandResult, check_all_or_nothing, check_concurrent, read_file, read_file_bytes, remove_file,
  run_command, start_command, write_file,
}
import ./command_tests/samples { place_rules, restored_rows }

pub const example_rules: [u8] = embed "../example/rules.txt"
pub const example_notes: [u8] = embed "../example/notes.csv"

pub fn with_example(scene: fn()) {
  files = [("rules.txt", example_rules), ("notes.csv", example_notes)]
  scenarios.run(main, autostart: false, files: files, scene)
}

// Starts with these rules, and a notes file that has these rows below its header.
pub fn with_files(rules_text: Str, rows: Str, scene: fn()) {
  scenarios.run(main, autostart: false, () => {
    write_file("rules.txt", rules_text)
    write_file("notes.csv", "note,recorded,vendor,event,happened,withdraws,remark\n{rows}")
    scene()
  })
}

pub fn printed(lines: Str) -> CommandResult { CommandResult { stdout: "{lines}\n" } }

pub fn refused(message: Str) -> CommandResult {
  CommandResult { exit_code: 1, stderr: "standing: {message}\n" }
}

pub fn stopped(message: Str) -> CommandResult { CommandResult { ..refused(message), exit_code: 2 } }

// Runs a command that has to succeed. Returns its lines, in small letters and with single spaces.
pub fn lowercase_lines(arguments: Str) -> List<Text> {
  answer = run_command(arguments)
  expect answer.exit_code == 0 and answer.stderr == ""
  answer.stdout.lower_ascii().lines().map(line => line.words().list().join(" "))
}

test "a dry run or a refusal leaves the notes alone" with scenarios {
  with_example(() => {
    expect run_command("withdraw 12 --dry-run").stdout.contains("LOSES")
    expect run_command("record Ana barred --dry-run").stdout.ends_with("nothing was recorded.\n")
    expect run_command("record Anna sold")
      == refused("there are no notes about Anna. If that's spelled right, add --new-vendor")
    expect run_command("record ana sold --new-vendor")
      == refused("there's already a vendor named Ana")
    expect run_command("record ' ' sold --new-vendor")
      == refused("the vendor's name is blank, or can't be printed")
    expect run_command("record Ana slod").stderr
      .starts_with("standing: there's no event named \"slod\". The rules have induction, ")
    expect run_command("withdraw 9") == refused("note 9 is already withdrawn")
    expect run_command("withdraw 10")
      == refused("note 10 is a withdrawal. To undo it, record the event again")
    expect run_command("withdraw 13") == refused("there's no note 13")
    expect read_file("notes.csv") == example_notes.utf8_lossy()
  })
}

test "an option that's given two values is refused, and nothing is saved" with scenarios {
  (command, option, value, other) = each(
    ("record Bo sold", "--on", "2026-11-20", "2026-11-30"),
    ("record Bo sold", "--remark", "ten", "twelve"),
    ("record Bo spot_given", "--at", "library", "'station steps'"),
    ("correct 3", "--on", "2026-10-06", "2026-10-07"),
    ("correct 3", "--at", "library", "'station steps'"),
    ("withdraw 3", "--remark", "ten", "twelve"),
    ("status", "--on", "2026-11-20", "2026-11-30"),
    ("status", "--known-on", "2026-11-20", "2026-11-30"),
    ("places", "--on", "2026-11-20", "2026-11-30"),
    ("places", "--known-on", "2026-11-20", "2026-11-30"),
    ("timeline Ana", "--known-on", "2026-11-20", "2026-11-30"),
    ("notes Ana", "--known-on", "2026-11-20", "2026-11-30"),
    ("clashes", "--known-on", "2026-11-20", "2026-11-30"),
    ("check", "--rules", "rules.txt", "other"),
    ("effect 12", "--notes", "notes.csv", "other"),
  )
  twice = "{option}{each(" ", "=")}{each(value, other)} {option}{each(" ", "=")}{value}"
  with_example(() => {
    expect run_command("{command} {twice}") == stopped("{option} was given more than once")
    expect read_file("notes.csv") == example_notes.utf8_lossy()
  })
}

test "an option that's given on both sides of the command is refused" with scenarios {
  with_example(() => {
    expect run_command("--notes other record Bo sold --notes notes.csv")
      == stopped("--notes was given more than once")
    expect read_file("notes.csv") == example_notes.utf8_lossy()
  })
}

test "repeating a flag is harmless" with scenarios {
  command = "record Cy spot_given --at pier --new-vendor --new-place --dry-run"
  flag = each("--new-vendor", "--new-place", "--dry-run")
  with_example(() => {
    expect lowercase_lines("{command} {flag}") == lowercase_lines(command)
  })
}

test "notes that can't be read aren't replaced" with scenarios {
  damaged = concat([example_notes, each(copy "13,2026-".bytes, [0xff])])
  with_example(() => {
    write_file("notes.csv", damaged)
    expect run_command("record Ana sold").exit_code == if damaged.utf8() is none { 2 } else { 1 }
    expect read_file_bytes("notes.csv") == damaged
  })
}

test "the first note creates the file" with scenarios {
  with_example(() => {
    remove_file("notes.csv")
    expect run_command("record Cy induction --new-vendor --dry-run").exit_code == 0
    expect read_file("notes.csv") is none
    expect run_command("record Cy induction --new-vendor").stdout.contains("gains 2027-03-01 to")
    expect run_command("record Cy barred --on 2027-03-03").stdout.contains("(2 days ahead)")
    expect run_command("check") == printed("No mistakes in 5 conditions and 2 notes.")
  })
}

test "a mistyped file name isn't taken for an office with no notes" with scenarios {
  missing = "\"note.csv\": no such file or folder"
  with_example(() => {
    expect run_command("record Ana sold --notes note.csv")
      == stopped("{missing}. To start a new file, add --new-vendor")
    expect run_command("withdraw 3 --notes note.csv") == stopped(missing)
    expect run_command("correct 3 --on 2026-10-01 --notes note.csv") == stopped(missing)
    expect run_command("record Ana sold --notes note.csv --new-vendor").stderr
      == "standing: started a new file, note.csv\n"
  })
}

test "without --new-vendor, every command says that the notes file is missing" with scenarios {
  dry_run = each("", " --dry-run")
  command: Text = each(
    "check",
    "status",
    "timeline Ana",
    "places",
    "clashes",
    "notes Ana",
    "effect 3",
    "withdraw 3{dry_run}",
    "correct 3 --at pier --new-place{dry_run}",
    "record Ana spot_given --at pier --new-place{dry_run}",
    "record '' slod{dry_run}",
  )
  (option, name) = each(("", "notes.csv"), ("--notes x", "x"), ("--notes old/x", "old/x"))
  advice = if command.starts_with("record") {
    ". To start a new file, add --new-vendor"
  } else {
    ""
  }

  with_example(() => {
    remove_file("notes.csv")
    expect run_command("{command} {option}")
      == stopped("\"{name}\": no such file or folder{advice}")
    expect run_command("{command} {option} --rules y") == stopped("\"y\": no such file or folder")
    expect read_file(name) is none
  })
}

test "an empty notes file isn't missing" with scenarios {
  dry_run = each("", " --dry-run")
  with_example(() => {
    write_file("notes.csv", "")
    expect run_command("withdraw 3{dry_run}") == refused("there's no note 3")
    expect run_command("correct 3 --on 2026-10-01{dry_run}") == refused("there's no note 3")
    expect run_command("record Ana sold{dry_run}")
      == refused("there are no notes about Ana. If that's spelled right, add --new-vendor")
    expect run_command("record Ana sold --new-vendor{dry_run}").stderr == ""
  })
}

test "only the run that creates the notes file says so" with scenarios {
  with_example(() => {
    remove_file("notes.csv")
    expect run_command("record Cy sold --new-vendor --dry-run").stderr == ""
    expect run_command("record Cy sold --new-vendor --at pier")
      == refused("sold doesn't take a place")
    expect run_command("record Cy sold --new-vendor --notes old/x")
      == stopped("\"old/x\": no such file or folder")
    expect run_command("record Cy sold --new-vendor").stderr
      == "standing: started a new file, notes.csv\n"
    expect run_command("record Di sold --new-vendor").stderr == ""
  })
}

table Concurrent | arguments: Str {
  sale           | "record Ana sold"
  newcomer       | "record Cy induction --new-vendor"
  withdrawal     | "withdraw 12"
  correction     | "correct 12 --on 2026-11-05"
  reading        | "notes Ana"
}

test "two commands at once act as if one ran after the other" (
  first: Concurrent,
  second: Concurrent,
) with scenarios {
  with_example(() => check_concurrent(first.arguments, second.arguments))
}

test "whatever fails, a note is recorded whole or not at all" with scenarios {
  command = each("withdraw 12", "correct 3 --on 2026-10-06 --at library")
  with_example(() => check_all_or_nothing(command, reads: ["notes Ana"]))
}

test "a reader that goes away ends the tool with 141" with scenarios {
  with_example(() => {
    process = start_command("check")
    process.close_output()
    expect process.wait_for_exit(1m) == 141
  })
}

table Giving     | arguments: Str {
  pier_to_bo     | "record Bo spot_given --at pier --new-place"
  pier_to_di     | "record Di spot_given --at Pier --new-place"
  library_to_ana | "record Ana spot_given --at library"
  library_to_cy  | "record Cy spot_given --at library"
  bo_to_pier     | "correct 4 --at pier --new-place"
  listing        | "clashes"
}

test "when two people give out a place at once, the later is told of the earlier" (
  first: Giving,
  second: Giving,
) with scenarios {
  with_files(place_rules, restored_rows, () => check_concurrent(first.arguments, second.arguments))
}
