// What every command does with a repeated option, and with output that nobody reads.
import server/scenarios { read_file, run_command, start_command }
import ../main { example_notes, lowercase_lines, stopped, with_example }

test "an option that's given two values is refused, and nothing is saved" with scenarios {
  (command, option, value, other) = each(
    ("record Bo sold", "--on", "2026-11-20", "2026-11-30"),
    ("record Bo sold", "--remark", "ten", "twelve"),
    ("record Bo spot_given", "--at", "library", "'station steps'"),
    ("correct 3", "--on", "2026-10-06", "2026-10-07"),
    ("correct 3", "--at", "library", "'station steps'"),
    ("withdraw 3", "--remark", "ten", "twelve"),
    ("status", "--on", "2026-11-20", "2026-11-30"),
    ("status", "--known-on", "2026-11-20", "2026-11-30"),
    ("places", "--on", "2026-11-20", "2026-11-30"),
    ("places", "--known-on", "2026-11-20", "2026-11-30"),
    ("timeline Ana", "--known-on", "2026-11-20", "2026-11-30"),
    ("notes Ana", "--known-on", "2026-11-20", "2026-11-30"),
    ("clashes", "--known-on", "2026-11-20", "2026-11-30"),
    ("check", "--rules", "rules.txt", "other"),
    ("effect 12", "--notes", "notes.csv", "other"),
  )
  twice = "{option}{each(" ", "=")}{each(value, other)} {option}{each(" ", "=")}{value}"
  with_example(() => {
    expect run_command("{command} {twice}") == stopped("{option} was given more than once")
    expect read_file("notes.csv") == example_notes.utf8_lossy()
  })
}

test "an option that's given on both sides of the command is refused" with scenarios {
  with_example(() => {
    expect run_command("--notes other record Bo sold --notes notes.csv")
      == stopped("--notes was given more than once")
    expect read_file("notes.csv") == example_notes.utf8_lossy()
  })
}

test "repeating a flag is harmless" with scenarios {
  command = "record Cy spot_given --at pier --new-vendor --new-place --dry-run"
  flag = each("--new-vendor", "--new-place", "--dry-run")
  with_example(() => {
    expect lowercase_lines("{command} {flag}") == lowercase_lines(command)
  })
}

test "a reader that goes away ends the tool with 141" with scenarios {
  with_example(() => {
    process = start_command("check")
    process.close_output()
    expect process.wait_for_exit(1m) == 141
  })
}
