// Runs the real main on a simulated machine, where today is 2027-03-01. The tests that use these
// helpers are in src/command_tests/, which has a file for each command and for each wider rule.
import server/scenarios { CommandResult, run_command, write_file }

pub const example_rules: [u8] = embed "../example/rules.txt"
pub const example_notes: [u8] = embed "../example/notes.csv"

pub fn with_example(scene: fn()) {
  files = [("rules.txt", example_rules), ("notes.csv", example_notes)]
  scenarios.run(main, autostart: false, files: files, scene)
}

// Starts with these rules, and a notes file that has these rows below its header.
pub fn with_files(rules_text: Str, rows: Str, scene: fn()) {
  scenarios.run(main, autostart: false, () => {
    write_file("rules.txt", rules_text)
    write_file("notes.csv", "note,recorded,vendor,event,happened,withdraws,remark\n{rows}")
    scene()
  })
}

pub fn printed(lines: Str) -> CommandResult { CommandResult { stdout: "{lines}\n" } }

pub fn refused(message: Str) -> CommandResult {
  CommandResult { exit_code: 1, stderr: "standing: {message}\n" }
}

pub fn stopped(message: Str) -> CommandResult { CommandResult { ..refused(message), exit_code: 2 } }

// Runs a command that has to succeed. Returns its lines, in small letters and with single spaces.
pub fn lowercase_lines(arguments: Str) -> List<Text> {
  answer = run_command(arguments)
  expect answer.exit_code == 0 and answer.stderr == ""
  answer.stdout.lower_ascii().lines().map(line => line.words().list().join(" "))
}
