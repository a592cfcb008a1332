// The examples in README.md, run in order on one copy of the example office.
import server/scenarios { move_clock, run_command }
import ../main { printed, with_example }

const readme: [u8] = embed "../../README.md"

// Returns the answer that's shown below a command, given the lines after that command.
fn shown_answer(lines: [Str]) -> Text {
  end = lines.find_where(line => line.starts_with("    $ ") or line.get(0) is not none | some(' '))
    else lines.size
  lines[..end].map(line => line.trim_prefix("    ")).join("\n").trim_end()
}

test "every example in README.md runs as it's shown" with scenarios {
  with_example(() => {
    move_clock(-24h * 52)  // The page's examples were run on 2027-01-08.
    lines = readme.utf8_lossy().lines()
    for at, line in lines {
      if line.strip_prefix("    $ standing ") is some(arguments) {
        expect run_command(arguments) == printed(shown_answer(lines[at + 1..]))
      } else if line.strip_prefix("| `standing ") is some(row) {
        expect run_command(row.cut('`').0).exit_code == 0
      }
    }
  })
}
