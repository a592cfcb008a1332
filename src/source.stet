// Reads the rules file or the notes file, and names it in any mistake.
import cli
import io
import ./mistake { Mistake, Refused }
import ./notes { Notebook }
import ./notes_file
import ./rules { Rules }
import ./rules_parser

// A file's path, and its name for messages.
pub data Source { path: Path, name: Text }

pub fn Source.new(given: cli.File?, usual: Path, usual_name: Str) -> Source {
  file = given else return Source { path: usual, name: usual_name }
  Source { path: file.path(), name: file.text() }
}

pub fn Source.read_rules(self) -> Rules {
  text = io.read_text(@path)
  rules_parser.parse(text) catch mistake { fail @refusal(mistake) }
}

pub fn Source.read_notes(self, rules: Rules) -> Notebook {
  @parse_notes(io.read_text(@path), rules)
}

pub fn Source.parse_notes(self, text: Str, rules: Rules) -> Notebook {
  notes_file.parse(text, rules) catch mistake { fail @refusal(mistake) }
}

fn Source.refusal(self, mistake: Mistake) -> Refused {
  Refused { message: "{@name}, line {mistake.line}: {mistake.message}" }
}
