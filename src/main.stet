// Reads the command line, the files and the date, and prints the answer.
import cli
import io
import system
import time
import zone
import ./calendar { Day, date }
import ./mistake { Mistake }
import ./notes { Notebook, Vendor }
import ./notes_file
import ./office { Office, Standing }
import ./reports
import ./rules { Rules }
import ./rules_parser

// Works out what held for a vendor on any day, and what the office knew then. Write dates as
// 2026-11-27.
data Options {
  rules: cli.File?,  // the rules, if they aren't in rules.txt
  notes: cli.File?,  // the notes, if they aren't in notes.csv
  command: Command,
}

type Command =
  | check  // look for mistakes in the rules and the notes
  | timeline(vendor: Text, Asking)  // list a vendor's periods, and why each started and ended
  | status(vendor: Text?, AskingAboutDay)  // say what held on a day, for one vendor or for all
  | notes(vendor: Text, Asking)  // list the notes about a vendor
  | effect(note: Int)  // show how a note changed the timeline when it was recorded

data AskingAboutDay {
  on: time.Date?,        // the day to ask about, if it isn't today, or the date of --known-on
  known_on: time.Date?,  // ignore the notes that were recorded after this date
}

data Asking {
  known_on: time.Date?,  // ignore the notes that were recorded after this date
}

Options is cli.Cli { command as "COMMAND" }
AskingAboutDay is cli.Cli { on as "--on DATE", known_on as "--known-on DATE" }
Asking is cli.Cli { known_on as "--known-on DATE" }

// Each holds the message for the user.
type Failure = refused(Text) | machine_failed(Text)

// A file's path, and its name for messages.
data Source { path: Path, name: Text }

fn source(given: cli.File?, usual: Path, usual_name: Str) -> Source {
  file = given else return Source { path: usual, name: usual_name }
  Source { path: file.path(), name: file.text() }
}

fn Source.refusal(self, mistake: Mistake) -> Failure {
  :refused("{@name}, line {mistake.line}: {mistake.message}")
}

fn Source.read(self) -> Text {
  io.read_text(@path) catch e { fail Failure.machine_failed("{e}") }
}

fn Source.parse_notes(self, text: Str, rules: Rules) -> Notebook {
  notes_file.parse(text, rules.events) catch mistake { fail @refusal(mistake) }
}

fn today() -> Day {
  local = zone.local(system.time_zone()) catch e { fail Failure.machine_failed("{e}") }
  local.to_local(Clock.now()).date.day_number()
}

fn open_office(notes_source: Source, rules: Rules, known_on: time.Date?) -> Office {
  book = notes_source.parse_notes(notes_source.read(), rules)
  if known_on is some(day) { return Office(rules, book.notes, day.day_number()) }

  office = Office(rules, book.notes, today())
  if book.notes.get(office.notes.size) is some(first_left_out) {
    warn("the notes from {first_left_out.number} on were recorded after today, and are left out")
  }

  office
}

fn find_vendor(office: Office, name: Str) -> Vendor {
  office.vendor(name)
    else fail Failure.refused("no note about \"{name}\" was recorded by {date(office.today)}")
}

fn run(options: Options) -> Text {
  rules_source = source(options.rules, "rules.txt", "rules.txt")
  notes_source = source(options.notes, "notes.csv", "notes.csv")
  rules_text = rules_source.read()
  rules = rules_parser.parse(rules_text) catch mistake { fail rules_source.refusal(mistake) }
  match options.command {
    :check => {
      office = open_office(notes_source, rules, none)
      conditions = rules.conditions.size.with_noun("condition")
      "No mistakes in {conditions} and {office.notes.size.with_noun("note")}.\n"
    }
    :timeline(name, asking) => {
      office = open_office(notes_source, rules, asking.known_on)
      reports.timeline_of(office, find_vendor(office, name))
    }
    :status(name, asking) => {
      office = open_office(notes_source, rules, asking.known_on)
      day = asking.on?.day_number() else office.today
      standings: List<Standing> = match name {
        some(typed) => [office.standing(find_vendor(office, typed), day)]
        none => office.standings(day)
      }

      reports.status(office, standings, day)
    }
    :notes(name, asking) => {
      office = open_office(notes_source, rules, asking.known_on)
      reports.notes_about(office, find_vendor(office, name))
    }
    :effect(number) => {
      book = notes_source.parse_notes(notes_source.read(), rules)
      note = book.note(number) catch refusal { fail Failure.refused("{refusal}") }
      reports.effect_of(Office(rules, book.notes, note.recorded), note)
    }
  }
}

fn warn(message: Str) { Log.line("standing: {system.unquoted_line(message)}") }

fn main() -> u8 {
  options = cli.read<Options>("standing") catch e { return cli.report(e) }
  answer = run(options) catch failure {
    (code, message): (u8, Text) = match failure {
      :refused(message) => (1, message)
      :machine_failed(message) => (2, message)
    }

    warn(message)
    return code
  }

  io.with_stdout(add => add(answer)) catch e {
    return io.report(3, "standing: output was lost: {e}")
  }

  0
}
