// Reads the command line, the files and the date, and prints the answer.
import cli
import io
import system
import time
import zone
import ./calendar { Day, date }
import ./impact
import ./mistake { Mistake, Refused }
import ./notes { Notebook, Vendor }
import ./notes_file
import ./office { Office, Standing }
import ./recording { Correction, Report, Request }
import ./reports
import ./rules { Rules }
import ./rules_parser

// Every change to a file goes through `record`, which can only add a note.
claim never uses files except [files.read, record]

// Works out what held for a vendor on any day, and what the office knew then. Write dates as
// 2026-11-27.
data Options {
  rules: cli.File?,  // the rules, if they aren't in rules.txt
  notes: cli.File?,  // the notes, if they aren't in notes.csv
  command: Command,
}

type Command =
  | check  // look for mistakes in the rules and the notes
  | timeline(vendor: Text, Asking)  // list a vendor's periods, and why each started and ended
  | status(vendor: Text?, AskingAboutDay)  // say what held on a day, for one vendor or for all
  | places(AskingAboutDay)  // say who had each place on a day
  | clashes(Asking)  // list the days on which two vendors have one place
  | notes(vendor: Text, Asking)  // list the notes about a vendor
  | effect(note: Int)  // show how a note changed the timeline when it was recorded
  | record(vendor: Text, event: Text, Recording)  // add a note, and show what it changes
  | correct(note: Int, Correcting)  // mend a note's day or place, and show what that changes
  | withdraw(note: Int, Withdrawing)  // add a note that an earlier one was wrong

data Recording {
  on: time.Date?,    // the day that it happened, if that isn't today
  new_vendor: Bool,  // this is the first note about the vendor
  at: Text?,         // the place, if the event starts the condition that has one
  new_place: Bool,   // the place isn't one that `places` lists
  remark: Text?,     // anything else to keep with the note
  dry_run: Bool,     // show what the note would change, and don't add it
}

data Correcting {
  on: time.Date?,   // the day that it really happened
  at: Text?,        // the right place, if the event starts the condition that has one
  new_place: Bool,  // the place isn't one that `places` lists
  dry_run: Bool,    // show what would change, and don't correct it
}

data Withdrawing {
  remark: Text?,  // why the note was wrong
  dry_run: Bool,  // show what would change, and don't withdraw it
}

data AskingAboutDay {
  on: time.Date?,        // the day to ask about, if it isn't today, or the date of --known-on
  known_on: time.Date?,  // ignore the notes that were recorded after this date
}

data Asking {
  known_on: time.Date?,  // ignore the notes that were recorded after this date
}

Options is cli.Cli { command as "COMMAND" }
Recording is cli.Cli { on as "--on DATE", at as "--at PLACE" }
Correcting is cli.Cli { on as "--on DATE", at as "--at PLACE" }
AskingAboutDay is cli.Cli { on as "--on DATE", known_on as "--known-on DATE" }
Asking is cli.Cli { known_on as "--known-on DATE" }

// A file's path, and its name for messages.
data Source { path: Path, name: Text }

fn source(given: cli.File?, usual: Path, usual_name: Str) -> Source {
  file = given else return Source { path: usual, name: usual_name }
  Source { path: file.path(), name: file.text() }
}

fn Source.refusal(self, mistake: Mistake) -> Refused {
  Refused { message: "{@name}, line {mistake.line}: {mistake.message}" }
}

fn Source.read(self) -> Text { io.read_text(@path) }

fn Source.is_missing(self) -> Bool {
  if io.stat(@path) is not none { return false }

  // A path that runs through a file has no stat either, but that's another error.
  _ = io.open(@path) catch e { return e.reason is :missing }
  false
}

fn Source.parse_notes(self, text: Str, rules: Rules) -> Notebook {
  notes_file.parse(text, rules) catch mistake { fail @refusal(mistake) }
}

// The notes file isn't there, and the command may not start one.
data Missing { message: Text }

// The file's name may have been mistyped, so only a new vendor's note starts a file.
fn Source.check_may_start(self, request: Request) {
  missing = io.error(@path, :missing)
  :event(report) = request else fail Missing { message: "{missing}" }
  if not report.is_new_vendor {
    fail Missing { message: "{missing}. To start a new file, add --new-vendor" }
  }
}

fn today() -> Day {
  zone.local(system.time_zone()).to_local(Clock.now()).date.day_number()
}

fn open_office(notes_source: Source, rules: Rules, known_on: time.Date?) -> Office {
  book = notes_source.parse_notes(notes_source.read(), rules)
  if known_on is some(day) { return Office(rules, book.notes, day.day_number()) }

  office_today(book, rules)
}

fn open_office_with_places(notes_source: Source, rules: Rules, known_on: time.Date?) -> Office {
  if rules.placed() is none {
    fail Refused { message: "no condition in the rules has a place" }
  }

  open_office(notes_source, rules, known_on)
}

fn office_today(book: Notebook, rules: Rules) -> Office {
  office = Office(rules, book.notes, today())
  if book.notes.get(office.notes.size) is some(first_left_out) {
    warn("the notes from {first_left_out.number} on were recorded after today, and are left out")
  }

  office
}

fn find_vendor(office: Office, typed: Str) -> Vendor {
  name = notes.without_direction_marks(typed)
  office.vendor(name)
    else fail Refused { message: "no note about \"{name}\" was recorded by {date(office.today)}" }
}

fn record(notes_source: Source, rules: Rules, request: Request, is_dry_run: Bool) -> Text {
  claim if is_dry_run { io.update never called }
  claim if succeeds and not is_dry_run { io.update returned _ }
  claim never uses files except [files.read, io.update]
  claim io.update.calls.size <= 1

  if notes_source.is_missing() { notes_source.check_may_start(request) }

  if is_dry_run {
    text = io.read_text(notes_source.path) catch io.Error { reason: :missing, .. } { "" }
    (_, effect) = notes_source.with_request(text, rules, request)
    return "{effect}\nThis was a dry run, so nothing was recorded.\n"
  }

  // Runs take turns here, so each note gets a number of its own.
  var answer = "", is_new_file = false
  io.update(notes_source.path, saved => {
    claim if succeeds {
      (saved else []).utf8() is some(before)
        and result.utf8() is some(after)
        and adds_one_note(after, before, rules, request)
    }

    claim if succeeds and saved is none { request is :event(report) and report.is_new_vendor }

    // The file may have come or gone while this run waited for its turn.
    is_new_file = saved is none
    if is_new_file { notes_source.check_may_start(request) }

    text = (saved else []).utf8() else fail io.error(notes_source.path, :not_utf8)
    (longer, effect) = notes_source.with_request(text, rules, request)
    answer = effect
    longer.into_bytes()
  })

  if is_new_file { warn("started a new file, {notes_source.name}") }

  answer
}

// Returns the file's text with the new note, and what that note changes.
fn Source.with_request(self, text: Str, rules: Rules, request: Request) -> (Text, Text) {
  claim if succeeds { adds_one_note(result.0, text, rules, request) }

  var book = @parse_notes(text, rules)
  note = recording.record(edit book, rules, request, today())
  longer = notes_file.with_note(text, note)
  if not notes_file.reads_as(longer, rules, book) {
    fail Refused {
      message: "{@name} wouldn't read back the same with this note, so it wasn't recorded",
    }
  }

  (longer, reports.recorded(impact.of_note(rules, book, note.number)))
}

// Whether `longer` keeps all of `text`, and reads as the same notes and the one that was asked for.
spec fn adds_one_note(longer: Str, text: Str, rules: Rules, request: Request) -> Bool {
  longer.starts_with(text)
    and notes_file.parse(text, rules) returns before
    and notes_file.parse(longer, rules) returns after
    and after.notes.size == before.notes.size + 1
    and before.notes.is_prefix_of(after.notes)
    and request.is_met_by(after.notes[before.notes.size], before.notes)
}

fn run(options: Options) -> Text {
  rules_source = source(options.rules, "rules.txt", "rules.txt")
  notes_source = source(options.notes, "notes.csv", "notes.csv")
  rules_text = rules_source.read()
  rules = rules_parser.parse(rules_text) catch mistake { fail rules_source.refusal(mistake) }
  match options.command {
    :check => reports.check(open_office(notes_source, rules, none))
    :timeline(name, asking) => {
      office = open_office(notes_source, rules, asking.known_on)
      reports.timeline_of(office, find_vendor(office, name))
    }
    :status(name, asking) => {
      office = open_office(notes_source, rules, asking.known_on)
      day = asking.on?.day_number() else office.today
      standings: List<Standing> = match name {
        some(typed) => [office.standing(find_vendor(office, typed), day)]
        none => office.standings(day)
      }

      reports.status(office, standings, day)
    }
    :places(asking) => {
      office = open_office_with_places(notes_source, rules, asking.known_on)
      reports.places_on(office, asking.on?.day_number() else office.today)
    }
    :clashes(asking) =>
      reports.clashes_in(open_office_with_places(notes_source, rules, asking.known_on))
    :notes(name, asking) => {
      office = open_office(notes_source, rules, asking.known_on)
      reports.notes_about(office, find_vendor(office, name))
    }
    :effect(number) => {
      book = notes_source.parse_notes(notes_source.read(), rules)
      if number > office_today(book, rules).notes.size { fail notes.Refusal.no_such_note(number) }

      reports.effect_of(impact.of_note(rules, book, number))
    }
    :record(vendor, event, given) => {
      report = Report {
        vendor,
        is_new_vendor: given.new_vendor,
        event,
        day: given.on?.day_number(),
        place: given.at,
        is_new_place: given.new_place,
        remark: given.remark else "",
      }

      record(notes_source, rules, :event(report), given.dry_run)
    }
    :correct(number, given) => {
      correction = Correction {
        number,
        day: given.on?.day_number(),
        place: given.at,
        is_new_place: given.new_place,
      }

      record(notes_source, rules, :correction(correction), given.dry_run)
    }
    :withdraw(number, given) => {
      record(notes_source, rules, :withdrawal(number, given.remark else ""), given.dry_run)
    }
  }
}

fn warn(message: Str) { Log.line("standing: {system.unquoted_line(message)}") }

fn main() -> u8 {
  options = cli.read<Options>("standing", reject_repeats: true) catch e {
    if e.reason is not :repeated { return cli.report(e) }

    warn("{e.name} was given more than once")
    return 2
  }

  answer = run(options) catch failure {
    (code, message): (u8, Text) = match failure {
      Refused(refused) => (1, refused.message)
      notes.Refusal(refusal) => (1, "{refusal}")
      Missing(missing) => (2, missing.message)
      io.Error(e) => (2, "{e}")
      zone.UnknownZone(e) => (2, "{e}")
    }

    warn(message)
    return code
  }

  io.with_stdout(add => add(answer)) catch e {
    return io.report(3, "standing: output was lost: {e}")
  }

  0
}
