// Reads the command line, passes each command on, and prints the answer.
import cli
import io
import system
import time
import zone
import ./calendar { date }
import ./impact { Impact }
import ./mistake { Refused }
import ./names { Vendor }
import ./notes { Notebook }
import ./office { Office, Standing }
import ./recording { Correction, Report, Request }
import ./reports
import ./rules { Rules }
import ./saving
import ./source { Source }

// Every change to a file goes through `saving.add_note`, which can only add a note.
claim never uses files except [files.read, saving.add_note]

// Works out what held for a vendor on any day, and what the office knew then. Write dates as
// 2026-11-27.
data Options {
  rules: cli.File?,  // the rules, if they aren't in rules.txt
  notes: cli.File?,  // the notes, if they aren't in notes.csv
  command: Command,
}

type Command =
  | check  // look for mistakes in the rules and the notes
  | timeline(vendor: Text, Asking)  // list a vendor's periods, and why each started and ended
  | status(vendor: Text?, AskingAboutDay)  // say what held on a day, for one vendor or for all
  | places(AskingAboutDay)  // say who had each place on a day
  | clashes(Asking)  // list the days on which two vendors have one place
  | notes(vendor: Text, Asking)  // list the notes about a vendor
  | effect(note: Int)  // show how a note changed the timeline when it was recorded
  | record(vendor: Text, event: Text, Recording)  // add a note, and show what it changes
  | correct(note: Int, Correcting)  // mend a note's day or place, and show what that changes
  | withdraw(note: Int, Withdrawing)  // add a note that an earlier one was wrong

data Recording {
  on: time.Date?,    // the day that it happened, if that isn't today
  new_vendor: Bool,  // this is the first note about the vendor
  at: Text?,         // the place, if the event starts the condition that has one
  new_place: Bool,   // the place isn't one that `places` lists
  remark: Text?,     // anything else to keep with the note
  dry_run: Bool,     // show what the note would change, and don't add it
}

data Correcting {
  on: time.Date?,   // the day that it really happened
  at: Text?,        // the right place, if the event starts the condition that has one
  new_place: Bool,  // the place isn't one that `places` lists
  dry_run: Bool,    // show what would change, and don't correct it
}

data Withdrawing {
  remark: Text?,  // why the note was wrong
  dry_run: Bool,  // show what would change, and don't withdraw it
}

data AskingAboutDay {
  on: time.Date?,        // the day to ask about, if it isn't today, or the date of --known-on
  known_on: time.Date?,  // ignore the notes that were recorded after this date
}

data Asking {
  known_on: time.Date?,  // ignore the notes that were recorded after this date
}

Options is cli.Cli { command as "COMMAND" }
Recording is cli.Cli { on as "--on DATE", at as "--at PLACE" }
Correcting is cli.Cli { on as "--on DATE", at as "--at PLACE" }
AskingAboutDay is cli.Cli { on as "--on DATE", known_on as "--known-on DATE" }
Asking is cli.Cli { known_on as "--known-on DATE" }

fn open_office(notes_source: Source, rules: Rules, known_on: time.Date?) -> Office {
  book = notes_source.read_notes(rules)
  if known_on is some(day) { return Office(rules, book.notes, day.day_number()) }

  office_today(book, rules)
}

fn open_office_with_places(notes_source: Source, rules: Rules, known_on: time.Date?) -> Office {
  if rules.placed() is none {
    fail Refused { message: "no condition in the rules has a place" }
  }

  open_office(notes_source, rules, known_on)
}

fn office_today(book: Notebook, rules: Rules) -> Office {
  office = Office(rules, book.notes, calendar.today())
  if book.notes.get(office.notes.size) is some(first_left_out) {
    warn("the notes from {first_left_out.number} on were recorded after today, and are left out")
  }

  office
}

fn find_vendor(office: Office, typed: Str) -> Vendor {
  if office.vendor(typed) is some(vendor) { return vendor }

  // The refusal quotes what was typed, where a direction mark could turn the message around.
  name = names.without_direction_marks(typed)
  fail Refused { message: "no note about \"{name}\" was recorded by {date(office.today)}" }
}

// An effect is worked out from the whole notebook, as it stood when the note was recorded. The
// office only says whether that was by today, so that no answer tells of a later note.
fn impact_of_note(notes_source: Source, rules: Rules, number: Int) -> Impact {
  book = notes_source.read_notes(rules)
  if number > office_today(book, rules).notes.size { fail notes.Refusal.no_such_note(number) }

  impact.of_note(rules, book, number)
}

fn carry_out(request: Request, notes_source: Source, rules: Rules, is_dry_run: Bool) -> Text {
  outcome = saving.add_note(notes_source, rules, request, is_dry_run)
  if outcome.is_new_file { warn("started a new file, {notes_source.name}") }

  outcome.answer
}

fn run(options: Options) -> Text {
  rules = Source(options.rules, "rules.txt", "rules.txt").read_rules()
  notes_source = Source(options.notes, "notes.csv", "notes.csv")
  match options.command {
    :check => reports.check(open_office(notes_source, rules, none))
    :timeline(name, asking) => {
      office = open_office(notes_source, rules, asking.known_on)
      reports.timeline_of(office, find_vendor(office, name))
    }
    :status(name, asking) => {
      office = open_office(notes_source, rules, asking.known_on)
      day = asking.on?.day_number() else office.today
      standings: List<Standing> = match name {
        some(typed) => [office.standing(find_vendor(office, typed), day)]
        none => office.standings(day)
      }

      reports.status(office, standings, day)
    }
    :places(asking) => {
      office = open_office_with_places(notes_source, rules, asking.known_on)
      reports.places_on(office, asking.on?.day_number() else office.today)
    }
    :clashes(asking) =>
      reports.clashes_in(open_office_with_places(notes_source, rules, asking.known_on))
    :notes(name, asking) => {
      office = open_office(notes_source, rules, asking.known_on)
      reports.notes_about(office, find_vendor(office, name))
    }
    :effect(number) => reports.effect_of(impact_of_note(notes_source, rules, number))
    :record(vendor, event, given) => {
      report = Report {
        vendor,
        is_new_vendor: given.new_vendor,
        event,
        day: given.on?.day_number(),
        place: given.at,
        is_new_place: given.new_place,
        remark: given.remark else "",
      }

      carry_out(:event(report), notes_source, rules, given.dry_run)
    }
    :correct(number, given) => {
      correction = Correction {
        number,
        day: given.on?.day_number(),
        place: given.at,
        is_new_place: given.new_place,
      }

      carry_out(:correction(correction), notes_source, rules, given.dry_run)
    }
    :withdraw(number, given) => {
      carry_out(:withdrawal(number, given.remark else ""), notes_source, rules, given.dry_run)
    }
  }
}

fn warn(message: Str) { Log.line("standing: {system.unquoted_line(message)}") }

fn main() -> u8 {
  options = cli.read<Options>("standing", reject_repeats: true) catch e {
    if e.reason is not :repeated { return cli.report(e) }

    warn("{e.name} was given more than once")
    return 2
  }

  answer = run(options) catch failure {
    (code, message): (u8, Text) = match failure {
      Refused(refused) => (1, refused.message)
      notes.Refusal(refusal) => (1, "{refusal}")
      saving.Missing(missing) => (2, missing.message)
      io.Error(e) => (2, "{e}")
      zone.UnknownZone(e) => (2, "{e}")
    }

    warn(message)
    return code
  }

  io.with_stdout(add => add(answer)) catch e {
    return io.report(3, "standing: output was lost: {e}")
  }

  0
}
