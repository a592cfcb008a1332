// Saves the note that `record`, `correct` or `withdraw` asks for. Nothing else writes a file.
import io
import ./calendar
import ./impact
import ./mistake { Refused }
import ./notes_file
import ./recording { Request }
import ./reports
import ./rules { Rules }
import ./source { Source }

// What to print, and whether the note started the file.
pub data Outcome { answer: Text, is_new_file: Bool = false }

// The notes file isn't there, and the command may not start one.
pub data Missing { message: Text }

pub fn add_note(file: Source, rules: Rules, request: Request, is_dry_run: Bool) -> Outcome {
  claim if is_dry_run { io.update never called }
  claim if succeeds and not is_dry_run { io.update returned _ }
  claim never uses files except [files.read, io.update]
  claim io.update.calls.size <= 1

  if is_missing(file) { check_may_start(file, request) }

  if is_dry_run {
    text = io.read_text(file.path) catch io.Error { reason: :missing, .. } { "" }
    (_, effect) = with_request(file, text, rules, request)
    return Outcome { answer: "{effect}\nThis was a dry run, so nothing was recorded.\n" }
  }

  // Runs take turns here, so each note gets a number of its own.
  var answer = "", is_new_file = false
  io.update(file.path, saved => {
    claim if succeeds {
      (saved else []).utf8() is some(before)
        and result.utf8() is some(after)
        and adds_one_note(after, before, rules, request)
    }

    claim if succeeds and saved is none { request is :event(report) and report.is_new_vendor }

    // The file may have come or gone while this run waited for its turn.
    is_new_file = saved is none
    if is_new_file { check_may_start(file, request) }

    text = (saved else []).utf8() else fail io.error(file.path, :not_utf8)
    (longer, effect) = with_request(file, text, rules, request)
    answer = effect
    longer.into_bytes()
  })

  Outcome { answer, is_new_file }
}

// Returns the file's text with the new note, and what that note changes.
fn with_request(file: Source, text: Str, rules: Rules, request: Request) -> (Text, Text) {
  claim if succeeds { adds_one_note(result.0, text, rules, request) }

  var book = file.parse_notes(text, rules)
  note = recording.add_to_notebook(edit book, rules, request, calendar.today())
  longer = notes_file.with_note(text, note)
  if not notes_file.reads_as(longer, rules, book) {
    fail Refused {
      message: "{file.name} wouldn't read back the same with this note, so it wasn't recorded",
    }
  }

  (longer, reports.recorded(impact.of_note(rules, book, note.number)))
}

// Whether `longer` keeps all of `text`, and reads as the same notes and the one that was asked for.
spec fn adds_one_note(longer: Str, text: Str, rules: Rules, request: Request) -> Bool {
  longer.starts_with(text)
    and notes_file.parse(text, rules) returns before
    and notes_file.parse(longer, rules) returns after
    and after.notes.size == before.notes.size + 1
    and before.notes.is_prefix_of(after.notes)
    and request.is_met_by(after.notes[before.notes.size], before.notes)
}

fn is_missing(file: Source) -> Bool {
  if io.stat(file.path) is not none { return false }

  // A path that runs through a file has no stat either, but that's another error.
  _ = io.open(file.path) catch e { return e.reason is :missing }
  false
}

// The file's name may have been mistyped, so only a new vendor's note starts a file.
fn check_may_start(file: Source, request: Request) {
  missing = io.error(file.path, :missing)
  :event(report) = request else fail Missing { message: "{missing}" }
  if not report.is_new_vendor {
    fail Missing { message: "{missing}. To start a new file, add --new-vendor" }
  }
}
