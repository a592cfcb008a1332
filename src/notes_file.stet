// The notes as CSV, with a row for each.
import csv
import time
import unicode
import ./calendar
import ./mistake { Mistake, Refused }
import ./names { Place, Vendor }
import ./notes { Content, Note, Notebook, Telling }
import ./rules { Rules }

// A row has `event` and `happened`, or `withdraws`. A correction has all three, since it withdraws
// a note and says what it should have said. A place is in the event's cell.
data Row {
  note: Int,
  recorded: time.Date,
  vendor: Text,
  event: Text?,
  happened: time.Date?,
  withdraws: Int?,
  remark: Text?,
}

Row is csv.Csv { is_saved = true }

// An empty text has no notes.
pub fn parse(text: Str, rules: Rules) -> Notebook fails Mistake {
  stray = stray_quote(text)
  book = read_rows(text, rules) catch e {
    found = match e {
      csv.ParseError(bad) => Mistake { line: bad.line, message: "{bad.kind.message()}" }
      csv.RecordError(bad) => Mistake { line: bad.line, message: "{bad.column}: {bad.message}" }
      Mistake(mistake) => mistake
    }

    // From a stray quote's row on, any other mistake may just come of that quote.
    fail if stray is some(cause) and cause.line <= found.line { cause } else { found }
  }

  if stray is some(mistake) { fail mistake }

  book
}

// Finds the first row with a cell whose opening quote ends its line. CSV allows that, so between
// two ditto marks it would take a whole row for part of a cell.
fn stray_quote(text: Str) -> Mistake? {
  bytes = text.trim_prefix("\u{feff}").bytes
  var row_start = 0, is_quoted = false
  for at, byte in bytes {
    if byte == '\n' and not is_quoted { row_start = at + 1 }
    if byte != '"' { continue }

    is_quoted = not is_quoted
    if not is_quoted or bytes.get(at - 1) is some('"') { continue }

    // The reader refuses a quote in the middle of a cell, and nothing after it can be trusted.
    if at != row_start and bytes[at - 1] != ',' { return none }
    if bytes.get(at + 1) is none | some('\r' | '\n') {
      return Mistake {
        line: 1 + bytes[..row_start].count(each => each == '\n'),
        message: "a cell's opening quote ends its line, so it could swallow the next row",
      }
    }
  }

  none
}

fn read_rows(text: Str, rules: Rules) -> Notebook {
  var book = Notebook.new()
  if text.is_empty() { return book }

  var reader = csv.named_reader(text, ',')
  for column in csv.column_names<Row>() {
    if not reader.names.has(column) {
      fail Mistake { line: 1, message: "there's no column named {column}" }
    }
  }

  var spellings = Map<Text, Place>()
  while reader.next() {
    var note = read_note(reader, rules) catch Refused(refused) {
      fail Mistake { line: reader.line, message: refused.message }
    }

    // Every note gets a place as it was first spelled, so every answer does.
    if edit note.content is :tells(Telling { place: some(place), .. }) {
      place = copy spellings.get_or_insert(place.key, place)
    }

    book.add(note) catch notes.Refusal(refusal) {
      fail Mistake { line: reader.line, message: "{refusal}" }
    }
  }

  book
}

fn read_note(reader: csv.Reader, rules: Rules) -> Note {
  row = reader.decode<Row>(csv.RecordOptions { unescape_formulas: true })
  is_marked = names.has_direction_marks(row.vendor)
  vendor = Vendor.parse(if is_marked { unmarked_cell(reader, "vendor") } else { row.vendor })
  content: Content = match (row.event, row.happened, row.withdraws) {
    (some(cell), some(date), corrects) => {
      (event, place) = read_event(cell, reader, rules)
      :tells(Telling { event, day: date.day_number(), place, corrects })
    }
    (none, none, some(number)) => :withdraws(number)
    else => fail Refused {
      message: "fill in either event and happened, or just withdraws. A correction has all three",
    }
  }

  Note {
    number: row.note,
    recorded: row.recorded.day_number(),
    vendor,
    content,
    remark: row.remark else "",
  }
}

// Reads a cell such as "sold" or "spot_given at station steps".
fn read_event(cell: Str, reader: csv.Reader, rules: Rules) -> (Text, Place?) {
  if rules.events.has(cell) { return (cell, none) }

  words = unicode.words(cell)
  [event, "at", ..] = words else fail unknown_event(cell)
  if not rules.events.has(event) { fail unknown_event(event) }
  rules.check_takes_place(event)

  // A mark before the place has been refused by now, so any others are in its name.
  if names.has_direction_marks(cell) {
    return read_event(unmarked_cell(reader, "event"), reader, rules)
  }

  (event, Place.parse(words[2..].join(" ")))
}

fn unknown_event(name: Str) -> Refused {
  Refused { message: "the rules have no event named {name}" }
}

// Reads a cell again, with its direction marks taken out first. A mark can hide the ' that guards
// a name such as 007 from spreadsheets, so that decoding leaves it in the name.
fn unmarked_cell(reader: csv.Reader, column: Str) -> Text {
  written = reader.get(column) else panic("the header has every column")
  csv.unescape_formula(names.without_direction_marks(written))
}

// Adds a row to a text that `parse` has accepted, in that text's columns and line endings.
pub fn with_note(text: Str, note: Note) -> Text {
  claim result.starts_with(text)

  added = addition(text, note) catch e { panic("a note didn't fit a valid file: {e}") }
  text + added
}

// The CSV library doesn't promise enough to prove that a new row leaves the others reading as they
// did, so this is asked of each text before it's saved.
pub fn reads_as(text: Str, rules: Rules, expected: Notebook) -> Bool {
  claim result == (parse(text, rules) returns book and book.notes == expected.notes)

  book = parse(text, rules) catch _ { return false }
  book.notes == expected.notes
}

fn addition(text: Str, note: Note) -> Text {
  line_ending: csv.LineEnding = if text.contains("\r\n") { :crlf } else { :lf }
  var writer = csv.Writer.for_people(',', line_ending: line_ending)
  if text.is_empty() {
    writer.write_header<Row>()
  } else {
    writer.use_header(csv.named_reader(text, ',').names)
  }

  writer.write_record(row_from(note))

  row = writer.take_text()
  if text.is_empty() or text.ends_with("\n") { row } else { "{line_ending.text()}{row}" }
}

fn row_from(note: Note) -> Row {
  telling = note.telling()
  Row {
    note: note.number,
    recorded: calendar.date(note.recorded),
    vendor: note.vendor.name,
    event: telling?.event_text(),
    happened: telling.map(told => calendar.date(told.day)),
    withdraws: note.cancels(),
    remark: note.remark,
  }
}
