// The notes as CSV, with a row for each.
import csv
import time
import ./calendar
import ./mistake { Mistake }
import ./notes { Content, Note, Notebook, Vendor }

// A row has either `event` and `happened`, or `withdraws`.
data Row {
  note: Int,
  recorded: time.Date,
  vendor: Text,
  event: Text?,
  happened: time.Date?,
  withdraws: Int?,
  remark: Text?,
}

Row is csv.Csv { is_saved = true }

// `events` has the names that the rules declare. An empty text has no notes.
pub fn parse(text: Str, events: Set<Text>) -> Notebook fails Mistake {
  read_rows(text, events) catch e {
    fail match e {
      csv.ParseError(bad) => Mistake { line: bad.line, message: "{bad.kind.message()}" }
      csv.RecordError(bad) => Mistake { line: bad.line, message: "{bad.column}: {bad.message}" }
      Mistake(mistake) => mistake
    }
  }
}

fn read_rows(text: Str, events: Set<Text>) -> Notebook {
  var book = Notebook.new()
  if text.is_empty() { return book }

  var reader = csv.named_reader(text, ',')
  for column in csv.column_names<Row>() {
    if not reader.names.has(column) {
      fail Mistake { line: 1, message: "there's no column named {column}" }
    }
  }

  while reader.next() {
    row = reader.decode<Row>(csv.RecordOptions { unescape_formulas: true })
    book.add(note_from(row, reader.line, events)) catch notes.Refusal(refusal) {
      fail Mistake { line: reader.line, message: "{refusal}" }
    }
  }

  book
}

fn note_from(row: Row, line: Int, events: Set<Text>) -> Note {
  vendor = Vendor.named(row.vendor)
    else fail Mistake { line, message: "the vendor's name is blank, or can't be printed" }
  content: Content = match (row.event, row.happened, row.withdraws) {
    (some(event), some(date), none) => :happened(event, date.day_number())
    (none, none, some(number)) => :withdraws(number)
    else => fail Mistake { line, message: "fill in either event and happened, or just withdraws" }
  }

  if content is :happened(event, _) and not events.has(event) {
    fail Mistake { line, message: "the rules have no event named {event}" }
  }

  Note {
    number: row.note,
    recorded: row.recorded.day_number(),
    vendor,
    content,
    remark: row.remark else "",
  }
}

// Adds a row to a text that `parse` has accepted, in that text's columns and line endings.
pub fn with_note(text: Str, note: Note) -> Text {
  claim result.starts_with(text)

  added = addition(text, note) catch e { panic("a note didn't fit a valid file: {e}") }
  text + added
}

// The CSV library doesn't promise enough to prove that a new row leaves the others reading as they
// did, so this is asked of each text before it's saved.
pub fn reads_as(text: Str, events: Set<Text>, expected: Notebook) -> Bool {
  claim result == (parse(text, events) returns book and book.notes == expected.notes)

  book = parse(text, events) catch _ { return false }
  book.notes == expected.notes
}

fn addition(text: Str, note: Note) -> Text {
  line_ending: csv.LineEnding = if text.contains("\r\n") { :crlf } else { :lf }
  var writer = csv.Writer.for_people(',', line_ending: line_ending)
  if text.is_empty() {
    writer.write_header<Row>()
  } else {
    writer.use_header(csv.named_reader(text, ',').names)
  }

  writer.write_record(row_from(note))

  row = writer.take_text()
  if text.is_empty() or text.ends_with("\n") { row } else { "{line_ending.text()}{row}" }
}

fn row_from(note: Note) -> Row {
  row = Row {
    note: note.number,
    recorded: calendar.date(note.recorded),
    vendor: note.vendor.name,
    event: none,
    happened: none,
    withdraws: none,
    remark: note.remark,
  }

  match note.content {
    :happened(event, day) => Row { ..row, event, happened: calendar.date(day) }
    :withdraws(number) => Row { ..row, withdraws: number }
  }
}
