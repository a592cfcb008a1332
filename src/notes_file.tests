import ./calendar { Day }
import ./direction_marks { marked_spellings }
import ./rules_parser

const header = "note,recorded,vendor,event,happened,withdraws,remark\n"
const first_row = "1,1970-01-06,Ana,sold,1970-01-02,,\n"
const office_rules = rules_parser.parse("""
  event sold, given, at, -1, 007
  condition spot
    has a place
    starts on given, at, -1, 007
  """)

fn withdrawal(remark: Str) -> Note {
  vendor = Vendor.named("Ana") else panic("that's a name")
  Note { number: 2, recorded: 7, vendor, content: :withdraws(1), remark }
}

test "a row is added to what's there, in its columns and line endings" {
  expect with_note(header + first_row, withdrawal("it was Bo, not her"))
    == header + first_row + "2,1970-01-08,Ana,,,1,\"it was Bo, not her\"\n"

  by_hand = "\u{feff}vendor,by,note,recorded,event,happened,withdraws,remark\r\nAna,JK,1,1970-01-06,sold,1970-01-02,,"
  expect with_note(by_hand, withdrawal("=1"))
    == by_hand + "\r\n" + `"Ana","","2","1970-01-08","","","1","'=1"` + "\r\n"
  expect parse(with_note(by_hand, withdrawal("=1")), office_rules).notes[1] == withdrawal("=1")
}

fn expect_read_back(
  name: Str,
  event: Str,
  place: Place?,
  recorded: Day,
  happened: Day,
  remark: Str,
) {
  vendor = Vendor.named(name) else return
  told = Telling { event, day: happened, place }
  first = Note { number: 1, recorded, vendor, content: :tells(told), remark }
  other_day: Day = if happened == 0 { 1 } else { 0 }
  for content in [
    Content.withdraws(1),
    Content.tells(Telling { ..told, day: other_day, corrects: 1 }),
  ] {
    second = Note { ..first, number: 2, content }
    expect parse(with_note(with_note("", first), second), office_rules).notes == [first, second]
  }
}

test "any note reads back the same" (name: Text, recorded: Day, happened: Day, remark: Text) {
  expect_read_back(name, "sold", none, recorded, happened, remark)
}

test "any place reads back the same" (place: Text) {
  expect_read_back("Ana", each("given", "at"), Place.named(place), 0, 0, "")
}

test "text that a spreadsheet would change reads back the same" {
  text = each("007", "=A1", "'=A1", "'tis", "-x", "a,\"b\"", " a\r\nb ", "1-2")
  expect_read_back(text, each("sold", "-1", "007"), none, 0, 0, text)
  expect_read_back("Ana", each("given", "-1", "007"), Place.named(text), 0, 0, "")
}

test "a place may have the word at in its name" {
  expect_read_back("Ana", each("given", "at"), Place.named(each("at", "bench at pier")), 0, 0, "")
}

test "any spaces may stand around the event, the word at and the place" {
  (event, gap) = (each("given", "at"), each(" ", "  ", "\u{a0}", " \t"))
  cell = ["", event, "at", "station", "steps", ""].join(gap)
  expect parse("{header}1,1970-01-06,Ana,{cell},1970-01-02,,", office_rules).notes[0].event()
    == notes.Event { name: event, day: 1, note_number: 1, place: Place.named("station steps") }
}

fn mistake_in_file(text: Str) -> Text {
  _ = parse(text, office_rules) catch mistake { return "{mistake.line}: {mistake.message}" }

  "none"
}

fn mistake_in(row: Str) -> Text { mistake_in_file(header + first_row + row) }

const wrong_cells =
  "fill in either event and happened, or just withdraws. A correction has all three"

test mistake_in {
  "2,1970-01-06,Bo,sold,1970-03-01,,"    => "none"
  "3,1970-01-06,Bo,sold,1970-01-02,,"    => "3: this should be note 2"
  "2,1970-01-06,Bo,slod,1970-01-02,,"    => "3: the rules have no event named slod"
  "2,1970-01-06,Bo,sold,,,"              => "3: {wrong_cells}"
  "2,1970-01-06,Ana,sold,,1,"            => "3: {wrong_cells}"
  "2,1970-01-06,Ana,,1970-01-03,1,"      => "3: {wrong_cells}"
  "2,1970-01-06,Ana,sold,1970-01-03,1,"  => "none"
  "2,1970-01-06,Ana,sold,1970-01-02,1,"  => "3: neither the day nor the place of note 1 would change"
  "2,1970-01-06,Ana,given,1970-01-03,1," => "3: note 1 tells of another event"
  "2,1970-01-06,Bo,sold,1970-01-03,1,"   => "3: note 1 is about another vendor"
  "2,1970-01-06,Ana,sold,1970-01-03,2,"  => "3: there's no note 2"
  "2,1970-01-06, ,sold,1970-01-02,,"     => "3: the vendor's name is blank, or can't be printed"
  "2,1970-02-30,Bo,sold,1970-01-02,,"    => "3: recorded: must be a date, such as 2026-01-02"
  "2,1970-01-06,Bo"                      => "3: a row has a different number of cells than the header"
}

test "a row may name a place or leave it out, but only for an event that takes one" {
  (cell, expected) = each(
    ("given", "none"),
    ("given at library", "none"),
    ("given at", "3: the place's name is blank, or can't be printed"),
    ("given at ", "3: the place's name is blank, or can't be printed"),
    ("given at \u{200b}", "3: the place's name is blank, or can't be printed"),
    ("given at a\u{1b}b", "3: the place's name is blank, or can't be printed"),
    ("sold at library", "3: sold doesn't take a place"),
    ("gvien at library", "3: the rules have no event named gvien"),
    ("given by library", "3: the rules have no event named given by library"),
    ("given atrium", "3: the rules have no event named given atrium"),
  )
  expect mistake_in("2,1970-01-06,Bo,{cell},1970-01-02,,") == expected
}

// Its one note has this name for both the vendor and the place.
fn file_naming(name: Str, event: Str) -> Text {
  "{header}1,1970-01-06,\"{name}\",\"{event} at {name}\",1970-01-02,,"
}

test "direction marks in a name never change how its row is read" {
  name = each("Ana", " Ana  Bo ", "نور", "e\u{301}", "at", "007", "'007", "'=A1", "'tis", "a,'=b")
  event = each("given", "'-1")
  plain = parse(file_naming(name, event), office_rules).notes
  for marked in marked_spellings(name) {
    expect parse(file_naming(marked, event), office_rules).notes == plain
  }
}

test "a name with nothing but direction marks is blank" {
  for blank in marked_spellings(each("", " ")) {
    expect mistake_in("2,1970-01-06,{blank},sold,1970-01-02,,")
      == "3: the vendor's name is blank, or can't be printed"
    expect mistake_in("2,1970-01-06,Bo,given at {blank},1970-01-02,,")
      == "3: the place's name is blank, or can't be printed"
  }
}

test "a direction mark in an event's name, or in the word at, is a mistake" {
  (cell, unknown) = each(
    ("sold\u{200f}", "sold\u{200f}"),
    ("given\u{200f} at pier", "given\u{200f}"),
    ("given \u{200f}at pier", "given \u{200f}at pier"),
  )
  expect mistake_in("2,1970-01-06,Bo,{cell},1970-01-02,,")
    == "3: the rules have no event named {unknown}"
}

test "a remark keeps its direction marks" {
  for remark in marked_spellings(each("", "told Jo", "=1", "'007", "\nten")) {
    expect_read_back("Ana", "sold", none, 0, 0, remark)
  }
}

expect parse("name,day\n", office_rules) fails Mistake {
  line: 1,
  message: "there's no column named note",
}

// The ways in which a file that was written by hand or by a spreadsheet can differ from ours.
type Column = note | recorded | vendor | event | happened | withdraws | remark | other | unnamed
type Ending = nothing | newline | blank_line
type Remarks = List<Text> where it.size <= 3
data Layout { first_columns: List<Column>, has_mark: Bool, is_crlf: Bool, ending: Ending }

// Returns the cells of the header and of each row, as they're written.
fn Layout.rows(self, remarks: [Text]) -> List<List<Text>> {
  var columns = List<Column>()
  for column in @first_columns + Column.all[..7] {
    if column is :unnamed or not columns.has(column) { columns.push(column) }
  }

  var rows: List<List<Text>> = [
    columns.map(column => if column is :unnamed { Text("") } else { Text(column.name) }),
  ]
  for at, remark in remarks {
    rows.push(columns.map(column => cell(column, at + 1, remark)))
  }

  rows
}

fn Layout.file_text(self, rows: [List<Text>]) -> Text {
  newline = if @is_crlf { "\r\n" } else { "\n" }
  mark = if @has_mark { "\u{feff}" } else { "" }
  "{mark}{rows.map(cells => cells.join(",")).join(newline)}{newline.repeat(Int(@ending))}"
}

fn cell(column: Column, number: Int, remark: Str) -> Text {
  match column {
    :note => "{number}"
    :recorded | :happened => "1970-01-01"
    :vendor => "Bo"
    :event => "sold"
    :withdraws | :unnamed => ""
    :remark | :other => {
      opening = if remark.get(0) is some('\r' | '\n') { "\"'" } else { "\"" }
      "{opening}{remark.replace("\"", "\"\"")}\""
    }
  }
}

// A note that didn't read back would be refused, so this shows that staff aren't turned away.
fn expect_row_is_added(layout: Layout, remarks: [Text], name: Str, remark: Str) {
  text = layout.file_text(layout.rows(remarks))
  var book = parse(text, office_rules)
  expect book.notes.size == remarks.size

  vendor = Vendor.named(name) else Vendor.named("Ana") else panic("that's a name")
  note = Note {
    number: remarks.size + 1,
    recorded: 7,
    vendor,
    content: :tells(Telling { event: "sold", day: 3 }),
    remark,
  }

  longer = with_note(text, note)
  expect not reads_as(longer, office_rules, book)
  book.add(note)
  expect reads_as(longer, office_rules, book)
}

test "the old notes read the same once a row is added, however the file is laid out" (
  layout: Layout,
  remarks: Remarks,
  name: Text,
  remark: Text,
) {
  expect_row_is_added(layout, remarks, name, remark)
}

test "the old notes read the same once a row is added, if remarks have quotes and line breaks" (
  layout: Layout,
) {
  awkward: List<Text> = [
    "",
    "\"",
    "\r",
    "\n",
    "\r\n",
    ",",
    "'",
    " ",
    "\u{feff}",
    "\u{0}",
    "=1\n'=2",
  ]
  for earlier in awkward {
    for remark in awkward { expect_row_is_added(layout, [earlier], "Ana", remark) }
  }
}

test "a text that alters a note, or can't be read, doesn't read the same" {
  unfinished = header + first_row.trim_end()
  expect reads_as(unfinished, office_rules, parse(unfinished, office_rules))
  expect not reads_as(
    unfinished + each("x", "\"", ","),
    office_rules,
    parse(unfinished, office_rules),
  )
}

// Remarks are made of these, which could each be taken for the edge of a cell or a row.
table Piece | text: Text {
  word      | "a"
  quote     | "\""
  comma     | ","
  lf        | "\n"
  crlf      | "\r\n"
}

// A ditto mark goes in a row's last cell. The others go in any cell, and are closed.
table Slip | cell: Text {
  ditto    | "\""
  lf       | "\"\na\""
  crlf     | "\"\r\na\""
  cr       | "\"\ra\""
}

data Stray { slip: Slip, column: u8 }

test "every row is read as a note, or the first whose opening quote ends a line is refused" (
  layout: Layout,
  remarks: [[Piece; 3]; 3],
  strays: [Stray?; 4],
) {
  var rows = layout.rows(remarks.map(pieces => pieces.map(piece => piece.text).join("")))
  expect parse(layout.file_text(rows), office_rules).notes.size == 3

  for at, drawn in reverse strays {
    stray = drawn else continue
    width = rows[at].size
    column = if stray.slip is :ditto { width - 1 } else { Int(stray.column) % width }
    rows[at][column] = stray.slip.cell
    line = 1 + rows[..at].sum(cells => 1 + cells.join("").count("\n"))
    expect mistake_in_file(layout.file_text(rows))
      == "{line}: a cell's opening quote ends its line, so it could swallow the next row"
  }
}

test "a mistake above a stray quote is still reported first" {
  row = each("3,1970-01-06,Bo,sold,1970-01-02,,", "2,1970-01-06,Bo,sold,1970-01-02,,5\" of snow")
  ditto = "\n3,1970-01-06,Bo,sold,1970-01-02,,\""
  expect mistake_in(row).starts_with("3: ")
  expect mistake_in(row + ditto.repeat(each(1, 2))) == mistake_in(row)
}
