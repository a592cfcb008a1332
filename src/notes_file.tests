import ./calendar { Day }

const header = "note,recorded,vendor,event,happened,withdraws,remark\n"
const first_row = "1,1970-01-06,Ana,sold,1970-01-02,,\n"
const sold: Set<Text> = Set.of(["sold"])

fn withdrawal(remark: Str) -> Note {
  vendor = Vendor.named("Ana") else panic("that's a name")
  Note { number: 2, recorded: 7, vendor, content: :withdraws(1), remark }
}

test "a row is added to what's there, in its columns and line endings" {
  expect with_note(header + first_row, withdrawal("it was Bo, not her"))
    == header + first_row + "2,1970-01-08,Ana,,,1,\"it was Bo, not her\"\n"

  by_hand = "\u{feff}vendor,by,note,recorded,event,happened,withdraws,remark\r\nAna,JK,1,1970-01-06,sold,1970-01-02,,"
  expect with_note(by_hand, withdrawal("=1"))
    == by_hand + "\r\n" + `"Ana","","2","1970-01-08","","","1","'=1"` + "\r\n"
  expect parse(with_note(by_hand, withdrawal("=1")), sold).notes[1] == withdrawal("=1")
}

fn expect_read_back(name: Str, event: Str, recorded: Day, happened: Day, remark: Str) {
  vendor = Vendor.named(name) else return
  first = Note { number: 1, recorded, vendor, content: :happened(event, happened), remark }
  second = Note { ..first, number: 2, content: :withdraws(1) }
  expect parse(with_note(with_note("", first), second), Set.of([Text(event)])).notes
    == [first, second]
}

test "any note reads back the same" (name: Text, recorded: Day, happened: Day, remark: Text) {
  expect_read_back(name, "sold", recorded, happened, remark)
}

test "text that a spreadsheet would change reads back the same" {
  text = each("007", "=A1", "'=A1", "'tis", "-x", "a,\"b\"", " a\r\nb ", "1-2")
  expect_read_back(text, each("sold", "-1", "007"), 0, 0, text)
}

fn mistake_in(row: Str) -> Text {
  _ = parse(header + first_row + row, sold) catch mistake {
    return "{mistake.line}: {mistake.message}"
  }

  "none"
}

test mistake_in {
  "2,1970-01-06,Bo,sold,1970-03-01,,"   => "none"
  "3,1970-01-06,Bo,sold,1970-01-02,,"   => "3: this should be note 2"
  "2,1970-01-06,Bo,slod,1970-01-02,,"   => "3: the rules have no event named slod"
  "2,1970-01-06,Bo,sold,,,"             => "3: fill in either event and happened, or just withdraws"
  "2,1970-01-06,Ana,sold,1970-01-02,1," => "3: fill in either event and happened, or just withdraws"
  "2,1970-01-06, ,sold,1970-01-02,,"    => "3: the vendor's name is blank, or can't be printed"
  "2,1970-02-30,Bo,sold,1970-01-02,,"   => "3: recorded: must be a date, such as 2026-01-02"
  "2,1970-01-06,Bo"                     => "3: a row has a different number of cells than the header"
}

expect parse("name,day\n", sold) fails Mistake { line: 1, message: "there's no column named note" }
