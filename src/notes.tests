fn vendor(name: Str) -> Vendor { Vendor.named(name) else panic("the test has a bad name") }

// A sale on day 1 is noted on day 5, and that note is withdrawn on day 8.
fn sample() -> Notebook {
  var book = Notebook.new()
  book.add(Note {
    number: 1,
    recorded: 5,
    vendor: vendor("Ana"),
    content: :tells(Telling { event: "sold", day: 1 }),
  })

  book.add(Note { number: 2, recorded: 8, vendor: vendor("ana"), content: :withdraws(1) })
  book
}

test "a note counts from when it's recorded until it's withdrawn" {
  expect events(known_on(sample().notes, each(4, 8, 9))).is_empty()
  expect events(known_on(sample().notes, each(5, 7)))
    == [Event { name: "sold", day: 1, note_number: 1 }]
}

test "a note that doesn't fit the earlier ones is refused" {
  var book = sample()
  next = Note {
    number: 3,
    recorded: 8,
    vendor: vendor("Ana"),
    content: :tells(Telling { event: "sold", day: 20 }),
  }

  expect book.add(Note { ..next, number: 4 }) fails :wrong_number(3)
  expect book.add(Note { ..next, recorded: 7 }) fails :recorded_before(8)
  expect book.add(Note { ..next, content: :withdraws(1) }) fails :already_withdrawn(1)
  expect book.add(Note { ..next, content: :withdraws(2) }) fails :is_a_withdrawal(2)
  expect book.add(Note { ..next, content: :withdraws(each(-1, 0, 3)) }) fails :no_such_note(_)
  expect book.add(Note {
    ..next,
    vendor: vendor("Bo"),
    content: :withdraws(1),
  }) fails :other_vendor(1)

  expect book.add(next) succeeds
}
