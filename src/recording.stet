// Turns what staff ask to record into the next note.
import ./calendar { Day }
import ./mistake { Refused }
import ./names { Place, Vendor }
import ./notes { Content, Note, Notebook, Telling }
import ./rules { Rules }

pub type Request = event(Report) | withdrawal(number: Int, remark: Text) | correction(Correction)

// With no `day`, it happened today.
pub data Report {
  vendor: Text,
  is_new_vendor: Bool,
  event: Text,
  day: Day?,
  place: Text?,
  is_new_place: Bool,
  remark: Text,
}

// Whatever isn't given stays as note `number` has it.
pub data Correction { number: Int, day: Day?, place: Text?, is_new_place: Bool }

// Whether the note tells of what staff gave, and is filed under the vendor that they named.
pub spec fn Request.is_met_by(self, note: Note, earlier: [Note]) -> Bool {
  match self {
    :event(report) => note.content is :tells(told)
      and told.corrects is none
      and told.event == report.event
      and told.day == (report.day else note.recorded)
      and is_named(told.place, report.place)
      and Vendor.named(report.vendor) is some(typed)
      and typed.key == note.vendor.key
      and note.remark == report.remark
    :withdrawal(wrong, remark) => note.content == :withdraws(wrong) and note.remark == remark
    :correction(given) => earlier.get(given.number - 1) is some(wrong)
      and wrong.content is :tells(was)
      and note.content is :tells(now)
      and now.corrects == given.number
      and now.event == was.event
      and now.day == (given.day else was.day)
      and (if given.place is none {
        now.place == was.place
      } else {
        is_named(now.place, given.place)
      })
      and note.vendor == wrong.vendor
      and note.remark == wrong.remark
  }
}

spec fn is_named(place: Place?, given: Text?) -> Bool {
  name = given else return place is none
  Place.named(name) is some(typed) and place?.key == typed.key
}

pub fn add_to_notebook(edit book: Notebook, rules: Rules, request: Request, today: Day) -> Note {
  // A note can't be backdated, so recording one never changes what was known on an earlier day.
  claim if succeeds {
    result.recorded == today and book.notes == (old book).notes + [result]
  }

  claim if succeeds { request.is_met_by(result, (old book).notes) }

  (vendor, content, remark): (Vendor, Content, Text) = match request {
    :event(report) =>
      (vendor_of(report, book), content_of(report, book, rules, today), report.remark)
    :withdrawal(wrong, why) => (book.note(wrong).vendor, :withdraws(wrong), why)
    :correction(given) => {
      wrong = book.note(given.number)
      (wrong.vendor, corrected(given, wrong.vendor, book, rules), wrong.remark)
    }
  }

  note = Note { number: book.next_number(), recorded: today, vendor, content, remark }
  book.add(note)
  note
}

fn content_of(report: Report, book: Notebook, rules: Rules, today: Day) -> Content {
  if not rules.events.has(report.event) {
    names = rules.events.keys().join(", ")
    fail Refused { message: "there's no event named \"{report.event}\". The rules have {names}" }
  }

  place = place_of(report.event, report.place, report.is_new_place, book, rules)
  :tells(Telling { event: report.event, day: report.day else today, place })
}

fn corrected(given: Correction, vendor: Vendor, book: Notebook, rules: Rules) -> Content {
  was = book.telling_to_cancel(given.number, vendor)
  place = if given.place is none and not given.is_new_place {
    was.place
  } else {
    place_of(was.event, given.place, given.is_new_place, book, rules)
  }

  :tells(Telling { event: was.event, day: given.day else was.day, place, corrects: given.number })
}

// A misspelled place would hide a clash, so staff have to say when a place is new.
fn place_of(event: Str, given: Text?, is_new: Bool, book: Notebook, rules: Rules) -> Place? {
  if not rules.takes_place(event) and given is none and not is_new { return none }

  rules.check_takes_place(event)
  name = given else fail Refused { message: "{event} needs a place, so add --at PLACE" }
  typed = Place.parse(name)
  first = book.notes.filter_map(note => note.place()).first_where(each => each.key == typed.key)
  place = first else typed
  is_listed = notes.events(book.notes).any(each => each.place?.key == place.key)
  if not is_listed and not is_new {
    when = if first is none { "" } else { " any more" }
    fail Refused {
      message: "no note names the place {place.name}{when}. If that's spelled right, add --new-place",
    }
  }

  if is_listed and is_new {
    fail Refused { message: "there's already a place named {place.name}" }
  }

  place
}

// A misspelled name would file the note where it can't help its vendor, and a newcomer who shares a
// name would take over someone's standing. So staff have to say when a vendor is new.
fn vendor_of(report: Report, book: Notebook) -> Vendor {
  typed = Vendor.parse(report.vendor)
  known = notes.first_spelling(book.notes, typed)
  if known is none and not report.is_new_vendor {
    fail Refused {
      message: "there are no notes about {typed.name}. If that's spelled right, add --new-vendor",
    }
  }

  if known is some(vendor) and report.is_new_vendor {
    fail Refused { message: "there's already a vendor named {vendor.name}" }
  }

  known else typed
}
