// Turns what staff ask to record into the next note.
import ./calendar { Day }
import ./mistake { Refused }
import ./notes { Content, Note, Notebook, Vendor }
import ./rules { Rules }

pub type Request = event(Report) | withdrawal(number: Int)

// With no `day`, it happened today.
pub data Report { vendor: Text, is_new_vendor: Bool, event: Text, day: Day? }

// Whether the note tells of what staff gave, and is filed under the vendor that they named.
pub spec fn Request.is_met_by(self, note: Note, remark: Str) -> Bool {
  note.remark == remark and match self {
    :event(report) => note.content == :happened(report.event, report.day else note.recorded, none)
      and Vendor.named(report.vendor) is some(typed)
      and typed.key == note.vendor.key
    :withdrawal(wrong) => note.content == :withdraws(wrong)
  }
}

pub fn record(
  edit book: Notebook,
  rules: Rules,
  request: Request,
  remark: Str,
  today: Day,
) -> Note {
  // A note can't be backdated, so recording one never changes what was known on an earlier day.
  claim if succeeds {
    result.recorded == today and book.notes == (old book).notes + [result]
  }

  claim if succeeds { request.is_met_by(result, remark) }

  (vendor, content): (Vendor, Content) = match request {
    :event(report) => (vendor_of(report, book), content_of(report, rules, today))
    :withdrawal(wrong) => (book.note(wrong).vendor, :withdraws(wrong))
  }

  note = Note { number: book.next_number(), recorded: today, vendor, content, remark }
  book.add(note)
  note
}

fn content_of(report: Report, rules: Rules, today: Day) -> Content {
  if not rules.events.has(report.event) {
    names = rules.events.keys().join(", ")
    fail Refused { message: "there's no event named \"{report.event}\". The rules have {names}" }
  }

  :happened(report.event, report.day else today, none)
}

// A misspelled name would file the note where it can't help its vendor, and a newcomer who shares a
// name would take over someone's standing. So staff have to say when a vendor is new.
fn vendor_of(report: Report, book: Notebook) -> Vendor {
  typed = Vendor.named(report.vendor)
    else fail Refused { message: "the vendor's name is blank, or can't be printed" }
  known = notes.first_spelling(book.notes, typed)
  if known is none and not report.is_new_vendor {
    fail Refused {
      message: "there are no notes about {typed.name}. If that's spelled right, add --new-vendor",
    }
  }

  if known is some(vendor) and report.is_new_vendor {
    fail Refused { message: "there's already a vendor named {vendor.name}" }
  }

  known else typed
}
