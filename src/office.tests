import sim
import ./model { Entry, Plan, Steps, Who }
import ./notes_file
import ./rules_parser

fn office_with(plans: [Plan], entries: [Entry]) -> Office {
  read_rules = rules_parser.parse(model.rules_text(plans, :days))
  book = notes_file.parse(model.notes_text(entries), read_rules)
  Office(read_rules, book.notes, model.origin + 100)
}

fn days_of(who: Who, office: Office) -> List<List<(Int, Int)>> {
  vendor = Vendor.named(who.name) else panic("that's a name")
  office.timeline(vendor)
    .map((_, held) => held.list.map(period => (Int(period.from), Int(period.until))))
}

// Records the notes a day apart, in any order that has each withdrawal or correction after its
// note.
fn shuffled(entries: [Entry]) -> List<Entry> {
  var made = List<Entry>(), new_numbers = Map<Int, Int>()
  while made.size < entries.size {
    ready = List.filled_by(entries.size, at => at + 1).filter(number => {
      not new_numbers.has(number) and match entries[number - 1].says {
        :tells(_) => entries[number - 1].corrects.map(wrong => new_numbers.has(wrong)) else true
        :withdraws(wrong) => new_numbers.has(wrong)
      }
    })

    number = ready[Sim.below(ready.size)]
    var entry = Entry { ..entries[number - 1], recorded: made.size }
    if entry.says is :withdraws(wrong) { entry.says = :withdraws(new_numbers[wrong]) }
    entry.corrects = entry.corrects.map(wrong => new_numbers[wrong])
    made.push(entry)
    new_numbers[number] = made.size
  }

  made
}

test "notes that arrive in another order give the same days" (
  drawn: [Plan; 4],
  steps: Steps,
  who: Who,
) {
  (plans, entries) = (model.made_valid(drawn), model.entries(steps))
  expect days_of(who, office_with(plans, shuffled(entries)))
    == days_of(who, office_with(plans, entries))
}
