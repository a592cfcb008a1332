// What the rules mean for a vendor, given the office's notes. Like src/meaning.stet, it's only for
// claims.
import ./meaning { happened }
import ./notes { Event, Note, Vendor }
import ./rules { Rules }

// Whether a note about this vendor tells of the event on that day, and hasn't been withdrawn.
pub spec fn stands(all: [Note], vendor: Vendor, event: Str, day: Int) -> Bool {
  any note in all {
    note.content is :happened(name, on)
      and name == event
      and on == day
      and counts(note, all, vendor)
  }
}

spec fn counts(note: Note, all: [Note], vendor: Vendor) -> Bool {
  note.vendor.key == vendor.key and not any other in all {
    other.vendor.key == vendor.key and other.content == :withdraws(note.number)
  }
}

pub spec fn events(all: [Note], vendor: Vendor) -> [Event] {
  opaque

  claim every event: Text {
    every day: Int {
      happened(result, event, day) == stands(all, vendor, event, day)
    }
  }

  events_among(all, all, vendor)
}

spec fn events_among(some_notes: [Note], all: [Note], vendor: Vendor) -> [Event] {
  claim every event: Event {
    result.has(event) == any note in some_notes {
      note.number == event.note_number
        and note.content == :happened(event.name, event.day)
        and counts(note, all, vendor)
    }
  }

  last = some_notes.last() else return []
  earlier = events_among(some_notes[..some_notes.size - 1], all, vendor)
  if last.content is :happened(name, day) and counts(last, all, vendor) {
    earlier + [Event { name, day, note_number: last.number }]
  } else {
    earlier
  }
}

// Whether, by these notes, the vendor holds the condition on `day`.
pub spec fn holds(rules: Rules, all: [Note], vendor: Vendor, condition: Str, day: Int) -> Bool {
  meaning.holds(rules.conditions, events(all, vendor), condition, day)
}

pub spec fn give_same_days(rules: Rules, a: [Note], b: [Note], vendor: Vendor) -> Bool {
  meaning.give_same_days(rules.conditions, events(a, vendor), events(b, vendor))
}

pub proof fn other_vendors_are_ignored(rules: Rules, a: [Note], b: [Note], vendor: Vendor) {
  require every note in a { note.vendor.key != vendor.key or b.has(note) }
  require every note in b { note.vendor.key != vendor.key or a.has(note) }
  claim give_same_days(rules, a, b, vendor)

  prove every event: Text {
    every day: Int {
      stands(a, vendor, event, day) == stands(b, vendor, event, day)
    }
  }

  meaning.only_what_happened_matters(rules.conditions, events(a, vendor), events(b, vendor))
}
