// What the rules mean for a vendor, given the office's notes. Like src/meaning.stet, it's only for
// claims.
import ./meaning { happened }
import ./notes { Event, Note, Notebook, Vendor }
import ./rules { Rules }

// Whether a note about this vendor tells of the event on that day, and hasn't been withdrawn.
pub spec fn stands(all: [Note], vendor: Vendor, event: Str, day: Int) -> Bool {
  any note in all {
    note.content is :happened(name, on, _)
      and name == event
      and on == day
      and counts(note, all, vendor)
  }
}

spec fn counts(note: Note, all: [Note], vendor: Vendor) -> Bool {
  note.vendor.key == vendor.key and not any other in all {
    other.vendor.key == vendor.key and other.content == :withdraws(note.number)
  }
}

pub spec fn events(all: [Note], vendor: Vendor) -> [Event] {
  opaque

  claim every event: Text {
    every day: Int {
      happened(result, event, day) == stands(all, vendor, event, day)
    }
  }

  events_among(all, all, vendor)
}

spec fn events_among(some_notes: [Note], all: [Note], vendor: Vendor) -> [Event] {
  claim every event: Event {
    result.has(event) == any note in some_notes {
      note.number == event.note_number
        and note.content == :happened(event.name, event.day, event.place)
        and counts(note, all, vendor)
    }
  }

  last = some_notes.last() else return []
  earlier = events_among(some_notes[..some_notes.size - 1], all, vendor)
  if last.content is :happened(name, day, place) and counts(last, all, vendor) {
    earlier + [Event { name, day, note_number: last.number, place }]
  } else {
    earlier
  }
}

// Whether, by these notes, the vendor holds the condition on `day`.
pub spec fn holds(rules: Rules, all: [Note], vendor: Vendor, condition: Str, day: Int) -> Bool {
  meaning.holds(rules.conditions, events(all, vendor), condition, day)
}

pub spec fn give_same_days(rules: Rules, a: [Note], b: [Note], vendor: Vendor) -> Bool {
  meaning.give_same_days(rules.conditions, events(a, vendor), events(b, vendor))
}

pub proof fn other_vendors_are_ignored(rules: Rules, a: [Note], b: [Note], vendor: Vendor) {
  require every note in a { note.vendor.key != vendor.key or b.has(note) }
  require every note in b { note.vendor.key != vendor.key or a.has(note) }
  claim give_same_days(rules, a, b, vendor)

  prove every event: Text {
    every day: Int {
      stands(a, vendor, event, day) == stands(b, vendor, event, day)
    }
  }

  meaning.only_what_happened_matters(rules.conditions, events(a, vendor), events(b, vendor))
}

// Whether `b` has the notes of `a` in another order, recorded on any days. The note at `at` in `a`
// is at `places[at]` in `b`, and a withdrawal gives the new number of the note that it withdraws.
pub spec fn is_reordering(b: [Note], a: [Note], places: [Int]) -> Bool {
  a.size == places.size
    and b.size == places.size
    and (every place in 0..b.size { places.has(place) })
    and (every i in 0..a.size {
      every j in 0..a.size { i == j or places[i] != places[j] }
    })
    and every at, place in places {
      0 <= place < b.size and b[place].vendor.key == a[at].vendor.key and match a[at].content {
        :happened(_, _, _) => b[place].content == a[at].content
        :withdraws(number) =>
          b[place].content is :withdraws(moved) and places.get(number - 1) == moved - 1
      }
    }
}

// However late notes arrive, and in whatever order, they give the same days.
pub proof fn arrival_is_ignored(
  rules: Rules,
  a: Notebook,
  b: Notebook,
  places: [Int],
  vendor: Vendor,
) {
  require is_reordering(b.notes, a.notes, places)
  claim give_same_days(rules, a.notes, b.notes, vendor)

  prove every at, place in places {
    counts(a.notes[at], a.notes, vendor) == counts(b.notes[place], b.notes, vendor)
  }

  prove every event: Text {
    every day: Int {
      stands(a.notes, vendor, event, day) == stands(b.notes, vendor, event, day)
    }
  }

  meaning.only_what_happened_matters(
    rules.conditions,
    events(a.notes, vendor),
    events(b.notes, vendor),
  )
}
