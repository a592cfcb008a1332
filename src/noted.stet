// What the rules mean for a vendor, given the office's notes. Like src/meaning.stet, it's only for
// claims.
import ./meaning { happened, happened_at }
import ./names { Place, Vendor }
import ./notes { Event, Note, Notebook, Telling }
import ./rules { Rules }

// Whether a note about this vendor tells of the event on that day, and hasn't been withdrawn or
// corrected.
pub spec fn stands(all: [Note], vendor: Vendor, event: Str, day: Int) -> Bool {
  any note in all {
    note.content is :tells(told)
      and told.event == event
      and told.day == day
      and counts(note, all, vendor)
  }
}

// The same, for a note that names the place with this key.
pub spec fn stands_at(all: [Note], vendor: Vendor, event: Str, place: Str, day: Int) -> Bool {
  any note in all {
    note.content is :tells(told)
      and told.event == event
      and told.day == day
      and told.place?.key == place
      and counts(note, all, vendor)
  }
}

spec fn counts(note: Note, all: [Note], vendor: Vendor) -> Bool {
  note.vendor.key == vendor.key and not any other in all {
    other.vendor.key == vendor.key
      and other.content is :withdraws(wrong) | :tells(Telling { corrects: some(wrong), .. })
      and wrong == note.number
  }
}

pub spec fn events(all: [Note], vendor: Vendor) -> [Event] {
  opaque

  claim every event: Event {
    result.has(event) == any note in all { note.event() == event and counts(note, all, vendor) }
  }

  claim every event: Text {
    every day: Int {
      happened(result, event, day) == stands(all, vendor, event, day)
    }
  }

  claim every event: Text, place: Text, day: Int {
    happened_at(result, event, place, day) == stands_at(all, vendor, event, place, day)
  }

  events_among(all, all, vendor)
}

spec fn events_among(some_notes: [Note], all: [Note], vendor: Vendor) -> [Event] {
  claim every event: Event {
    result.has(event)
      == any note in some_notes { note.event() == event and counts(note, all, vendor) }
  }

  last = some_notes.last() else return []
  earlier = events_among(some_notes[..some_notes.size - 1], all, vendor)
  if last.event() is some(event) and counts(last, all, vendor) {
    earlier + [event]
  } else {
    earlier
  }
}

// Whether, by these notes, the vendor holds the condition on `day`.
pub spec fn holds(rules: Rules, all: [Note], vendor: Vendor, condition: Str, day: Int) -> Bool {
  meaning.holds(rules.conditions, events(all, vendor), condition, day)
}

pub spec fn give_same_days(rules: Rules, a: [Note], b: [Note], vendor: Vendor) -> Bool {
  meaning.give_same_days(rules.conditions, events(a, vendor), events(b, vendor))
}

// Whether, by these notes, the vendor has the place with this key on `day`.
pub spec fn has_place(rules: Rules, all: [Note], vendor: Vendor, place: Str, day: Int) -> Bool {
  meaning.has_place(rules, events(all, vendor), place, day)
}

// Whether, by these notes, two vendors have one place on `day`.
pub spec fn is_clash(
  rules: Rules,
  all: [Note],
  a: Vendor,
  b: Vendor,
  place: Str,
  day: Int,
) -> Bool {
  a.key != b.key and has_place(rules, all, a, place, day) and has_place(rules, all, b, place, day)
}

pub spec fn give_same_places(rules: Rules, a: [Note], b: [Note], vendor: Vendor) -> Bool {
  meaning.give_same_places(rules, events(a, vendor), events(b, vendor))
}

// Whether the same events stand for the vendor in both, on the same days.
spec fn tell_the_same(a: [Note], b: [Note], vendor: Vendor) -> Bool {
  every event: Text {
    every day: Int {
      stands(a, vendor, event, day) == stands(b, vendor, event, day)
    }
  }
}

// Each proof below that compares two lists of notes ends with this step, or with the next.
proof fn same_events_give_same_days(rules: Rules, a: [Note], b: [Note], vendor: Vendor) {
  require tell_the_same(a, b, vendor)
  claim give_same_days(rules, a, b, vendor)

  meaning.only_what_happened_matters(rules.conditions, events(a, vendor), events(b, vendor))
}

proof fn same_namings_give_same_days_and_places(
  rules: Rules,
  a: [Note],
  b: [Note],
  vendor: Vendor,
) {
  require tell_the_same(a, b, vendor)
  require every event: Text, place: Text, day: Int {
    stands_at(a, vendor, event, place, day) == stands_at(b, vendor, event, place, day)
  }

  claim give_same_days(rules, a, b, vendor)
  claim give_same_places(rules, a, b, vendor)

  // The places depend on the days.
  same_events_give_same_days(rules, a, b, vendor)
  meaning.only_what_was_named_matters(rules, events(a, vendor), events(b, vendor))
}

pub proof fn no_place_without_a_note(rules: Rules, all: [Note]) {
  claim every vendor: Vendor, place: Text, day: Int {
    if has_place(rules, all, vendor, place, day) {
      any note in all { note.vendor.key == vendor.key and note.place()?.key == place }
    }
  }
}

pub proof fn other_vendors_are_ignored(rules: Rules, a: [Note], b: [Note], vendor: Vendor) {
  require every note in a { note.vendor.key != vendor.key or b.has(note) }
  require every note in b { note.vendor.key != vendor.key or a.has(note) }
  claim give_same_days(rules, a, b, vendor)
  claim give_same_places(rules, a, b, vendor)

  same_namings_give_same_days_and_places(rules, a, b, vendor)
}

// Whether `b` has the notes of `a` in another order, recorded on any days. The note at `at` in `a`
// is at `positions[at]` in `b`, and a withdrawal or a correction gives the new number of the note
// that it cancels.
pub spec fn is_reordering(b: [Note], a: [Note], positions: [Int]) -> Bool {
  a.size == positions.size
    and b.size == positions.size
    and (every position in 0..b.size { positions.has(position) })
    and (every i in 0..a.size {
      every j in 0..a.size { i == j or positions[i] != positions[j] }
    })
    and every at, position in positions {
      0 <= position < b.size
        and b[position].vendor.key == a[at].vendor.key
        and match a[at].content {
          :tells(told) => b[position].content is :tells(retold)
            and retold.event == told.event
            and retold.day == told.day
            and retold.place?.key == told.place?.key
            and match (told.corrects, retold.corrects) {
              (some(number), some(moved)) => positions.get(number - 1) == moved - 1
              (none, none) => true
              else => false
            }
          :withdraws(number) =>
            b[position].content is :withdraws(moved) and positions.get(number - 1) == moved - 1
        }
    }
}

// However late notes arrive, and in whatever order, they give the same days and the same places.
pub proof fn arrival_is_ignored(
  rules: Rules,
  a: Notebook,
  b: Notebook,
  positions: [Int],
  vendor: Vendor,
) {
  require is_reordering(b.notes, a.notes, positions)
  claim give_same_days(rules, a.notes, b.notes, vendor)
  claim give_same_places(rules, a.notes, b.notes, vendor)

  // Each note of `b` is a note of `a`, and counts just if that does.
  prove every position in 0..b.notes.size {
    any at in 0..a.notes.size { positions[at] == position }
  }

  prove every at, position in positions {
    counts(a.notes[at], a.notes, vendor) == counts(b.notes[position], b.notes, vendor)
  }

  same_namings_give_same_days_and_places(rules, a.notes, b.notes, vendor)
}

spec fn without_place(note: Note) -> Note {
  :tells(told) = note.content else return note
  Note { ..note, content: :tells(Telling { ..told, place: none }) }
}

// Naming places, or naming others, changes no day of any condition. Nor can the line `has a place`,
// since it isn't among the conditions' own lines.
pub proof fn places_change_no_condition(rules: Rules, a: [Note], b: [Note], vendor: Vendor) {
  require a.size == b.size, every at, note in a { without_place(b[at]) == without_place(note) }
  claim give_same_days(rules, a, b, vendor)

  same_events_give_same_days(rules, a, b, vendor)
}

// A correction that keeps the day changes no day of any condition.
pub proof fn corrected_place_changes_no_condition(rules: Rules, book: Notebook, number: Int) {
  require 1 <= number <= book.notes.size
  require book.notes[number - 1].content is :tells(now)
    and now.corrects is some(wrong)
    and book.notes[wrong - 1].event()?.day == now.day

  spec before = book.notes[..number - 1]
  spec after = book.notes[..number]
  spec vendor = book.notes[number - 1].vendor
  claim give_same_days(rules, before, after, vendor)

  same_events_give_same_days(rules, before, after, vendor)
}

// Whether `right` has the notes of `before`, but with this day and place in note `number`.
pub spec fn is_put_right(
  right: [Note],
  before: [Note],
  number: Int,
  day: Int,
  place: Place?,
) -> Bool {
  right.size == before.size and every at, note in before {
    if note.number != number {
      right[at] == note
    } else {
      right[at] == Note { ..note, content: right[at].content }
        and right[at].cancels() == note.cancels()
        and right[at].event() is some(event)
        and event.name == note.event()?.name
        and event.day == day
        and event.place == place
    }
  }
}

// If note `number` is a correction, then with it every vendor has just the days and places that
// they'd have with no correction, if the note that it corrects had been right.
pub proof fn correction_is_as_if_right(
  rules: Rules,
  book: Notebook,
  number: Int,
  right: [Note],
  vendor: Vendor,
) {
  require 1 <= number <= book.notes.size
  require book.notes[number - 1].content is :tells(now)
    and now.corrects is some(wrong)
    and is_put_right(right, book.notes[..number - 1], wrong, now.day, now.place)

  spec corrected = book.notes[..number]
  claim give_same_days(rules, corrected, right, vendor)
  claim give_same_places(rules, corrected, right, vendor)

  // The correction counts in place of the note that it corrects, and the others count as they did.
  spec correction = book.notes[number - 1]
  spec at_fault = (correction.cancels() else 0) - 1
  prove counts(correction, corrected, vendor) == counts(right[at_fault], right, vendor)
  prove every at, note in right {
    counts(corrected[at], corrected, vendor) == (at != at_fault and counts(note, right, vendor))
  }

  same_namings_give_same_days_and_places(rules, corrected, right, vendor)
}
