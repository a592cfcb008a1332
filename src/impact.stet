// How one note changed its vendor's timeline when it was recorded.
import ./calendar { Day }
import ./clashes { Clash }
import ./difference { Span, days_only_in, includes }
import ./names { Vendor }
import ./noted
import ./notes { Note, Notebook, Refusal, Telling }
import ./places { Stay, has_stay }
import ./rules { Condition, Rules }
import ./timeline { Timeline, periods_of }

// There's a change for each condition whose periods differ, even if only in their reasons. But
// a correction of the place alone has none, though a period may now cite its number.
pub data Impact {
  note: Note,
  corrected: Telling?,  // If the note is a correction, this is what the wrong one told.
  before: Timeline,
  after: Timeline,
  changes: List<Change>,
  moves: Moves?,
}

pub data Change { condition: Condition, gained: List<Span>, lost: List<Span> }

// The days that the vendor gains and loses at each place, and the clashes that come and go with
// them.
pub data Moves { gained: List<Stay>, lost: List<Stay>, caused: List<Clash>, cleared: List<Clash> }

pub spec fn shows_gain(changes: [Change], name: Str, day: Day) -> Bool {
  any change in changes {
    change.condition.name == name and includes(change.gained, day)
  }
}

pub spec fn shows_loss(changes: [Change], name: Str, day: Day) -> Bool {
  any change in changes { change.condition.name == name and includes(change.lost, day) }
}

// This is about every vendor and every pair, so a note can't cause a clash that it doesn't show.
pub spec fn are_moves(moves: Moves?, rules: Rules, before: [Note], after: [Note]) -> Bool {
  shown = moves else Moves { gained: [], lost: [], caused: [], cleared: [] }
  (every vendor: Vendor, place: Text, day: Day {
    had = noted.has_place(rules, before, vendor, place, day)
    has = noted.has_place(rules, after, vendor, place, day)
    has_stay(shown.gained, vendor.key, place, day) == (has and not had)
      and has_stay(shown.lost, vendor.key, place, day) == (had and not has)
  })
    and every a: Vendor, b: Vendor, place: Text, day: Day {
      was_clash = noted.is_clash(rules, before, a, b, place, day)
      is_clash = noted.is_clash(rules, after, a, b, place, day)
      clashes.lists(shown.caused, a.key, b.key, place, day) == (is_clash and not was_clash)
        and clashes.lists(shown.cleared, a.key, b.key, place, day) == (was_clash and not is_clash)
    }
}

// Compares the notes before this one with the same notes and this one. Later notes are left out.
pub fn of_note(rules: Rules, book: Notebook, number: Int) -> Impact fails Refusal {
  claim succeeds == (1 <= number <= book.notes.size)
  claim if succeeds {
    result.note == book.notes[number - 1]
      and timeline.is_of(result.before, rules, book.notes[..number - 1], result.note.vendor)
      and timeline.is_of(result.after, rules, book.notes[..number], result.note.vendor)
  }

  claim if succeeds {
    every condition in rules.conditions {
      every day: Day {
        held = noted.holds(rules, book.notes[..number - 1], result.note.vendor, condition.name, day)
        holds = noted.holds(rules, book.notes[..number], result.note.vendor, condition.name, day)
        shows_gain(result.changes, condition.name, day) == (holds and not held)
          and shows_loss(result.changes, condition.name, day) == (held and not holds)
      }
    }
  }

  claim if succeeds {
    are_moves(result.moves, rules, book.notes[..number - 1], book.notes[..number])
  }

  note = book.note(number)
  before = timeline.of_vendor(rules, book.notes[..number - 1], note.vendor)
  after = timeline.of_vendor(rules, book.notes[..number], note.vendor)
  corrected = if note.telling()?.corrects is some(wrong) {
    book.note(wrong).telling()
  } else {
    none
  }

  is_place_alone = corrected is some(was) and was.day == note.telling()?.day
  changes: List<Change> = if is_place_alone {
    proof noted.corrected_place_changes_no_condition(rules, book, number)
    []
  } else {
    changes_between(before, after, rules.conditions)
  }

  moves = moves_between(rules, book.notes[..number - 1], book.notes[..number], note.vendor)
  Impact { note, corrected, before, after, changes, moves }
}

// Returns none if the vendor's places are the same.
fn moves_between(rules: Rules, before: [Note], after: [Note], vendor: Vendor) -> Moves? {
  proved require every note in before { after.has(note) }
  proved require every note in after { before.has(note) or note.vendor.key == vendor.key }
  claim are_moves(result, rules, before, after)

  prove every other: Vendor {
    if other.key != vendor.key { noted.give_same_places(rules, before, after, other) }
  } by {
    noted.other_vendors_are_ignored(rules, before, after, other)
  }

  (was, now) = (places.of_vendor(rules, before, vendor), places.of_vendor(rules, after, vendor))
  (gained, lost) = (places.only_in(now, was), places.only_in(was, now))
  if gained.is_empty() and lost.is_empty() { return none }

  others = stays_of_others(rules, after, vendor)
  (caused, cleared) = (clashes.between(gained, others), clashes.between(lost, others))
  Moves { gained, lost, caused, cleared }
}

fn stays_of_others(rules: Rules, all: [Note], vendor: Vendor) -> List<Stay> {
  claim every other: Vendor, place: Text, day: Day {
    has_stay(result, other.key, place, day)
      == (other.key != vendor.key and noted.has_place(rules, all, other, place, day))
  }

  theirs = all.filter(note => note.vendor.key != vendor.key)
  prove every other: Vendor {
    if other.key != vendor.key { noted.give_same_places(rules, theirs, all, other) }
  } by {
    noted.other_vendors_are_ignored(rules, theirs, all, other)
  }

  proof noted.no_place_without_a_note(rules, theirs)
  places.of_all(rules, theirs)
}

fn changes_between(before: Timeline, after: Timeline, conditions: [Condition]) -> List<Change> {
  claim are_changes(result, before, after, conditions)

  var changes = List<Change>()
  for condition in conditions {
    was = periods_of(before, condition.name)
    now = periods_of(after, condition.name)
    if was.list != now.list {
      changes.push(Change {
        condition,
        gained: days_only_in(now.spans(), was.spans()),
        lost: days_only_in(was.spans(), now.spans()),
      })
    }
  }

  changes
}

spec fn are_changes(
  changes: [Change],
  before: Timeline,
  after: Timeline,
  conditions: [Condition],
) -> Bool {
  every name: Text {
    every day: Day {
      (held, holds) = (timeline.has_day(before, name, day), timeline.has_day(after, name, day))
      shows_gain(changes, name, day) == (rules.has_name(conditions, name) and holds and not held)
        and shows_loss(changes, name, day)
          == (rules.has_name(conditions, name) and held and not holds)
    }
  }
}
