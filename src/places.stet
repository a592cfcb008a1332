// Works out who has which place, from the periods of the condition that has one.
part proofs/places

import ./calendar { Day, DayOrEnd }
import ./difference { Span, days_only_in, includes }
import ./meaning
import ./names { Place, Vendor }
import ./noted
import ./notes { Event, Note }
import ./periods { Periods }
import ./rules { Condition, Rules }
import ./timeline { Timeline, periods_of }

// Days on which a vendor has a place.
pub data Stay { vendor: Vendor, place: Place, span: Span }

fn Stay.key(self) -> (Text, Text) { (@vendor.key, @place.key) }

// `vendor` and `place` are keys.
pub spec fn Stay.is_of(self, vendor: Str, place: Str, day: Int) -> Bool {
  @vendor.key == vendor and @place.key == place and @span.from <= day < @span.until
}

pub spec fn has_stay(stays: [Stay], vendor: Str, place: Str, day: Int) -> Bool {
  any stay in stays { stay.is_of(vendor, place, day) }
}

// Returns the vendor's unbroken stays, by first day and then place.
pub fn of_vendor(rules: Rules, all: [Note], vendor: Vendor) -> List<Stay> {
  claim every who: Vendor, place: Text, day: Day {
    has_stay(result, who.key, place, day)
      == (who.key == vendor.key and noted.has_place(rules, all, who, place, day))
  }

  condition = rules.placed() else return []
  events = notes.events(notes.about(all, vendor))
  derived = timeline.derive(rules, events)
  namings = events.filter_map(event => naming_by(event, condition, derived))
  held = periods_of(derived, condition.name)
  proof namings_have_their_meaning(namings, rules, condition, events, derived)
  proof places_have_their_meaning(namings, held, rules, events)
  proof own_events_are_enough(rules, events, all, vendor)
  joined_and_sorted(stays_from(namings, held, vendor))
}

// Returns every vendor's unbroken stays, with each vendor as their first note spells them.
pub fn of_all(rules: Rules, all: [Note]) -> List<Stay> {
  claim every vendor: Vendor, place: Text, day: Day {
    has_stay(result, vendor.key, place, day) == noted.has_place(rules, all, vendor, place, day)
  }

  proof noted.no_place_without_a_note(rules, all)
  var stays = List<Stay>()
  groups = all.group_by(note => note.vendor.key)
  for _, own in groups {
    invariant every vendor: Vendor, place: Text, day: Day {
      has_stay(stays, vendor.key, place, day)
        == (not _rest.has(vendor.key) and noted.has_place(rules, all, vendor, place, day))
    }

    prove every vendor: Vendor {
      if vendor.key == own[0].vendor.key { noted.give_same_places(rules, own, all, vendor) }
    } by {
      noted.other_vendors_are_ignored(rules, own, all, vendor)
    }

    stays.append(of_vendor(rules, own, own[0].vendor))
  }

  stays
}

// A start that applied, and named a place.
data Naming { day: Day, place: Place }

fn naming_by(event: Event, condition: Condition, derived: Timeline) -> Naming? {
  place = try event.place
  applies = condition.clauses.any(clause => {
    clause.starts_on(event.name) and timeline.allows(clause.guard, event.day, derived)
  })

  if applies { Naming { day: event.day, place } } else { none }
}

// Each naming gives its place until the period ends, or a later day has a naming.
fn stays_from(namings: [Naming], held: Periods, vendor: Vendor) -> List<Stay> {
  claim every who: Text, place: Text, day: Day {
    has_stay(result, who, place, day)
      == (who == vendor.key and any naming in namings {
        naming.place.key == place and lasts_to(day, naming.day, namings, held)
      })
  }

  days = namings.map(naming => naming.day).sorted()
  var stays = List<Stay>()
  for at, naming in namings {
    invariant every who: Text, place: Text, day: Day {
      has_stay(stays, who, place, day)
        == (who == vendor.key and any i in 0..at {
          namings[i].place.key == place and lasts_to(day, namings[i].day, namings, held)
        })
    }

    period = held.on(naming.day) else continue
    until = min(period.until, first_after(naming.day, days))

    // This is what ties a stay to the meaning, by way of src/proofs/places.stet.
    prove every day: Day {
      lasts_to(day, naming.day, namings, held) == (naming.day <= day < until)
    }

    stays.push(Stay { vendor, place: naming.place, span: Span { from: naming.day, until } })
  }

  stays
}

fn first_after(day: Day, sorted_days: [Day]) -> DayOrEnd {
  proved require sorted_days.is_sorted()
  claim day < result and (result == calendar.end or sorted_days.has(result))
  claim every other in sorted_days { other <= day or other >= result }

  sorted_days.get(sorted_days.partition_point(each => each <= day)) else calendar.end
}

// Starts at one place give stays that touch or overlap. `only_in` joins and sorts whatever it
// keeps, and here it keeps everything.
fn joined_and_sorted(stays: [Stay]) -> List<Stay> { only_in(stays, []) }

// Returns what `kept` has and `removed` doesn't, as unbroken stays by first day and then place.
pub fn only_in(kept: [Stay], removed: [Stay]) -> List<Stay> {
  claim every vendor: Text, place: Text, day: Day {
    has_stay(result, vendor, place, day)
      == (has_stay(kept, vendor, place, day) and not has_stay(removed, vendor, place, day))
  }

  kept_groups = kept.group_by(stay => stay.key())
  removed_groups = removed.group_by(stay => stay.key())
  var stays = List<Stay>()
  for key, group in kept_groups {
    invariant every vendor: Text, place: Text, day: Day {
      has_stay(stays, vendor, place, day)
        == (not _rest.has((vendor, place))
          and has_stay(kept, vendor, place, day)
          and not has_stay(removed, vendor, place, day))
    }

    (own, others) = (spans_of(group), spans_of(removed_groups.get(key) else []))
    prove every day: Day { includes(own, day) == has_stay(kept, key.0, key.1, day) }
    prove every day: Day {
      includes(others, day) == has_stay(removed, key.0, key.1, day)
    }

    stays.append(group[0].during(days_only_in(own, others)))
  }

  stays.sorted_by(stay => (stay.span.from, stay.place.key))
}

// Returns a stay of the same vendor at the same place for each span.
fn Stay.during(self, spans: [Span]) -> List<Stay> {
  claim every vendor: Text, place: Text, day: Day {
    has_stay(result, vendor, place, day)
      == (@vendor.key == vendor and @place.key == place and includes(spans, day))
  }

  spans.map(span => Stay { ..self, span })
}

fn spans_of(stays: [Stay]) -> List<Span> {
  claim every day: Int {
    includes(result, day) == any stay in stays { stay.span.from <= day < stay.span.until }
  }

  stays.map(stay => stay.span)
}
