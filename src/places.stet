// Works out who has which place, from the periods of the condition that has one.
import ./calendar { Day, DayOrEnd }
import ./difference { Span, days_only_in }
import ./notes { Event, Note, Place, Vendor }
import ./periods { Periods }
import ./rules { Condition, Rules }
import ./timeline { Timeline, periods_of }

// Days on which a vendor has a place.
pub data Stay { vendor: Vendor, place: Place, span: Span }

fn Stay.key(self) -> (Text, Text) { (@vendor.key, @place.key) }

// Returns the vendor's unbroken stays, by first day and then place.
pub fn of_vendor(rules: Rules, all: [Note], vendor: Vendor) -> List<Stay> {
  condition = rules.placed() else return []
  events = notes.events(notes.about(all, vendor))
  derived = timeline.derive(rules, events)
  namings = events.filter_map(event => naming_by(event, condition, derived))
  only_in(stays_from(namings, periods_of(derived, condition.name), vendor), [])
}

// Returns every vendor's unbroken stays, with each vendor as their first note spells them.
pub fn of_all(rules: Rules, all: [Note]) -> List<Stay> {
  var stays = List<Stay>()
  for _, own in all.group_by(note => note.vendor.key) {
    stays.append(of_vendor(rules, own, own[0].vendor))
  }

  stays
}

// A start that applied, and named a place.
data Naming { day: Day, place: Place }

fn naming_by(event: Event, condition: Condition, derived: Timeline) -> Naming? {
  place = try event.place
  applies = condition.clauses.any(clause => {
    clause.starts_on(event.name) and timeline.allows(clause.guard, event.day, derived)
  })

  if applies { Naming { day: event.day, place } } else { none }
}

// Each naming gives its place until the period ends, or a later day has a naming.
fn stays_from(namings: [Naming], held: Periods, vendor: Vendor) -> List<Stay> {
  days = namings.map(naming => naming.day).sorted()
  var stays = List<Stay>()
  for naming in namings {
    period = held.on(naming.day) else continue
    until = min(period.until, first_after(naming.day, days))
    stays.push(Stay { vendor, place: naming.place, span: Span { from: naming.day, until } })
  }

  stays
}

fn first_after(day: Day, sorted_days: [Day]) -> DayOrEnd {
  sorted_days.get(sorted_days.partition_point(each => each <= day)) else calendar.end
}

// Returns what `kept` has and `removed` doesn't, as unbroken stays by first day and then place.
pub fn only_in(kept: [Stay], removed: [Stay]) -> List<Stay> {
  removed_groups = removed.group_by(stay => stay.key())
  var stays = List<Stay>()
  for key, group in kept.group_by(stay => stay.key()) {
    for span in days_only_in(spans_of(group), spans_of(removed_groups.get(key) else [])) {
      stays.push(Stay { ..group[0], span })
    }
  }

  stays.sorted_by(stay => (stay.span.from, stay.place.key))
}

fn spans_of(stays: [Stay]) -> List<Span> { stays.map(stay => stay.span) }
