// Why a stay from each naming gives just the places that the rules mean.
part of places

// Whether a place that was named on `since` is still had on `day`.
spec fn lasts_to(day: Int, since: Int, namings: [Naming], held: Periods) -> Bool {
  (any period in held.list { period.from <= since <= day < period.until })
    and not any later in namings { since < later.day <= day }
}

spec fn are_given(namings: [Naming], rules: Rules, events: [Event]) -> Bool {
  every place: Text, day: Int {
    meaning.is_given(rules, events, place, day)
      == any naming in namings { naming.place.key == place and naming.day == day }
  }
}

proof fn namings_have_their_meaning(
  namings: [Naming],
  rules: Rules,
  condition: Condition,
  events: [Event],
  derived: Timeline,
) {
  require rules.placed() == condition, timeline.follows(derived, rules.conditions, events)
  require every naming: Naming {
    namings.has(naming) == any event in events { is_naming(naming, event, condition, derived) }
  }

  claim are_given(namings, rules, events)

  prove every event in events {
    if event.place is some(place) {
      naming = Naming { day: event.day, place }
      namings.has(naming) or not is_naming(naming, event, condition, derived)
    }
  }
}

spec fn is_naming(naming: Naming, event: Event, condition: Condition, derived: Timeline) -> Bool {
  event.place == naming.place and event.day == naming.day and any clause in condition.clauses {
    clause.verb is :starts and clause.trigger == :event(event.name) and match clause.guard {
      some(guard) => timeline.has_day(derived, guard.condition, event.day) == guard.must_hold
      none => true
    }
  }
}

proof fn places_have_their_meaning(
  namings: [Naming],
  held: Periods,
  rules: Rules,
  events: [Event],
) {
  require are_given(namings, rules, events)
  require every day: Int { held.covers(day) == meaning.holds_placed(rules, events, day) }
  claim every place: Text, day: Int {
    meaning.has_place(rules, events, place, day) == any naming in namings {
      naming.place.key == place and lasts_to(day, naming.day, namings, held)
    }
  } by {
    place_has_its_meaning(namings, held, rules, events, place, day)
  }
}

proof fn place_has_its_meaning(
  namings: [Naming],
  held: Periods,
  rules: Rules,
  events: [Event],
  place: Str,
  day: Int,
) {
  require are_given(namings, rules, events)
  require every on: Int { held.covers(on) == meaning.holds_placed(rules, events, on) }
  claim meaning.has_place(rules, events, place, day) == any naming in namings {
    naming.place.key == place and lasts_to(day, naming.day, namings, held)
  }

  decreases max(day - calendar.first_day + 1, 0)

  if day >= calendar.first_day {
    place_has_its_meaning(namings, held, rules, events, place, day - 1)
    prove every naming in namings {
      meaning.is_given(rules, events, naming.place.key, naming.day)
    }

    prove every since: Int {
      lasts_to(day, since, namings, held)
        == (held.covers(day)
          and (since == day
            or (lasts_to(day - 1, since, namings, held)
              and not any later in namings { later.day == day })))
    }
  }
}

spec fn are_own(events: [Event], all: [Note], vendor: Vendor) -> Bool {
  own = all.filter(note => note.vendor.key == vendor.key)
  every event: Event { events.has(event) == notes.tells_of(own, event) }
}

proof fn own_events_are_enough(rules: Rules, events: [Event], all: [Note], vendor: Vendor) {
  require are_own(events, all, vendor)
  claim every who: Vendor {
    if who.key == vendor.key {
      meaning.give_same_places(rules, events, noted.events(all, who))
    }
  } by {
    prove every event: Event { events.has(event) == noted.events(all, who).has(event) }
    meaning.only_what_was_named_matters(rules, events, noted.events(all, who))
  }
}
