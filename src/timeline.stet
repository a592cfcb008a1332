// Applies the rules to one vendor's events.
part proofs/timeline

import ./calendar { Day }
import ./meaning
import ./names { Vendor }
import ./noted
import ./notes { Event, Note }
import ./periods { Cause, Period, Periods, Turn }
import ./rules { Clause, Condition, Guard, Rules, Trigger, Verb }
import ./signals { Signals }

// Each condition's periods, in the order of the rules.
pub type Timeline = Map<Text, Periods>

// Whether the timeline has just the days and the lapses that the rules mean.
pub spec fn follows(timeline: Timeline, conditions: [Condition], events: [Event]) -> Bool {
  (every name: Text {
    every day: Int {
      has_day(timeline, name, day) == meaning.holds(conditions, events, name, day)
    }
  })
    and every name: Text {
      every day: Day {
        has_lapse(timeline, name, day) == meaning.lapses(conditions, events, name, day)
      }
    }
}

pub spec fn has_day(timeline: Timeline, name: Str, day: Int) -> Bool {
  timeline.get(name) is some(held) and held.covers(day)
}

pub spec fn has_lapse(timeline: Timeline, name: Str, day: Int) -> Bool {
  timeline.get(name) is some(held) and held.lapses_on(day)
}

pub spec fn is_of(timeline: Timeline, rules: Rules, all: [Note], vendor: Vendor) -> Bool {
  follows(timeline, rules.conditions, noted.events(all, vendor))
}

pub fn of_vendor(rules: Rules, all: [Note], vendor: Vendor) -> Timeline {
  claim is_of(result, rules, all, vendor)

  own = notes.about(all, vendor)
  proof noted.other_vendors_are_ignored(rules, own, all, vendor)
  from_notes(rules, own)
}

// `own` has all of the notes about one vendor, and no others.
pub fn from_notes(rules: Rules, own: [Note]) -> Timeline {
  claim every vendor: Vendor {
    if every note in own { note.vendor.key == vendor.key } { is_of(result, rules, own, vendor) }
  }

  events = notes.events(own)
  prove every vendor: Vendor {
    if every note in own { note.vendor.key == vendor.key } {
      meaning.give_same_days(rules.conditions, events, noted.events(own, vendor))
    }
  } by {
    prove every name: Text {
      every day: Int {
        meaning.happened(events, name, day) == noted.stands(own, vendor, name, day)
      }
    }

    meaning.only_what_happened_matters(rules.conditions, events, noted.events(own, vendor))
  }

  derive(rules, events)
}

pub fn derive(rules: Rules, events: [Event]) -> Timeline {
  claim follows(result, rules.conditions, events)

  var timeline = Timeline()
  for at, condition in rules.conditions {
    invariant follows(timeline, rules.conditions[..at], events)

    signals = Signals {
      starts: days_of(:starts, condition, events, timeline),
      ends: days_of(:ends, condition, events, timeline),
      always_ends: days_of(:always_ends, condition, events, timeline),
      renewals: days_of(:renews, condition, events, timeline),
      pauses: condition.paused_by.map(name => periods_of(timeline, name)),
      lapse: condition.lapse,
    }

    spec above = rules.conditions[..at]
    proof lines_have_their_meaning(condition, above, events, timeline)
    prove are_called_for(signals, condition, above, events)
    derived = signals.derive()
    proof periods_have_their_meaning(derived, signals, condition, above, events)
    timeline[condition.name] = derived
  }

  timeline
}

pub fn periods_of(timeline: Timeline, condition: Str) -> read Periods {
  timeline.get(condition) else panic("a condition is derived before any that names it")
}

// Finds the days on which a clause with this verb applies. If a day has several causes,
// the first in the rules is kept.
fn days_of(
  verb: Verb,
  condition: Condition,
  events: [Event],
  earlier: Timeline,
) -> Map<Day, Cause> {
  claim every day: Day {
    result.has(day) == any clause in condition.clauses {
      clause.verb == verb and applies(clause, day, events, earlier)
    }
  }

  var days = Map<Day, Cause>()
  for clause in condition.clauses {
    if clause.verb == verb { add_days(edit days, clause, events, earlier) }
  }

  days
}

spec fn applies(clause: Clause, day: Day, events: [Event], earlier: Timeline) -> Bool {
  is_triggered(clause.trigger, day, events, earlier) and match clause.guard {
    some(guard) => has_day(earlier, guard.condition, day) == guard.must_hold
    none => true
  }
}

spec fn is_triggered(trigger: Trigger, day: Day, events: [Event], earlier: Timeline) -> Bool {
  match trigger {
    :event(name) => any event in events { event.name == name and event.day == day }
    :turn(condition, turn) => earlier.get(condition) is some(other) and any period in other.list {
      match turn {
        :starts => period.from == day
        :ends => period.until == day
        :lapses => period.until == day and period.ending is :lapsed(_)
      }
    }
  }
}

fn add_days(edit days: Map<Day, Cause>, clause: Clause, events: [Event], earlier: Timeline) {
  claim every day: Day {
    days.has(day) == ((old days).has(day) or applies(clause, day, events, earlier))
  }

  for (day, cause) in occurrences(clause.trigger, events, earlier) {
    if not days.has(day) and allows(clause.guard, day, earlier) { days[day] = cause }
  }
}

pub fn allows(guard: Guard?, day: Day, earlier: Timeline) -> Bool {
  needed = guard else return true
  periods_of(earlier, needed.condition).has(day) == needed.must_hold
}

fn occurrences(trigger: Trigger, events: [Event], earlier: Timeline) -> List<(Day, Cause)> {
  claim every day: Day {
    (any found in result { found.0 == day }) == is_triggered(trigger, day, events, earlier)
  }

  match trigger {
    :event(name) => events
      .filter(event => event.name == name)
      .map(event => (event.day, Cause.note(event.note_number, name)))
    :turn(condition, turn) => periods_of(earlier, condition).list
      .filter_map(period => day_of_turn(period, turn))
      .map(day => (day, Cause.turn(condition, turn)))
  }
}

fn day_of_turn(period: Period, turn: Turn) -> Day? {
  match turn {
    :starts => period.from
    :ends => Day.of(period.until)
    :lapses => if period.ending is :lapsed(_) { Day.of(period.until) } else { none }
  }
}
