// What the rules mean for one vendor's events, a day at a time. This is README.md's table of lines,
// written for claims to use. It's never run, and shares only the length of a term with the code.
import ./calendar
import ./notes { Event }
import ./rules { Clause, Condition, Rules, Verb }
import ./signals { term }

// Whether the condition with this name holds on `day`.
pub spec fn holds(conditions: [Condition], events: [Event], name: Str, day: Int) -> Bool {
  decreases (conditions.size, 0, 0)

  last = conditions.last() else return false
  above = conditions[..conditions.size - 1]
  if last.name != name { return holds(above, events, name, day) }

  days_left(last, above, events, day) is not none
}

// Whether it stops holding on `day`, though none of its lines ends it.
pub spec fn lapses(conditions: [Condition], events: [Event], name: Str, day: Int) -> Bool {
  decreases (conditions.size, 0, 0)

  last = conditions.last() else return false
  above = conditions[..conditions.size - 1]
  if last.name != name { return lapses(above, events, name, day) }

  day < calendar.end
    and days_left(last, above, events, day - 1) is not none
    and days_left(last, above, events, day) is none
    and not calls_for_an_end(last, above, events, day)
}

// This is none if the condition doesn't hold on `day`, and otherwise the number of later days that
// it has before it lapses.
pub spec fn days_left(condition: Condition, above: [Condition], events: [Event], day: Int) -> Int? {
  claim if result is some(left) { left >= 0 }
  decreases (above.size, 3, max(day - calendar.first_day + 1, 0))

  if day < calendar.first_day or day >= calendar.end { return none }
  if calls_for(:always_ends, condition, above, events, day) { return none }
  yesterday = days_left(condition, above, events, day - 1)
  left = if calls_for(:starts, condition, above, events, day) {
    max(yesterday else 0, term(condition.lapse, day))
  } else if calls_for(:ends, condition, above, events, day) {
    return none
  } else if calls_for(:renews, condition, above, events, day) {
    max(try yesterday, term(condition.lapse, day))
  } else {
    try yesterday
  }

  if is_paused(condition, above, events, day) { left } else if left > 0 { left - 1 } else { none }
}

pub spec fn is_paused(condition: Condition, above: [Condition], events: [Event], day: Int) -> Bool {
  decreases (above.size, 1, 0)

  any name in condition.paused_by { holds(above, events, name, day) }
}

// Whether an `ends` line applies, with or without `always`.
pub spec fn calls_for_an_end(
  condition: Condition,
  above: [Condition],
  events: [Event],
  day: Int,
) -> Bool {
  decreases (above.size, 3, 0)

  calls_for(:ends, condition, above, events, day)
    or calls_for(:always_ends, condition, above, events, day)
}

pub spec fn calls_for(
  verb: Verb,
  condition: Condition,
  above: [Condition],
  events: [Event],
  day: Int,
) -> Bool {
  decreases (above.size, 2, 0)

  any clause in condition.clauses { clause.verb == verb and applies(clause, above, events, day) }
}

pub spec fn applies(clause: Clause, above: [Condition], events: [Event], day: Int) -> Bool {
  decreases (above.size, 1, 0)

  is_triggered = match clause.trigger {
    :event(name) => happened(events, name, day)
    :turn(name, :starts) =>
      holds(above, events, name, day) and not holds(above, events, name, day - 1)
    :turn(name, :ends) =>
      holds(above, events, name, day - 1) and not holds(above, events, name, day)
    :turn(name, :lapses) => lapses(above, events, name, day)
  }

  is_triggered and match clause.guard {
    some(guard) => holds(above, events, guard.condition, day) == guard.must_hold
    none => true
  }
}

// So a line that's refused because it "can never apply" really couldn't have.
pub proof fn contradictions_never_apply(
  clause: Clause,
  above: [Condition],
  events: [Event],
  day: Int,
) {
  require clause.contradicts_itself()
  claim not applies(clause, above, events, day)
  decreases above.size

  if above.size > 0 {
    contradictions_never_apply(clause, above[..above.size - 1], events, day)
  }
}

pub spec fn happened(events: [Event], name: Str, day: Int) -> Bool {
  any event in events { event.name == name and event.day == day }
}

// A condition's name stands for its own lines, read with the conditions above it.
pub proof fn name_means_its_lines(rules: Rules, events: [Event], at: Int, day: Int) {
  require 0 <= at < rules.conditions.size
  claim holds(rules.conditions, events, rules.conditions[at].name, day)
    == (days_left(rules.conditions[at], rules.conditions[..at], events, day) is not none)
}

// So each line sees the conditions above it just as they are in the finished timeline.
pub proof fn conditions_below_change_nothing(
  rules: Rules,
  events: [Event],
  at: Int,
  count: Int,
  day: Int,
) {
  require 0 <= at < count <= rules.conditions.size

  spec name = rules.conditions[at].name
  claim holds(rules.conditions[..count], events, name, day)
    == holds(rules.conditions[..at + 1], events, name, day)
  claim lapses(rules.conditions[..count], events, name, day)
    == lapses(rules.conditions[..at + 1], events, name, day)

  decreases count

  if at + 1 < count {
    conditions_below_change_nothing(rules, events, at, count - 1, day)
  }
}

pub spec fn give_same_days(conditions: [Condition], a: [Event], b: [Event]) -> Bool {
  every name: Text {
    every day: Int {
      holds(conditions, a, name, day) == holds(conditions, b, name, day)
        and lapses(conditions, a, name, day) == lapses(conditions, b, name, day)
    }
  }
}

pub spec fn tell_the_same(a: [Event], b: [Event]) -> Bool {
  every name: Text {
    every day: Int { happened(a, name, day) == happened(b, name, day) }
  }
}

// The order of the events, their notes' numbers and any repeats make no difference to the days.
pub proof fn only_what_happened_matters(conditions: [Condition], a: [Event], b: [Event]) {
  require tell_the_same(a, b)
  claim give_same_days(conditions, a, b)
  decreases conditions.size

  if conditions.last() is some(last) {
    above = conditions[..conditions.size - 1]
    only_what_happened_matters(above, a, b)
    prove every day: Int {
      days_left(last, above, a, day) == days_left(last, above, b, day)
    } by {
      same_days_left(last, above, a, b, day)
    }
  }
}

proof fn same_days_left(
  condition: Condition,
  above: [Condition],
  a: [Event],
  b: [Event],
  day: Int,
) {
  require tell_the_same(a, b), give_same_days(above, a, b)
  claim days_left(condition, above, a, day) == days_left(condition, above, b, day)
  decreases max(day - calendar.first_day + 1, 0)

  if day >= calendar.first_day { same_days_left(condition, above, a, b, day - 1) }
}

// Whether the vendor has the place with this key on `day`.
pub spec fn has_place(rules: Rules, events: [Event], place: Str, day: Int) -> Bool {
  claim if result {
    any event in events { event.place?.key == place and event.day <= day }
  }

  decreases max(day - calendar.first_day + 1, 0)

  if day < calendar.first_day or not holds_placed(rules, events, day) { return false }

  if any other: Text { is_given(rules, events, other, day) } {
    is_given(rules, events, place, day)
  } else {
    has_place(rules, events, place, day - 1)
  }
}

// Whether the condition that has a place holds on `day`.
pub spec fn holds_placed(rules: Rules, events: [Event], day: Int) -> Bool {
  rules.placed() is some(condition) and holds(rules.conditions, events, condition.name, day)
}

// Whether a start that names the place applies on `day`.
pub spec fn is_given(rules: Rules, events: [Event], place: Str, day: Int) -> Bool {
  rules.placed() is some(condition) and any clause in condition.clauses {
    clause.verb is :starts
      and clause.trigger is :event(name)
      and happened_at(events, name, place, day)
      and applies(clause, rules.conditions, events, day)
  }
}

pub spec fn happened_at(events: [Event], name: Str, place: Str, day: Int) -> Bool {
  any event in events {
    event.name == name and event.day == day and event.place?.key == place
  }
}

pub spec fn name_the_same(a: [Event], b: [Event]) -> Bool {
  every name: Text, place: Text, day: Int {
    happened_at(a, name, place, day) == happened_at(b, name, place, day)
  }
}

pub spec fn give_same_places(rules: Rules, a: [Event], b: [Event]) -> Bool {
  every place: Text, day: Int {
    has_place(rules, a, place, day) == has_place(rules, b, place, day)
  }
}

// The order of the events, any repeats and the places' spellings make no difference to the places.
pub proof fn only_what_was_named_matters(rules: Rules, a: [Event], b: [Event]) {
  require tell_the_same(a, b), name_the_same(a, b)
  claim give_same_places(rules, a, b)

  only_what_happened_matters(rules.conditions, a, b)
  prove every place: Text, day: Int {
    is_given(rules, a, place, day) == is_given(rules, b, place, day)
  }
}
