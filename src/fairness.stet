// Harms that can't come to a vendor, whatever the rules and the notes say. These are about
// `meaning.holds`, which every timeline is proved to follow.
import ./calendar { Day }
import ./meaning { calls_for, calls_for_an_end, days_left, holds, is_paused }
import ./notes { Event }
import ./rules { Clause, Condition, Rules }
import ./signals { term }

pub proof fn nothing_is_lost_without_a_reason(rules: Rules, events: [Event], at: Int, day: Day) {
  require 0 <= at < rules.conditions.size

  spec condition = rules.conditions[at]
  spec above = rules.conditions[..at]

  require holds(rules.conditions, events, condition.name, day - 1)
  require not holds(rules.conditions, events, condition.name, day)

  claim calls_for_an_end(condition, above, events, day)
    or (condition.lapse is not none and not is_paused(condition, above, events, day))

  meaning.name_means_its_lines(rules, events, at, day)
  if condition.lapse is none { outlasts_the_calendar(condition, above, events, day - 1) }
}

proof fn outlasts_the_calendar(
  condition: Condition,
  above: [Condition],
  events: [Event],
  day: Int,
) {
  require condition.lapse is none
  claim if days_left(condition, above, events, day) is some(left) { day + left >= calendar.end - 1 }
  decreases max(day - calendar.first_day + 1, 0)

  if day >= calendar.first_day { outlasts_the_calendar(condition, above, events, day - 1) }
}

// Unless it's ended, a condition holds for at least the whole term after a start or a renewal.
pub proof fn nothing_lapses_early(rules: Rules, events: [Event], at: Int, since: Day, day: Day) {
  require 0 <= at < rules.conditions.size

  spec condition = rules.conditions[at]
  spec above = rules.conditions[..at]

  require calls_for(:starts, condition, above, events, since)
    or (calls_for(:renews, condition, above, events, since)
      and holds(rules.conditions, events, condition.name, since))
  require not calls_for(:always_ends, condition, above, events, since)
  require since <= day < since + term(condition.lapse, since)
  require every between in since + 1..day + 1 {
    not calls_for_an_end(condition, above, events, between)
  }

  claim holds(rules.conditions, events, condition.name, day)
  claim days_left(condition, above, events, day) is some(left)
    and day + left >= since + term(condition.lapse, since) - 1

  decreases day - since

  meaning.name_means_its_lines(rules, events, at, day)
  if since < day { nothing_lapses_early(rules, events, at, since, day - 1) }
}

pub proof fn nothing_holds_without_a_start(rules: Rules, events: [Event], at: Int, day: Day) {
  require 0 <= at < rules.conditions.size

  spec condition = rules.conditions[at]

  require holds(rules.conditions, events, condition.name, day)
  require not holds(rules.conditions, events, condition.name, day - 1)

  claim calls_for(:starts, condition, rules.conditions[..at], events, day)
}

// Nothing else that's noted, and no other line, can get round an `always ends` line.
pub proof fn nothing_holds_on_an_always_end(
  rules: Rules,
  events: [Event],
  at: Int,
  clause: Clause,
  day: Day,
) {
  require 0 <= at < rules.conditions.size

  spec condition = rules.conditions[at]

  require condition.clauses.has(clause), clause.verb is :always_ends
  require meaning.applies(clause, rules.conditions[..at], events, day)

  claim not holds(rules.conditions, events, condition.name, day)
  claim not meaning.lapses(rules.conditions, events, condition.name, day)
}

// Whether, up to `last`, `after` gives the condition all the starts, renewals and pauses that
// `before` does, and no more ends.
pub spec fn is_as_kind(
  condition: Condition,
  above: [Condition],
  after: [Event],
  before: [Event],
  last: Int,
) -> Bool {
  every day in calendar.first_day..min(last + 1, calendar.end) {
    (calls_for(:starts, condition, above, after, day)
        or not calls_for(:starts, condition, above, before, day))
      and (calls_for(:renews, condition, above, after, day)
        or not calls_for(:renews, condition, above, before, day))
      and (is_paused(condition, above, after, day) or not is_paused(condition, above, before, day))
      and (calls_for(:ends, condition, above, before, day)
        or not calls_for(:ends, condition, above, after, day))
      and (calls_for(:always_ends, condition, above, before, day)
        or not calls_for(:always_ends, condition, above, after, day))
  }
}

// More starts, renewals or pauses never cost a condition a day, and nor does anything that happens
// after that day.
pub proof fn good_news_never_costs_a_day(
  condition: Condition,
  above: [Condition],
  after: [Event],
  before: [Event],
  day: Int,
) {
  require is_as_kind(condition, above, after, before, day)
  claim if days_left(condition, above, before, day) is some(had) {
    days_left(condition, above, after, day) is some(has) and has >= had
  }

  decreases max(day - calendar.first_day + 1, 0)

  if day >= calendar.first_day {
    good_news_never_costs_a_day(condition, above, after, before, day - 1)
  }
}
