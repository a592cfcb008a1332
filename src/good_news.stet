// Rule 5 of NOTES.md: the conditions that one more note of an event can never cost a day. The
// command doesn't run this code, but the tests do, to show which rules it applies to.
import ./calendar { Day }
import ./fairness
import ./impact
import ./meaning { applies, days_left, happened, holds, lapses }
import ./names { Vendor }
import ./noted
import ./notes { Content, Event, Note, Notebook }
import ./rules { Clause, Condition, Rules }

// `untouched` names conditions that the event can't change, and `safe` names those to which it can
// at most add days.
pub data Reach { event: Text, untouched: Set<Text> = Set(), safe: Set<Text> = Set() }

pub fn Reach.fits(self, rules: Rules) -> Bool {
  rules.conditions.all(condition => @allows(condition))
}

fn Reach.allows(self, condition: Condition) -> Bool {
  (not @untouched.has(condition.name) or @leaves_alone(condition))
    and (not @safe.has(condition.name) or @only_helps(condition))
}

fn Reach.leaves_alone(self, condition: Condition) -> Bool {
  condition.paused_by.all(name => @untouched.has(name))
    and condition.clauses.all(clause => @never_adds(clause) and @never_stops(clause))
}

fn Reach.only_helps(self, condition: Condition) -> Bool {
  condition.paused_by.all(name => @safe.has(name)) and condition.clauses.all(clause => {
    match clause.verb {
      :ends | :always_ends => @never_adds(clause)
      :starts | :renews => @never_stops(clause)
    }
  })
}

// Whether the event can't make this line apply on a day that it wouldn't have.
fn Reach.never_adds(self, clause: Clause) -> Bool {
  clause.trigger != :event(@event) and @is_steady(clause, must_hold: false)
}

// Whether the event can't stop this line from applying on a day that it would have.
fn Reach.never_stops(self, clause: Clause) -> Bool { @is_steady(clause, must_hold: true) }

// A condition that gains days starts, ends or lapses on other days, so `when` can't name one. A
// guard can, if it's the kind that `must_hold` says.
fn Reach.is_steady(self, clause: Clause, must_hold: Bool) -> Bool {
  if clause.trigger is :turn(name, _) and not @untouched.has(name) { return false }
  guard = clause.guard else return true
  @untouched.has(guard.condition) or (@safe.has(guard.condition) and guard.must_hold == must_hold)
}

// A correction isn't one more note of its event, since it takes one away too.
pub spec fn is_one_more(content: Content, event: Str) -> Bool {
  content is :tells(told) and told.event == event and told.corrects is none
}

// `more` has the notes of `fewer` and any number of others that tell of the event, on any days.
pub proof fn no_day_is_lost(
  rules: Rules,
  reach: Reach,
  fewer: [Note],
  more: [Note],
  vendor: Vendor,
) {
  require reach.fits(rules)
  require every note in fewer { more.has(note) }
  require every note in more { fewer.has(note) or is_one_more(note.content, reach.event) }

  claim every name in reach.safe {
    every day: Day {
      if noted.holds(rules, fewer, vendor, name, day) {
        noted.holds(rules, more, vendor, name, day)
      }
    }
  }

  prove every name: Text {
    every day: Int {
      if noted.stands(fewer, vendor, name, day) { noted.stands(more, vendor, name, day) }
    }
  }

  prove every name: Text {
    every day: Int {
      if name != reach.event and noted.stands(more, vendor, name, day) {
        noted.stands(fewer, vendor, name, day)
      }
    }
  }

  reach_is_kept(reach, rules.conditions, noted.events(fewer, vendor), noted.events(more, vendor))
}

// So staff are never shown a loss of such a condition when the event is noted.
pub proof fn no_loss_is_shown(
  rules: Rules,
  reach: Reach,
  book: Notebook,
  number: Int,
  condition: Condition,
  day: Day,
) {
  require reach.fits(rules), rules.conditions.has(condition), reach.safe.has(condition.name)
  require 1 <= number <= book.notes.size
  require is_one_more(book.notes[number - 1].content, reach.event)
  claim if impact.of_note(rules, book, number) returns effect {
    not impact.shows_loss(effect.changes, condition.name, day)
  }

  no_day_is_lost(
    rules,
    reach,
    book.notes[..number - 1],
    book.notes[..number],
    book.notes[number - 1].vendor,
  )
}

spec fn Reach.is_all_that_differs(self, before: [Event], after: [Event]) -> Bool {
  every name: Text {
    every day: Int {
      happened(after, name, day) == happened(before, name, day)
        or (name == @event and happened(after, name, day))
    }
  }
}

spec fn Reach.is_kept(self, conditions: [Condition], before: [Event], after: [Event]) -> Bool {
  (every name: Text {
    every day: Int {
      if @untouched.has(name) {
        holds(conditions, after, name, day) == holds(conditions, before, name, day)
          and lapses(conditions, after, name, day) == lapses(conditions, before, name, day)
      }
    }
  })
    and every name: Text {
      every day: Int {
        if @safe.has(name) and holds(conditions, before, name, day) {
          holds(conditions, after, name, day)
        }
      }
    }
}

proof fn reach_is_kept(reach: Reach, conditions: [Condition], before: [Event], after: [Event]) {
  require reach.is_all_that_differs(before, after)
  require every condition in conditions { reach.allows(condition) }
  claim reach.is_kept(conditions, before, after)
  decreases conditions.size

  if conditions.last() is some(last) {
    above = conditions[..conditions.size - 1]
    reach_is_kept(reach, above, before, after)
    prove every day: Int {
      if reach.safe.has(last.name) and days_left(last, above, before, day) is not none {
        days_left(last, above, after, day) is not none
      }
    } by {
      lines_keep_to_reach(reach, last, above, before, after)
      fairness.good_news_never_costs_a_day(last, above, after, before, day)
    }

    prove every day: Int {
      if reach.untouched.has(last.name) {
        days_left(last, above, before, day) == days_left(last, above, after, day)
          and meaning.calls_for_an_end(last, above, before, day)
            == meaning.calls_for_an_end(last, above, after, day)
      }
    } by {
      lines_keep_to_reach(reach, last, above, before, after)
      fairness.good_news_never_costs_a_day(last, above, after, before, day)
      fairness.good_news_never_costs_a_day(last, above, before, after, day)
    }
  }
}

proof fn lines_keep_to_reach(
  reach: Reach,
  condition: Condition,
  above: [Condition],
  before: [Event],
  after: [Event],
) {
  require reach.is_all_that_differs(before, after), reach.is_kept(above, before, after)
  claim every clause in condition.clauses {
    every day: Int {
      if reach.never_adds(clause) and applies(clause, above, after, day) {
        applies(clause, above, before, day)
      }
    }
  }

  claim every clause in condition.clauses {
    every day: Int {
      if reach.never_stops(clause) and applies(clause, above, before, day) {
        applies(clause, above, after, day)
      }
    }
  }
}
