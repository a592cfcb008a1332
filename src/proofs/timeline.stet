// Why deriving one more condition keeps a timeline true to what the rules mean.
part of timeline

// Whether these are the condition's own starts, ends, renewals, pauses and lapse.
spec fn are_called_for(
  signals: Signals,
  condition: Condition,
  above: [Condition],
  events: [Event],
) -> Bool {
  signals.lapse == condition.lapse and every day: Day {
    signals.starts.has(day) == meaning.calls_for(:starts, condition, above, events, day)
      and signals.ends.has(day) == meaning.calls_for(:ends, condition, above, events, day)
      and signals.always_ends.has(day)
        == meaning.calls_for(:always_ends, condition, above, events, day)
      and signals.renewals.has(day) == meaning.calls_for(:renews, condition, above, events, day)
      and signals.is_paused(day) == meaning.is_paused(condition, above, events, day)
  }
}

proof fn lines_have_their_meaning(
  condition: Condition,
  above: [Condition],
  events: [Event],
  earlier: Timeline,
) {
  require follows(earlier, above, events)
  claim every clause in condition.clauses {
    every day: Day {
      applies(clause, day, events, earlier) == meaning.applies(clause, above, events, day)
    }
  }
}

proof fn periods_have_their_meaning(
  derived: Periods,
  signals: Signals,
  condition: Condition,
  above: [Condition],
  events: [Event],
) {
  require are_called_for(signals, condition, above, events)
  require every day: Int { derived.covers(day) == signals.holds(day) }
  require every period in derived.list { signals.explains_ending(period) }
  claim every day: Int {
    derived.covers(day) == (meaning.days_left(condition, above, events, day) is not none)
  } by {
    signals_have_their_meaning(signals, condition, above, events, day)
  }

  claim every day: Day {
    derived.lapses_on(day)
      == (derived.covers(day - 1)
        and not derived.covers(day)
        and not meaning.calls_for_an_end(condition, above, events, day))
  }
}

proof fn signals_have_their_meaning(
  signals: Signals,
  condition: Condition,
  above: [Condition],
  events: [Event],
  day: Int,
) {
  require are_called_for(signals, condition, above, events)
  claim signals.days_left(day) == meaning.days_left(condition, above, events, day)
  decreases max(day - calendar.first_day + 1, 0)

  if day >= calendar.first_day {
    signals_have_their_meaning(signals, condition, above, events, day - 1)
  }
}
