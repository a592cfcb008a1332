// Harms that can't come to a vendor, whatever the rules and the notes say. These are about
// `Signals.holds`, which `Signals.derive` is proved to follow.
import ./calendar { Day }
import ./signals { Signals, term }

pub proof fn nothing_is_lost_without_a_reason(signals: Signals, day: Day) {
  require signals.holds(day - 1), not signals.holds(day)
  claim signals.ends.has(day) or (signals.lapse is not none and not signals.is_paused(day))

  if signals.lapse is none { outlasts_the_calendar(signals, day - 1) }
}

proof fn outlasts_the_calendar(signals: Signals, day: Int) {
  require signals.lapse is none
  claim if signals.days_left(day) is some(left) { day + left >= calendar.end - 1 }
  decreases max(day - calendar.first_day + 1, 0)

  if day >= calendar.first_day { outlasts_the_calendar(signals, day - 1) }
}

// Unless it's ended, a condition holds for at least the whole term after a start or a renewal.
pub proof fn nothing_lapses_early(signals: Signals, since: Day, day: Day) {
  require signals.starts.has(since) or (signals.renewals.has(since) and signals.holds(since))
  require since <= day < since + term(signals.lapse, since)
  require every between in since + 1..day + 1 { not signals.ends.has(between) }
  claim signals.days_left(day) is some(left)
    and day + left >= since + term(signals.lapse, since) - 1
  decreases day - since

  if since < day { nothing_lapses_early(signals, since, day - 1) }
}

pub proof fn nothing_holds_without_a_start(signals: Signals, day: Day) {
  require signals.holds(day), not signals.holds(day - 1)
  claim signals.starts.has(day)
}

// Whether, up to `last`, `after` has all the starts, renewals and pauses of `before`, and no more
// ends.
pub spec fn is_as_kind(after: Signals, before: Signals, last: Int) -> Bool {
  after.lapse == before.lapse and every day in calendar.first_day..min(last + 1, calendar.end) {
    (after.starts.has(day) or not before.starts.has(day))
      and (after.renewals.has(day) or not before.renewals.has(day))
      and (after.is_paused(day) or not before.is_paused(day))
      and (before.ends.has(day) or not after.ends.has(day))
  }
}

// An agreed absence or a sale never costs a day, and nor does anything that happens after that day.
pub proof fn good_news_never_costs_a_day(after: Signals, before: Signals, day: Int) {
  require is_as_kind(after, before, day)
  claim if before.days_left(day) is some(had) { after.days_left(day) is some(has) and has >= had }
  decreases max(day - calendar.first_day + 1, 0)

  if day >= calendar.first_day { good_news_never_costs_a_day(after, before, day - 1) }
}
