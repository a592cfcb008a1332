// Derives one condition's periods from the days on which something bears on it.
import ./calendar { Day, DayOrEnd, Length }
import ./periods { Cause, Ending, Period, Periods }

pub data Signals {
  starts: Map<Day, Cause> = Map(),
  ends: Map<Day, Cause> = Map(),
  always_ends: Map<Day, Cause> = Map(),
  renewals: Map<Day, Cause> = Map(),
  pauses: List<Periods> = [],
  lapse: Length? = none,
}

// How many days a start or a renewal on this day is good for.
pub fn term(lapse: Length?, day: Day) -> Int {
  claim 1 <= result <= calendar.end - day
  claim if lapse is some(length) { result == length.days_from(day) }

  if lapse is some(length) { length.days_from(day) } else { calendar.end - day }
}

pub spec fn Signals.is_paused(self, day: Int) -> Bool {
  any pause in @pauses { pause.covers(day) }
}

// What the signals mean, one day at a time. This is none if the condition doesn't hold on `day`,
// and otherwise the number of later days that it has before it lapses.
pub spec fn Signals.days_left(self, day: Int) -> Int? {
  claim if result is some(left) { left >= 0 }
  decreases max(day - calendar.first_day + 1, 0)

  if day < calendar.first_day or day >= calendar.end { return none }
  if @always_ends.has(day) { return none }
  yesterday = @days_left(day - 1)
  left = if @starts.has(day) {
    max(yesterday else 0, term(@lapse, day))
  } else if @ends.has(day) {
    return none
  } else if @renewals.has(day) {
    max(try yesterday, term(@lapse, day))
  } else {
    try yesterday
  }

  if @is_paused(day) { left } else if left > 0 { left - 1 } else { none }
}

pub spec fn Signals.holds(self, day: Int) -> Bool { @days_left(day) is not none }

// Other conditions can start or end `when` this one `lapses`, so the kind of ending matters. If
// both kinds of end fall on one day, the cause is that of `always ends`.
pub spec fn Signals.explains_ending(self, period: Period) -> Bool {
  match period.ending {
    :open => period.until == calendar.end
    :ended(cause) => period.until < calendar.end
      and (@always_ends.get(period.until) else @ends.get(period.until)) == cause
    :lapsed(_) => period.until < calendar.end
      and not @ends.has(period.until)
      and not @always_ends.has(period.until)
  }
}

// A period that hasn't ended yet.
data Running { from: Day, started_by: Cause, counted_from: Day, left: Int }

fn Running.stop(self, until: DayOrEnd, ending: Ending) -> Period {
  Period { from: @from, until, started_by: @started_by, ending }
}

// A renewal never shortens the time that's left, as a short month after a long pause could.
fn Running.renew(edit self, day: Day, lapse: Length?) {
  fresh = term(lapse, day)
  if fresh >= @left { (@left, @counted_from) = (fresh, day) }
}

pub fn Signals.derive(self) -> Periods {
  claim every day: Int { result.covers(day) == @holds(day) }
  claim every period in result.list { @explains_ending(period) }

  var done = Periods.new(), running: Running? = none
  days = @marked_days()
  proof only_time_passes(self, calendar.first_day - 1, day_at(days, 0) - 1)
  for at, day in days {
    invariant is_derived_until(self, day_at(days, at), done, running)

    next: DayOrEnd = days.get(at + 1) else calendar.end
    @advance(day, next, edit done, edit running)
  }

  if running is some(current) { done.add(current.stop(calendar.end, :open)) }

  done
}

// Acts on the signals of `day`, and then lets the time pass until `next`.
fn Signals.advance(self, day: Day, next: DayOrEnd, edit done: Periods, edit running: Running?) {
  proved require day < next, every between in day + 1..next { not @is_marked(between) }
  proved require is_derived_until(self, day, done, running)
  claim is_derived_until(self, next, done, running)

  proof only_time_passes(self, day, next - 1)
  if @always_ends.get(day) is some(cause) {
    if running.take() is some(current) { done.add(current.stop(day, :ended(cause))) }
    return
  }

  if running is none and @starts.get(day) is some(cause) {
    running = Running { from: day, started_by: cause, counted_from: day, left: 0 }
  }

  var current = running.take() else return
  if not @starts.has(day) and @ends.get(day) is some(cause) {
    return done.add(current.stop(day, :ended(cause)))
  }

  if @starts.has(day) or @renewals.has(day) { current.renew(day, @lapse) }

  counted = if @pauses.any(pause => pause.has(day)) { 0 } else { next - day }
  if current.left < counted {
    return done.add(current.stop(day + current.left, :lapsed(current.counted_from)))
  }

  current.left -= counted
  running = current
}

// Whether `done` and `running` say exactly what held before the day `next`.
spec fn is_derived_until(signals: Signals, next: Int, done: Periods, running: Running?) -> Bool {
  unsettled_from: Int = running?.from else next
  agrees_on_last_day = match running {
    some(current) => current.from < next and signals.days_left(next - 1) == current.left
    none => not signals.holds(next - 1)
  }

  agrees_on_last_day
    and (every period in done.list {
      period.until < unsettled_from and signals.explains_ending(period)
    })
    and every day: Int {
      if day < next {
        signals.holds(day) == (done.covers(day) or day >= unsettled_from)
      }
    }
}

// Whether there's a signal on this day, or a pause begins or is over.
spec fn Signals.is_marked(self, day: Int) -> Bool {
  calendar.first_day <= day < calendar.end
    and (@starts.has(day)
      or @ends.has(day)
      or @always_ends.has(day)
      or @renewals.has(day)
      or @is_paused(day) != @is_paused(day - 1))
}

spec fn Signals.are_marks(self, days: [Day]) -> Bool {
  (every i in 0..days.size {
    every j in i + 1..days.size { days[i] < days[j] }
  })
    and every day: Day {
      if @is_marked(day) { days.has(day) }
    }
}

fn Signals.marked_days(self) -> List<Day> {
  claim @are_marks(result)

  var days = @starts.keys() + @ends.keys() + @always_ends.keys() + @renewals.keys()
  for at, pause in @pauses {
    invariant every day: Day {
      if @starts.has(day) or @ends.has(day) or @always_ends.has(day) or @renewals.has(day) {
        days.has(day)
      }
    }

    invariant every day: Day {
      every i in 0..at {
        if @pauses[i].covers(day) != @pauses[i].covers(day - 1) { days.has(day) }
      }
    }

    days.append(pause.edges())
  }

  days.sort()
  days.dedup()
  days
}

spec fn day_at(days: [Day], at: Int) -> Int {
  if 0 <= at < days.size { days[at] } else { calendar.end }
}

// Over days that aren't marked, the time left either stands still or runs down.
proof fn only_time_passes(signals: Signals, first: Int, last: Int) {
  require calendar.first_day - 1 <= first <= last < calendar.end
  require every day in first + 1..last + 1 { not signals.is_marked(day) }
  claim signals.is_paused(last) == signals.is_paused(first)
  claim every day in first..last + 1 {
    counted = if signals.is_paused(first) { 0 } else { day - first }
    if signals.days_left(first) is some(left) and left >= counted {
      signals.days_left(day) == left - counted
    } else {
      not signals.holds(day)
    }
  }

  decreases last - first

  if first < last { only_time_passes(signals, first, last - 1) }
}
