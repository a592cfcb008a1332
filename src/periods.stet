// The periods in which one condition held for one vendor.
import ./calendar { Day, DayOrEnd }
import ./difference { Span, includes }

// What a condition can do on a day. A lapse is one way of ending.
pub type Turn = starts | ends | lapses

// Why a period started or ended.
pub type Cause = note(number: Int, event: Text) | turn(condition: Text, turn: Turn)

pub type Ending = open | ended(Cause) | lapsed(counted_from: Day)

// The condition holds on `from`, and `until` is the first day on which it no longer does.
pub data Period { from: Day, until: DayOrEnd, started_by: Cause, ending: Ending } where from < until

pub type Periods { pub readonly list: List<Period> = [] }
  // Periods are in order, and never overlap or touch.
  claim every i in 0..@list.size {
    every j in i + 1..@list.size { @list[i].until < @list[j].from }
  }

pub fn Periods.new() -> Periods { Periods {} }

pub spec fn Periods.covers(self, day: Int) -> Bool {
  any period in @list { period.from <= day < period.until }
}

pub spec fn Periods.lapses_on(self, day: Int) -> Bool {
  any period in @list { period.until == day and period.ending is :lapsed(_) }
}

pub fn Periods.add(edit self, take period: Period) {
  proved require every earlier in @list { earlier.until < period.from }
  claim @list == old @list + [old period]
  claim every day: Int {
    @covers(day) == ((old self).covers(day) or (old period).from <= day < (old period).until)
  }

  @list.push(period)
}

// Returns the period that includes `day`.
pub fn Periods.on(self, day: Day) -> read Period? {
  claim (result is not none) == @covers(day)
  claim if result is some(period) { @list.has(period) and period.from <= day < period.until }

  period = try @last_started(day)
  if day < period.until { period } else { none }
}

// Returns the last period that started on or before `day`, even if it has ended.
fn Periods.last_started(self, day: Day) -> read Period? {
  @list.get(@list.partition_point(period => period.from <= day) - 1)
}

pub fn Periods.has(self, day: Day) -> Bool {
  claim result == @covers(day)

  @on(day) is not none
}

pub fn Periods.spans(self) -> List<Span> {
  claim every day: Int { includes(result, day) == @covers(day) }

  @list.map(period => Span { from: period.from, until: period.until })
}

// Returns the days on which a period starts or ends.
pub fn Periods.edges(self) -> List<Day> {
  claim every day: Day { result.has(day) == (@covers(day) != @covers(day - 1)) }

  var days = List<Day>()
  for period in @list {
    days.push(period.from)
    if period.until < calendar.end { days.push(period.until) }
  }

  days
}
