// Compares two sets of days, such as two versions of a condition's periods.
import ./calendar { Day, DayOrEnd }

// A run of days, which doesn't include `until`.
pub data Span { from: Day, until: DayOrEnd } where from < until

// Returns each unbroken run of the days that are in `kept` and not in `removed`. The spans that are
// given may touch or overlap, and be in any order.
pub fn days_only_in(kept: [Span], removed: [Span]) -> List<Span> {
  claim every day: Day {
    includes(result, day) == (includes(kept, day) and not includes(removed, day))
  }

  Runs.of(kept).without(Runs.of(removed))
}

type Runs { list: List<Span> }
  claim are_apart(@list)

// Whether the spans are in order, and never overlap or touch.
spec fn are_apart(spans: [Span]) -> Bool {
  every i in 0..spans.size {
    every j in i + 1..spans.size { spans[i].until < spans[j].from }
  }
}

fn Runs.of(spans: [Span]) -> Runs {
  claim every day: Int { result.covers(day) == includes(spans, day) }

  sorted = spans.sorted_by(each => each.from)
  var list = List<Span>()
  for at, span in sorted {
    invariant every run in list {
      every i in at..sorted.size { run.from <= sorted[i].from }
    }

    invariant every day: Int { includes(list, day) == includes(sorted[..at], day) }

    if edit list.last() is some(last) and span.from <= last.until {
      last.until = max(last.until, span.until)
    } else {
      list.push(span)
    }
  }

  Runs { list }
}

spec fn Runs.covers(self, day: Int) -> Bool { includes(@list, day) }

fn Runs.has(self, day: Day) -> Bool {
  claim result == @covers(day)

  @list.get(@list.partition_point(run => run.from <= day) - 1) is some(run) and day < run.until
}

// Returns the days on which a run starts or is over.
fn Runs.edges(self) -> List<Day> {
  claim every day: Day { result.has(day) == (@covers(day) != @covers(day - 1)) }

  var days = List<Day>()
  for run in @list {
    days.push(run.from)
    if run.until < calendar.end { days.push(run.until) }
  }

  days
}

fn Runs.without(self, removed: Runs) -> List<Span> {
  claim every day: Day {
    includes(result, day) == (@covers(day) and not removed.covers(day))
  }

  var edges = @edges() + removed.edges() + [calendar.first_day]
  edges.sort()
  edges.dedup()

  var spans = List<Span>()
  for at, from in edges {
    invariant every day: Day {
      includes(spans, day)
        == (day < edge_at(edges, at) and @covers(day) and not removed.covers(day))
    }

    until: DayOrEnd = edges.get(at + 1) else calendar.end
    prove every day in from + 1..until { not edges.has(day) }
    proof is_steady_between_edges(self, from, until)
    proof is_steady_between_edges(removed, from, until)
    if @has(from) and not removed.has(from) { spans.push(Span { from, until }) }
  }

  spans
}

pub spec fn includes(spans: [Span], day: Int) -> Bool {
  any span in spans { span.from <= day < span.until }
}

spec fn edge_at(edges: [Day], at: Int) -> Int {
  if 0 <= at < edges.size { edges[at] } else { calendar.end }
}

proof fn is_steady_between_edges(runs: Runs, from: Int, until: Int) {
  require every day in from + 1..until { runs.covers(day) == runs.covers(day - 1) }
  claim every day in from..until { runs.covers(day) == runs.covers(from) }
  decreases max(until - from, 0)

  if from < until { is_steady_between_edges(runs, from, until - 1) }
}
