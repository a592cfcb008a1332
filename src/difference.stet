// Compares two versions of a condition's periods.
import ./calendar { Day, DayOrEnd }
import ./periods { Periods }

// A run of days, which doesn't include `until`.
pub data Span { from: Day, until: DayOrEnd } where from < until

// Returns the days that are in `kept` and not in `removed`.
pub fn days_only_in(kept: Periods, removed: Periods) -> List<Span> {
  claim every day: Day {
    includes(result, day) == (kept.covers(day) and not removed.covers(day))
  }

  var edges = kept.edges() + removed.edges() + [calendar.first_day]
  edges.sort()
  edges.dedup()

  var spans = List<Span>()
  for at, from in edges {
    invariant every day: Day {
      includes(spans, day)
        == (day < edge_at(edges, at) and kept.covers(day) and not removed.covers(day))
    }

    until: DayOrEnd = edges.get(at + 1) else calendar.end
    prove every day in from + 1..until { not edges.has(day) }
    proof is_steady_between_edges(kept, from, until)
    proof is_steady_between_edges(removed, from, until)
    if kept.has(from) and not removed.has(from) { spans.push(Span { from, until }) }
  }

  spans
}

pub spec fn includes(spans: [Span], day: Int) -> Bool {
  any span in spans { span.from <= day < span.until }
}

spec fn edge_at(edges: [Day], at: Int) -> Int {
  if 0 <= at < edges.size { edges[at] } else { calendar.end }
}

proof fn is_steady_between_edges(periods: Periods, from: Int, until: Int) {
  require every day in from + 1..until { periods.covers(day) == periods.covers(day - 1) }
  claim every day in from..until { periods.covers(day) == periods.covers(from) }
  decreases max(until - from, 0)

  if from < until { is_steady_between_edges(periods, from, until - 1) }
}
