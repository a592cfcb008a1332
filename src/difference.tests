fn only_in(kept: [(Day, DayOrEnd)], removed: [(Day, DayOrEnd)]) -> List<(Int, Int)> {
  days_only_in(spans_from(kept), spans_from(removed)).map(span => (Int(span.from), Int(span.until)))
}

fn spans_from(pairs: [(Day, DayOrEnd)]) -> List<Span> {
  pairs.map(((from, until)) => Span { from, until })
}

test "the days that only one version has come in order, as whole runs" {
  expect only_in([], [(1, 5)]) == []
  expect only_in([(1, 5)], [(1, 5)]) == []
  expect only_in([(1, 5)], [(5, 9)]) == [(1, 5)]
  expect only_in([(1, 9), (12, 20)], [(0, 2), (4, 6), (8, 13)]) == [(2, 4), (6, 8), (13, 20)]
  expect only_in([(1, calendar.end)], [(1, 5)]) == [(5, calendar.end)]
}

test "spans that touch or overlap are one run, in whatever order they're given" {
  expect only_in([(5, 9), (1, 5), (10, 11)], []) == [(1, 9), (10, 11)]
  expect only_in([(1, 9), (2, 3), (1, 4), (8, 12)], [(5, 6), (4, 5)]) == [(1, 4), (6, 12)]
}
