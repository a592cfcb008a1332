import ./periods { Period }

fn only_in(kept: [(Day, DayOrEnd)], removed: [(Day, DayOrEnd)]) -> List<(Int, Int)> {
  days_only_in(periods_from(kept), periods_from(removed))
    .map(span => (Int(span.from), Int(span.until)))
}

fn periods_from(pairs: [(Day, DayOrEnd)]) -> Periods {
  require every at in 1..pairs.size { pairs[at - 1].1 < pairs[at].0 }

  var made = Periods.new()
  for (from, until) in pairs {
    made.add(Period { from, until, started_by: :note(1, "given"), ending: :lapsed(from) })
  }

  made
}

test "the days that only one version has come in order, as whole runs" {
  expect only_in([], [(1, 5)]) == []
  expect only_in([(1, 5)], [(1, 5)]) == []
  expect only_in([(1, 5)], [(5, 9)]) == [(1, 5)]
  expect only_in([(1, 9), (12, 20)], [(0, 2), (4, 6), (8, 13)]) == [(2, 4), (6, 8), (13, 20)]
  expect only_in([(1, calendar.end)], [(1, 5)]) == [(5, calendar.end)]
}
