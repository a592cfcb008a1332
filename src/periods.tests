fn sample() -> Periods {
  var periods = Periods.new()
  periods.add(Period { from: 2, until: 4, started_by: :note(1, "given"), ending: :lapsed(2) })
  periods.add(Period { from: 6, until: 7, started_by: :note(2, "given"), ending: :lapsed(6) })
  periods
}

test "a period includes its first day, and not the day on which it ends" {
  expect sample().has(each(2, 3, 6))
  expect not sample().has(each(1, 4, 5, 7))
}

test "the last period to start is found after it has ended" {
  expect sample().last_started(1) is none
  expect sample().last_started(5)?.from == 2
  expect sample().last_started(9)?.from == 6
}
