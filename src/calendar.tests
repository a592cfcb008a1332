fn days(count: Count, unit: Unit, first: Str) -> Int {
  first_date = time.Date.parse(first) else panic("the test has a bad date")
  Length { count, unit }.days_from(first_date.day_number())
}

test days {
  14, :day, "2026-03-01"             => 14
  4, :week, "2026-03-01"             => 28
  1, :month, "2026-02-01"            => 28
  1, :month, "2026-01-31"            => 28
  1, :month, "2028-01-31"            => 29
  1, :year, "2027-03-01"             => 366
  1, :year, "2028-02-29"             => 365
  2, :week, "9999-12-30"             => 2
  4_000_000_000, :year, "9999-12-01" => 31
}

expect "{date(first_day)} {date(end - 1)}" == "0000-01-01 9999-12-31"
expect "{Length { count: 1, unit: :year }}" == "1 year"
expect "{Length { count: 14, unit: :day }}" == "14 days"
