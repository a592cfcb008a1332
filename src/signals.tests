// Draws days 0 to 11, with # for each on which the condition holds. In `plan`, a day has s for a
// start, e for an end, b for both, or r for a renewal. In `paused`, it has p if it's paused.
fn held(lapse_days: Int, plan: Str, paused: Str) -> Text {
  var signals = Signals {}, pause = Periods.new()
  if calendar.Count.of(lapse_days) is some(count) { signals.lapse = Length { count, unit: :day } }
  for day, mark in plan.bytes {
    if mark is 's' | 'b' { signals.starts[day] = :note(day, "start") }
    if mark is 'e' | 'b' { signals.ends[day] = :note(day, "end") }
    if mark is 'r' { signals.renewals[day] = :note(day, "renewal") }
  }

  if paused.find('p') is some(from) and paused.find_last('p') is some(last) {
    pause.add(Period { from, until: last + 1, started_by: :note(0, "pause"), ending: :open })
  }

  signals.pauses.push(pause)
  derived = signals.derive()
  List.filled_by(12, day => if derived.has(day) { "#" } else { "." }).join("")
}

test "a condition continues until it's ended" {
  expect held(0, "", "") == "............"
  expect held(0, "e.s.........", "") == "..##########"
  expect held(0, "s.s.e.e.s.e.", "") == "####....##.."
}

test "a start wins over an end on the same day" {
  expect held(0, "..b..b..e...", "") == "..######...."
}

test "a condition lapses unless it's renewed in time" {
  expect held(3, ".s..........", "") == ".###........"
  expect held(3, ".s..r.s.....", "") == ".########..."
  expect held(3, ".s...r......", "") == ".###........"
}

test "paused days don't count towards a lapse" {
  expect held(3, ".s..........", "..pppp......") == ".#######...."
  expect held(3, ".s..........", "pppp........") == ".######....."
  expect held(3, ".s......r...", "....pppp....") == ".##########."
  expect held(3, ".s..........", ".....ppp....") == ".###........"
  expect held(3, ".s..e.......", "..pppp......") == ".###........"
}

test "a renewal in a short month doesn't take away days that a pause saved" {
  var january = Periods.new()
  january.add(Period { from: 0, until: 31, started_by: :note(2, "away"), ending: :open })
  signals = Signals {
    starts: Map.of_pairs([(0, :note(1, "given"))]),
    renewals: Map.of_pairs([(31, :note(3, "sold"))]),
    pauses: [january],
    lapse: Length { count: 1, unit: :month },
  }

  expect signals.derive().list
    == [Period { from: 0, until: 62, started_by: :note(1, "given"), ending: :lapsed(0) }]
}
