// Compares the parser and the timeline with the model.
import ./model { Happening, Plan, Scale, State }
import ./rules_parser

fn state_on(derived: Periods, day: Day) -> State {
  if derived.has(day) { return :held }
  period = derived.list.first_where(each => each.until == day) else return :not_held
  if period.ending is :lapsed(_) { :just_lapsed } else { :just_ended }
}

fn expect_models_timeline(drawn: [Plan], happenings: [Happening], scale: Scale) {
  plans = model.made_valid(drawn)
  events = List.filled_by(happenings.size, at => {
    day = model.origin + scale.day(happenings[at].day)
    Event { name: happenings[at].kind.name, day, note_number: at + 1 }
  })

  timeline = derive(rules_parser.parse(model.rules_text(plans, scale)), events)
  for at, states in model.timeline(plans, happenings, scale) {
    derived = periods_of(timeline, "c{at}")
    expect List.filled_by(scale.day_count, day => state_on(derived, model.origin + day)) == states
  }
}

test "any rules and events give the model's timeline" (
  drawn: [Plan; 4],
  happenings: List<Happening>,
) {
  expect_models_timeline(drawn, happenings, :days)
}

test "rules with lapses in weeks, months and years give the model's timeline" (
  drawn: [Plan; 4],
  happenings: List<Happening>,
) {
  expect_models_timeline(drawn, happenings, :months)
}

// Few generated cases renew in a short month what a pause has kept from a long one, so this tries
// each day for a renewal, with each for the start and each lapse.
test "every renewal after a pause gives the model's timeline" {
  away = Plan { lines: [], lapse: 1, pauses: [] }
  renewing = model.Line { verb: :renews, when: :event(:c), proviso: :always }
  spot = Plan { lines: [renewing], lapse: each(1, 2, 3), pauses: [0] }
  for given in 0..12 {
    for sold in given..16 {
      happenings = [
        Happening { kind: :a, day: given },
        Happening { kind: :b, day: given },
        Happening { kind: :c, day: sold },
      ]
      expect_models_timeline([away, spot], happenings, :months)
    }
  }
}

expect "{calendar.date(model.origin)}" == "2023-12-01"

const example_rules: [u8] = embed "../example/rules.txt"

// The days are a week apart, so that events often share one with each other or with a lapse.
type Week = Int where 0 <= it < 6
data Drawn { event: u8, week: Week }

test "by the example's rules, whatever else is noted, a vendor has no standing on the day of a bar" (
  others: List<Drawn>,
  bar_week: Week,
  place: u8,
) {
  read_rules = rules_parser.parse(example_rules.utf8_lossy())
  names = read_rules.events.keys()
  var noted_days = others.map(other => (copy names[other.event % names.size], 7 * other.week))
  noted_days.insert(place % (others.size + 1), ("barred", 7 * bar_week))
  events = List.filled_by(noted_days.size, at => {
    Event { name: noted_days[at].0, day: noted_days[at].1, note_number: at + 1 }
  })

  timeline = derive(read_rules, events)
  for name in ["badge", "trial", "established", "spot"] {
    expect not periods_of(timeline, name).has(7 * bar_week)
  }
}
