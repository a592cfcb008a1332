// Compares the parser and the timeline with a model that follows README.md one day at a time.
import ./rules_parser

const day_count = 40

type Kind = a | b | c
type Slot = Int where 0 <= it < 4
type Verb = starts | ends | renews
type Change = starts | ends | lapses

// A Slot chooses among the conditions above, so the first condition ignores those that it's given.
type When = event(Kind) | change(Slot, Change)
type Proviso = always | during(Slot) | outside(Slot)
data Line { verb: Verb, when: When, proviso: Proviso }
type Lines = List<Line> where it.size <= 4
type Days = Int where 1 <= it <= 6
type Slots = List<Slot> where it.size <= 2
data Plan { lines: Lines, lapse: Days?, pauses: Slots }

type SmallDay = Int where 0 <= it < 24
data Happening { kind: Kind, day: SmallDay }

// Each condition is started by an event of its own, and lines that the parser refuses are dropped.
fn made_valid(plans: [Plan]) -> List<Plan> {
  var valid = List<Plan>()
  for at, plan in plans {
    first = Line { verb: :starts, when: :event(Kind.all[at % 3]), proviso: :always }
    var lines: List<Line> = [first]
    for drawn in plan.lines {
      var line = copy drawn
      if at == 0 { line.proviso = :always }
      if line.when is :change(slot, change) {
        if at == 0 or (change is :lapses and valid[slot % at].lapse is none) { continue }
        line.when = :change(slot % at, change)
      }

      opposite: Verb = if line.verb is :starts { :ends } else { :starts }
      if line.verb is :renews {
        if plan.lapse is not none { lines.push(line) }
      } else if not lines.any(other => other.verb == opposite and other.when == line.when) {
        lines.push(line)
      }
    }

    pauses: Slots = if at == 0 or plan.lapse is none { [] } else { plan.pauses }
    valid.push(Plan { lines: lines.first_items(4), lapse: plan.lapse, pauses })
  }

  valid
}

fn rules_text(plans: [Plan]) -> Text {
  var text = "event a, b, c\n"
  for at, plan in plans {
    text += "condition c{at}\n"
    if plan.lapse is some(days) { text += "lapses after {days} days\n" }
    for slot in plan.pauses { text += "pauses while c{slot % at}\n" }
    for line in plan.lines {
      text += match line.when {
        :event(kind) => "{line.verb.name} on {kind.name}"
        :change(slot, change) => "{line.verb.name} when c{slot} {change.name}"
      }

      text += match line.proviso {
        :always => "\n"
        :during(slot) => " while c{slot % at}\n"
        :outside(slot) => " unless c{slot % at}\n"
      }
    }
  }

  text
}

type State = held | not_held | just_ended | just_lapsed

fn model(plan: Plan, happenings: [Happening], above: [List<State>]) -> List<State> {
  var states = List<State>(), counted = 0
  for day in 0..day_count {
    verbs = plan.lines.filter(line => fires(line, day, happenings, above)).map(line => line.verb)
    was_held = states.last() is some(:held)
    if verbs.has(:starts) or verbs.has(:renews) { counted = 0 }
    if not plan.pauses.any(slot => above[slot % above.size][day] is :held) { counted += 1 }
    states.push(
      if verbs.has(:starts) {
        :held
      } else if not was_held {
        :not_held
      } else if verbs.has(:ends) {
        :just_ended
      } else if plan.lapse is some(days) and counted > days {
        :just_lapsed
      } else {
        :held
      }
    )
  }

  states
}

fn fires(line: Line, day: Int, happenings: [Happening], above: [List<State>]) -> Bool {
  happens = match line.when {
    :event(kind) => happenings.any(each => each.kind == kind and each.day == day)
    :change(slot, :starts) => above[slot][day] is :held and above[slot].get(day - 1) != :held
    :change(slot, :ends) => above[slot][day] is :just_ended | :just_lapsed
    :change(slot, :lapses) => above[slot][day] is :just_lapsed
  }

  happens and match line.proviso {
    :always => true
    :during(slot) => above[slot % above.size][day] is :held
    :outside(slot) => above[slot % above.size][day] is not :held
  }
}

fn state_on(derived: Periods, day: Day) -> State {
  if derived.has(day) { return :held }
  period = derived.list.first_where(each => each.until == day) else return :not_held
  if period.ending is :lapsed(_) { :just_lapsed } else { :just_ended }
}

test "any rules and events give the model's timeline" (
  drawn: [Plan; 4],
  happenings: List<Happening>,
) {
  plans = made_valid(drawn)
  events = List.filled_by(happenings.size, at => {
    Event { name: happenings[at].kind.name, day: happenings[at].day, note_number: at + 1 }
  })

  timeline = derive(rules_parser.parse(rules_text(plans)), events)
  var expected = List<List<State>>()
  for at, plan in plans {
    states = model(plan, happenings, expected)
    expect List.filled_by(day_count, day => state_on(periods_of(timeline, "c{at}"), day)) == states
    expected.push(states)
  }
}
