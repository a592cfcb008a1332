// Generated rules, and a model that follows README.md one day at a time. It has its own calendar,
// and shares no code with the program.
import time

// The model counts its days from 2023-12-01, so that a leap day comes early.
pub const origin = 19_692

// December 2023, and then four years.
const month_lengths: List<Int> =
  [[31], year_of(29), year_of(28), year_of(28), year_of(28)].flat_map(months => months)

fn year_of(february: Int) -> List<Int> { [31, february, 31, 30, 31, 30, 31, 31, 30, 31, 30, 31] }

// A generated case chooses among a few lapses and days, so that they often meet. The scale says
// whether those are a few days, or months and years that begin around the ends of months.
pub table Scale | day_count: Int {
  days          | 50
  months        | 850
}

pub type Kind = a | b | c
pub type Slot = Int where 0 <= it < 4

pub table Verb | words: Str {
  starts       | "starts"
  ends         | "ends"
  always_ends  | "always ends"
  renews       | "renews"
}

pub type Change = starts | ends | lapses

// A Slot chooses among the conditions above, so the first condition ignores those that it's given.
pub type When = event(Kind) | change(Slot, Change)
pub type Proviso = always | during(Slot) | outside(Slot)
pub data Line { verb: Verb, when: When, proviso: Proviso }
pub type Lines = List<Line> where it.size <= 4
pub type LapseChoice = Int where 1 <= it <= 6
pub type Slots = List<Slot> where it.size <= 2
pub data Plan { lines: Lines, lapse: LapseChoice?, pauses: Slots }

pub type DayChoice = Int where 0 <= it < 24
pub data Happening { kind: Kind, day: DayChoice }

type Unit = days | weeks | months | years

const long_lapses: [(Int, Unit); 6] = [
  (1, :months),
  (2, :months),
  (1, :years),
  (4, :weeks),
  (30, :days),
  (13, :months),
]

fn Scale.lapse(self, choice: LapseChoice) -> (Int, Unit) {
  match self {
    :days => (choice, :days)
    :months => long_lapses[choice - 1]
  }
}

// On the scale of months, it's from three days before one of these months to its first day.
pub fn Scale.day(self, choice: DayChoice) -> Int {
  match self {
    :days => choice
    :months => month_start([1, 2, 3, 4, 14, 15][choice / 4]) + choice % 4 - 3
  }
}

fn month_start(month: Int) -> Int { month_lengths[..month].sum() }

fn days_in(lapse: (Int, Unit), first: Int) -> Int {
  (count, unit) = lapse
  match unit {
    :days => count
    :weeks => 7 * count
    :months => months_later(first, count) - first
    :years => months_later(first, 12 * count) - first
  }
}

fn months_later(day: Int, count: Int) -> Int {
  var month = 0
  while month_start(month + 1) <= day { month += 1 }

  month_start(month + count) + min(day - month_start(month), month_lengths[month + count] - 1)
}

// Each condition is started by an event of its own, and lines that the parser refuses are dropped.
pub fn made_valid(plans: [Plan]) -> List<Plan> {
  var valid = List<Plan>()
  for at, plan in plans {
    first = Line { verb: :starts, when: :event(Kind.all[at % 3]), proviso: :always }
    var lines: List<Line> = [first]
    for drawn in plan.lines {
      var line = copy drawn
      if at == 0 { line.proviso = :always }
      if line.when is :change(slot, change) {
        if at == 0 or (change is :lapses and valid[slot % at].lapse is none) { continue }
        line.when = :change(slot % at, change)
      }

      if not can_fire(line, at) { continue }
      if line.verb is :renews {
        if plan.lapse is not none { lines.push(line) }
      } else if not has_undone_line(lines + [line], at) {
        lines.push(line)
      }
    }

    pauses: Slots = if at == 0 or plan.lapse is none { [] } else { plan.pauses }
    valid.push(Plan { lines: lines.first_items(4), lapse: plan.lapse, pauses })
  }

  valid
}

// What a condition can do from one day to the next.
const two_days: List<List<State>> = [
  [:not_held, :not_held],
  [:not_held, :held],
  [:held, :held],
  [:held, :just_ended],
  [:held, :just_lapsed],
]

// All that the conditions above could do from day 0 to day 1.
fn every_situation(above_count: Int) -> List<List<List<State>>> {
  var situations: List<List<List<State>>> = [[]]
  for _ in 0..above_count {
    situations = situations.flat_map(above => two_days.map(states => above + [states]))
  }

  situations
}

pub fn can_fire(line: Line, above_count: Int) -> Bool {
  dated = Set.of(Kind.all.map(kind => (kind, 1)))
  every_situation(above_count).any(above => fires(line, 1, dated, above))
}

// Whether a line's trigger always sets off a line that beats it, and no guard ever lets it win.
pub fn has_undone_line(lines: [Line], above_count: Int) -> Bool {
  situations = every_situation(above_count)
  lines.any(line => is_undone(line, lines, situations))
}

fn is_undone(line: Line, lines: [Line], situations: [List<List<State>>]) -> Bool {
  var dated = Set<(Kind, Int)>()
  if line.when is :event(kind) { dated.add((kind, 1)) }
  triggered = situations.filter(above => fires(Line { ..line, proviso: :always }, 1, dated, above))
  rivals = lines.filter(other => {
    (line.verb, other.verb) is (:ends, :starts) | (:starts, :always_ends)
      and triggered.all(above => fires(Line { ..other, proviso: :always }, 1, dated, above))
  })

  not rivals.is_empty() and triggered.all(above => {
    not fires(line, 1, dated, above) or rivals.any(rival => fires(rival, 1, dated, above))
  })
}

pub fn rules_text(plans: [Plan], scale: Scale) -> Text {
  var text = "event a, b, c\n"
  for at, plan in plans {
    text += "condition c{at}\n"
    if plan.lapse is some(choice) {
      (count, unit) = scale.lapse(choice)
      text += "lapses after {count} {unit.name}\n"
    }

    for slot in plan.pauses { text += "pauses while c{slot % at}\n" }
    for line in plan.lines {
      text += match line.when {
        :event(kind) => "{line.verb.words} on {kind.name}"
        :change(slot, change) => "{line.verb.words} when c{slot} {change.name}"
      }

      text += match line.proviso {
        :always => "\n"
        :during(slot) => " while c{slot % at}\n"
        :outside(slot) => " unless c{slot % at}\n"
      }
    }
  }

  text
}

pub type State = held | not_held | just_ended | just_lapsed

// Returns each condition's state on each day.
pub fn timeline(plans: [Plan], happenings: [Happening], scale: Scale) -> List<List<State>> {
  dated = Set.of(happenings.map(each => (each.kind, scale.day(each.day))))
  var above = List<List<State>>()
  for plan in plans { above.push(states_of(plan, dated, above, scale)) }

  above
}

// Each start or renewal has its own count of the days that it allows, and the condition lapses once
// all of those have run out.
fn states_of(
  plan: Plan,
  dated: Set<(Kind, Int)>,
  above: [List<State>],
  scale: Scale,
) -> List<State> {
  var states = List<State>(), allowances = List<Int>()
  for day in 0..scale.day_count {
    verbs = plan.lines.filter(line => fires(line, day, dated, above)).map(line => line.verb)
    was_held = states.last() is some(:held)
    if not was_held { allowances.clear() }
    if (verbs.has(:starts) or verbs.has(:renews)) and plan.lapse is some(choice) {
      allowances.push(days_in(scale.lapse(choice), day))
    }

    if not plan.pauses.any(slot => above[slot % above.size][day] is :held) {
      for edit left in allowances { left -= 1 }
    }

    states.push(
      if verbs.has(:always_ends) {
        if was_held { :just_ended } else { :not_held }
      } else if verbs.has(:starts) {
        :held
      } else if not was_held {
        :not_held
      } else if verbs.has(:ends) {
        :just_ended
      } else if plan.lapse is not none and allowances.all(left => left < 0) {
        :just_lapsed
      } else {
        :held
      }
    )
  }

  states
}

pub fn fires(line: Line, day: Int, dated: Set<(Kind, Int)>, above: [List<State>]) -> Bool {
  happens = match line.when {
    :event(kind) => dated.has((kind, day))
    :change(slot, :starts) => above[slot][day] is :held and above[slot].get(day - 1) != :held
    :change(slot, :ends) => above[slot][day] is :just_ended | :just_lapsed
    :change(slot, :lapses) => above[slot][day] is :just_lapsed
  }

  happens and match line.proviso {
    :always => true
    :during(slot) => above[slot % above.size][day] is :held
    :outside(slot) => above[slot % above.size][day] is not :held
  }
}

pub type Who = ana | bo | cy
pub type Spot = bridge | market | pier
pub type Pick = Int where 0 <= it < 8
pub type Says = tells(Happening) | withdraws(number: Int)

// A note. It's numbered by its place in a list, from 1. A correction tells what the note that it
// `corrects` should have.
pub data Entry { who: Who, recorded: Int, says: Says, spot: Spot? = none, corrects: Int? = none }

// A step adds a note after some days. If it names an earlier note that can be withdrawn, or moved
// to the step's day, it does that instead.
pub data Step { who: Who, happening: Happening, wait: Slot, withdrawing: Pick?, moving: Position? }
pub type Steps = [Step; 18]
pub type Position = Int where 0 <= it < 18

pub fn entries(steps: [Step]) -> List<Entry> {
  var made = List<Entry>(), recorded = 0
  for step in steps {
    recorded += step.wait
    if step.withdrawing is some(at) and made.get(at) is some(wrong) and stands(made, at) {
      made.push(Entry { who: wrong.who, recorded, says: :withdraws(at + 1) })
    } else if step.moving is some(at)
        and made.get(at) is some(wrong)
        and stands(made, at)
        and wrong.says is :tells(was)
        and was.day != step.happening.day {
      says = Says.tells(Happening { ..was, day: step.happening.day })
      made.push(Entry { who: wrong.who, recorded, says, corrects: at + 1 })
    } else {
      made.push(Entry { who: step.who, recorded, says: :tells(step.happening) })
    }
  }

  made
}

pub fn stands(all: [Entry], at: Int) -> Bool {
  all[at].says is :tells(_)
    and not all.any(entry => entry.says == :withdraws(at + 1) or entry.corrects == at + 1)
}

pub fn is_named(spot: Spot, all: [Entry]) -> Bool {
  any at in 0..all.size { all[at].spot == spot and stands(all, at) }
}

pub fn happenings_of(who: Who, all: [Entry]) -> List<Happening> {
  var found = List<Happening>()
  for at, entry in all {
    if entry.who == who and stands(all, at) and entry.says is :tells(happening) {
      found.push(happening)
    }
  }

  found
}

pub fn notes_text(all: [Entry]) -> Text {
  "note,recorded,vendor,event,happened,withdraws,remark\n{rows_text(all)}"
}

// Every other note has its vendor's name in capitals, and every third its place.
pub fn rows_text(all: [Entry]) -> Text {
  var text = ""
  for at, entry in all {
    name = if at % 2 == 0 { Text(entry.who.name) } else { entry.who.name.upper_ascii() }
    var place = if entry.spot is some(spot) { " at {spot.name}" } else { "" }
    if at % 3 == 1 { place = place.upper_ascii().replace(" AT ", " at ") }
    wrong: Text = if entry.corrects is some(number) { "{number}" } else { "" }
    says = match entry.says {
      :tells(happening) => "{happening.kind.name}{place},{date(happening.day)},{wrong}"
      :withdraws(number) => ",,{number}"
    }

    text += "{at + 1},{date(entry.recorded)},{name},{says},\n"
  }

  text
}

pub fn date(day: Int) -> Text { "{time.Date.from_day_number(origin + day)}" }

// For each condition, whether the model has it hold on each day.
pub fn held_days(plans: [Plan], entries: [Entry], who: Who) -> List<List<Bool>> {
  timeline(plans, happenings_of(who, entries), :days)
    .map(states => states.map(state => state is :held))
}

pub fn recorded_by(entries: [Entry], day: Int) -> List<Entry> {
  entries.filter(entry => entry.recorded <= day)
}

// Returns those of the model's days that are from `first` to `last`.
pub fn days_between(first: Str, last: Str) -> List<Int> {
  List.filled_by(Scale.days.day_count, day => day).filter(day => first <= date(day) <= last)
}
