// Adds places to the model, one day at a time. It too shares no code with the program.
import ./model { Entry, Kind, Plan, Scale, Slot, Spot, Steps, Who }

pub data Drawn { plans: [Plan; 4], placed: Slot, steps: Steps, spots: [Spot?; 18] }

// The condition at `placed` has a place.
pub data Case { plans: List<Plan>, placed: Slot, entries: List<Entry> }

pub fn Drawn.made_valid(self) -> Case {
  var made = Case {
    plans: model.made_valid(@plans),
    placed: @placed,
    entries: model.entries(@steps),
  }

  for at in 0..made.entries.size {
    if made.entries[at].says is :tells(event) and made.takes_spot(event.kind) {
      kept = if made.entries[at].corrects is some(wrong) {
        made.entries[wrong - 1].spot
      } else {
        none
      }

      made.entries[at].spot = @spots[at] else kept
    }
  }

  made
}

pub fn Case.takes_spot(self, kind: Kind) -> Bool {
  @plans[@placed].lines.any(line => line.verb is :starts and line.when == :event(kind))
}

pub fn Case.rules_text(self) -> Text {
  heading = "condition c{@placed}\n"
  model.rules_text(@plans, :days).replace(heading, "{heading}has a place\n")
}

pub fn Case.known_on(self, day: Int) -> Case {
  Case { ..self, entries: @entries.filter(entry => entry.recorded <= day) }
}

// For each day, the vendor's places, or none if they don't hold the condition.
fn Case.spots_of(self, who: Who) -> List<List<Spot>?> {
  happenings = model.happenings_of(who, @entries)
  states = model.timeline(@plans, happenings, :days)
  var days = List<List<Spot>?>(), spots = List<Spot>()
  for day, state in states[@placed] {
    var named = List<Spot>()
    for at, entry in @entries {
      if entry.who != who or not model.stands(@entries, at) { continue }
      (:tells(event), some(spot)) = (entry.says, entry.spot) else continue
      alone = Set.of([(event.kind, Int(event.day))])
      applies = @plans[@placed].lines.any(line => {
        line.verb is :starts
          and line.when is :event(_)
          and model.fires(line, day, alone, states[..@placed])
      })

      if applies { named.push(spot) }
    }

    if not named.is_empty() { spots = named }
    if state is not :held { spots.clear() }
    days.push(if state is :held { spots } else { none })
  }

  days
}

// For each day, whether the vendor has this place.
pub fn Case.has(self, who: Who, spot: Spot) -> List<Bool> {
  @spots_of(who).map(spots => spots is some(held) and held.has(spot))
}

// Every lapse is over before the model's last day, so a run that reaches it has no `last`.
pub data Run { first: Int, last: Int? }

// Returns each label's runs of marked days, by first day and then in the order of the labels.
fn runs_of(labeled: [(Text, List<Bool>)]) -> List<(Text, Run)> {
  var runs = List<(Text, Run)>()
  for first in 0..Scale.days.day_count {
    for (label, marked) in labeled {
      if not marked[first] or marked.get(first - 1) == true { continue }
      last = marked[first..].find(false).map(length => first + length - 1)
      runs.push((label, Run { first, last }))
    }
  }

  runs
}

pub fn Run.cells(self) -> Text {
  "{model.date(@first)} {if @last is some(day) { model.date(day) } else { "no end" }}"
}

// Returns the rows of the table of places in the vendor's timeline.
pub fn Case.stay_rows(self, who: Who) -> List<Text> {
  runs_of(Spot.all.map(spot => (Text(spot.name), @has(who, spot))))
    .map(((label, run)) => "{label} {run.cells()}")
}

// Returns the rows that `places` gives for this day.
pub fn Case.holder_rows(self, day: Int) -> List<Text> {
  var rows = List<Text>()
  for spot in Spot.all {
    names = Who.all.filter(who => @has(who, spot)[day]).map(who => who.name)
    held_by = if names.is_empty() { Text("nobody") } else { names.join(", ") }
    if model.is_named(spot, @entries) {
      rows.push("{spot.name} {held_by}{if names.size > 1 { " (clash)" } else { "" }}")
    }
  }

  unplaced = Who.all.filter(who => @spots_of(who)[day] is some([])).map(who => who.name)
  if not unplaced.is_empty() { rows.push("(no place) {unplaced.join(", ")}") }

  rows
}

fn both(a: [Bool], b: [Bool]) -> List<Bool> { List.filled_by(a.size, day => a[day] and b[day]) }

const pairs: List<(Who, Who)> = [(:ana, :bo), (:ana, :cy), (:bo, :cy)]

// Returns the rows that `clashes` gives.
pub fn Case.clash_rows(self) -> List<Text> {
  var shared = List<(Text, List<Bool>)>()
  for spot in Spot.all {
    for (a, b) in pairs {
      shared.push(("{spot.name} {a.name}, {b.name}", both(@has(a, spot), @has(b, spot))))
    }
  }

  runs_of(shared).map(((label, run)) => "{label} {run.cells()}")
}

fn only_first(a: [Bool], b: [Bool]) -> List<Bool> { both(a, b.map(is_marked => not is_marked)) }

fn Run.words(self) -> Text {
  last = @last else return "every day from {model.date(@first)}"
  count = last - @first + 1
  "{model.date(@first)} to {model.date(last)} ({count} {if count == 1 { "day" } else { "days" }})"
}

// Returns the lines about places in the effect of this note.
pub fn Case.effect_lines(self, number: Int) -> List<Text> {
  who = @entries[number - 1].who
  before = Case { ..self, entries: @entries[..number - 1] }
  after = Case { ..self, entries: @entries[..number] }
  var kinds = List.filled(4, List<(Text, List<Bool>)>())
  for spot in Spot.all {
    (had, has) = (before.has(who, spot), after.has(who, spot))
    kinds[0].push(("gains {spot.name}", only_first(has, had)))
    kinds[1].push(("loses {spot.name}", only_first(had, has)))
    for other in Who.all.filter(each => each != who) {
      (clashed, clashes) = (both(had, before.has(other, spot)), both(has, after.has(other, spot)))
      kinds[2].push(("clash with {other.name} at {spot.name}", only_first(clashes, clashed)))
      kinds[3].push(("no clash now with {other.name} at {spot.name}", only_first(clashed, clashes)))
    }
  }

  kinds.flat_map(labeled => runs_of(labeled)).map(((label, run)) => "{label}, {run.words()}")
}
