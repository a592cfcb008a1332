// What a rules file says. src/rules_parser.stet reads one.
import ./calendar { Length }
import ./mistake { Refused }
import ./periods { Turn }

pub type Rules {
  pub events: Set<Text> = Set(),
  pub readonly conditions: List<Condition> = [],
  pub placed_name: Text? = none,  // The condition that has the line `has a place`.
}
  claim every at, condition in @conditions { condition.can_follow(@conditions[..at]) }

pub fn Rules.new() -> Rules { Rules {} }

pub fn Rules.add(edit self, take condition: Condition) {
  proved require condition.can_follow(@conditions)
  claim @conditions == old @conditions + [old condition]

  @conditions.push(condition)
}

// Returns the condition that has a place.
pub fn Rules.placed(self) -> read Condition? {
  claim match result {
    some(condition) => @conditions.has(condition) and condition.name == @placed_name
    none => every condition in @conditions { condition.name != @placed_name }
  }

  name = try @placed_name
  @conditions.first_where(condition => condition.name == name)
}

// Whether a note of this event may name a place.
pub fn Rules.takes_place(self, event: Str) -> Bool {
  @placed() is some(condition) and condition.clauses.any(clause => clause.starts_on(event))
}

pub fn Rules.check_takes_place(self, event: Str) {
  if not @takes_place(event) { fail Refused { message: "{event} doesn't take a place" } }
}

pub data Condition {
  name: Text,
  clauses: List<Clause> = [],
  lapse: Length? = none,
  paused_by: List<Text> = [],
}

// One trigger of a line such as `ends on no_show unless agreed_absence`.
pub data Clause { verb: Verb, trigger: Trigger, guard: Guard? }

pub fn Clause.starts_on(self, event: Str) -> Bool {
  @verb is :starts and @trigger is :event(name) and name == event
}

// Whether the guard asks for the opposite of what the trigger implies.
pub fn Clause.contradicts_itself(self) -> Bool {
  @guard is some(guard) and @trigger.implied_guard() == guard.opposite()
}

// The words that a line begins with. On one day, `always_ends` beats `starts`, which beats `ends`,
// which beats `renews`.
pub type Verb = starts | ends | always_ends | renews

pub type Trigger = event(Text) | turn(condition: Text, turn: Turn)

// `while` needs the condition to hold on the trigger's day, and `unless` needs it not to.
pub data Guard { condition: Text, must_hold: Bool }

pub fn Guard.opposite(self) -> Guard { Guard { ..self, must_hold: not @must_hold } }

// Whether `other` happens on every day that this does. A lapse is also an end.
pub fn Trigger.sets_off(self, other: Trigger) -> Bool {
  self == other or (self is :turn(name, :lapses) and other == :turn(name, :ends))
}

// A condition holds on the day that it starts, and not on the day that it ends or lapses.
pub fn Trigger.implied_guard(self) -> Guard? {
  :turn(condition, turn) = self else return none
  Guard { condition, must_hold: turn is :starts }
}

pub fn Condition.has_verb(self, verb: Verb) -> Bool { @clauses.any(clause => clause.verb == verb) }

// A condition has a name of its own, and only names those above it, so none can depend on itself.
pub spec fn Condition.can_follow(self, above: [Condition]) -> Bool {
  not has_name(above, @name)
    and (every name in @paused_by { has_name(above, name) })
    and every clause in @clauses {
      clause.trigger.only_names(above) and only_names(clause.guard, above)
    }
}

pub spec fn Trigger.only_names(self, above: [Condition]) -> Bool {
  if self is :turn(name, _) { has_name(above, name) } else { true }
}

pub spec fn only_names(guard: Guard?, above: [Condition]) -> Bool {
  if guard is some(needed) { has_name(above, needed.condition) } else { true }
}

pub spec fn has_name(conditions: [Condition], name: Str) -> Bool {
  any condition in conditions { condition.name == name }
}
