// What a rules file says. src/rules_parser.stet reads one.
import ./calendar { Length }
import ./periods { Turn }

pub data Rules { events: Set<Text> = Set(), conditions: List<Condition> = [] }

// A condition only names conditions that come before it, so none can depend on itself.
pub data Condition {
  name: Text,
  clauses: List<Clause> = [],
  lapse: Length? = none,
  paused_by: List<Text> = [],
}

// One trigger of a line such as `ends on no_show unless agreed_absence`.
pub data Clause { effect: Effect, trigger: Trigger, guard: Guard? }

pub type Effect = starts | ends | renews
pub type Trigger = event(Text) | turn(condition: Text, turn: Turn)

// `while` needs the condition to hold on the trigger's day, and `unless` needs it not to.
pub data Guard { condition: Text, must_hold: Bool }

pub fn Condition.has_effect(self, effect: Effect) -> Bool {
  @clauses.any(clause => clause.effect == effect)
}
