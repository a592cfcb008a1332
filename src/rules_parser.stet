// Reads a rules file, which has one statement on each line. README.md describes the language.
import scan { Scanner }
import ./calendar { Count, Length, Unit }
import ./mistake { Mistake }
import ./periods { Turn }
import ./rules { Clause, Condition, Guard, Rules, Trigger, Verb }

pub fn parse(text: Str) -> Rules fails Mistake {
  var parser = Parser {}
  for index, line in text.trim_prefix("\u{feff}").lines() {
    parser.line = index + 1
    var words = scan.new(line, scan.Comments { line: "#" })
    if words.skip_to_token() is none { continue }
    parser.read_statement(edit words)
    if words.skip_to_token() is not none { fail parser.expected("the end of the line", edit words) }
  }

  parser.finish_condition()
  if parser.rules.conditions.is_empty() { fail parser.mistake("there are no conditions") }

  parser.rules
}

// `current` is the condition that's being read, which began on `current_line`.
type Parser {
  rules: Rules = Rules.new(),
  line: Int = 1,
  current: Condition? = none,
  current_line: Int = 1,
}
  claim if @current is some(condition) { condition.can_follow(@rules.conditions) }

fn Parser.read_statement(edit self, edit words: Scanner) {
  if eat_keyword(edit words, "event") {
    @finish_condition()
    loop {
      @rules.events.add(@read_new_name(edit words))
      if not words.eat_token(",") { return }
    }
  }

  if eat_keyword(edit words, "condition") {
    @finish_condition()
    @current = Condition { name: @read_new_name(edit words) }
    @current_line = @line
    return
  }

  var condition = @current.take() else fail @expected("event or condition", edit words)
  if eat_keyword(edit words, "has") {
    @read_place(edit words, condition.name)
  } else {
    @read_clause(edit words, edit condition)
  }

  @current = condition
}

fn Parser.read_place(edit self, edit words: Scanner, condition: Str) {
  if not eat_keyword(edit words, "a") or not eat_keyword(edit words, "place") {
    fail @mistake("expected the line to be \"has a place\"")
  }

  if @rules.placed_name is some(first) { fail @mistake("{first} already has a place") }

  @rules.placed_name = condition
}

fn Parser.read_clause(self, edit words: Scanner, edit condition: Condition) {
  proved require condition.can_follow(@rules.conditions)
  claim condition.can_follow(@rules.conditions)

  if eat_keyword(edit words, "lapses") {
    if condition.lapse is not none { fail @mistake("{condition.name} already has a lapse") }
    if not eat_keyword(edit words, "after") { fail @expected("after", edit words) }
    condition.lapse = @read_length(edit words)
  } else if eat_keyword(edit words, "pauses") {
    if not eat_keyword(edit words, "while") { fail @expected("while", edit words) }
    loop {
      condition.paused_by.push(@read_condition_name(edit words))
      if not words.eat_token(",") { break }
    }
  } else {
    verb = @read_verb(edit words)
    triggers = @read_triggers(edit words)
    guard = @read_guard(edit words)
    for trigger in triggers {
      clause = Clause { verb, trigger, guard }
      if clause.contradicts_itself() { fail @never_applies(trigger) }
      condition.clauses.push(clause)
    }
  }
}

fn Parser.read_verb(self, edit words: Scanner) -> Verb {
  if eat_keyword(edit words, "starts") { return :starts }
  if eat_keyword(edit words, "ends") { return :ends }
  if eat_keyword(edit words, "renews") { return :renews }
  if not eat_keyword(edit words, "always") {
    fail @expected("starts, ends, lapses, renews or pauses", edit words)
  }

  if not eat_keyword(edit words, "ends") { fail @expected("ends after always", edit words) }

  :always_ends
}

fn Parser.read_triggers(self, edit words: Scanner) -> List<Trigger> {
  claim if succeeds {
    every trigger in result { trigger.only_names(@rules.conditions) }
  }

  is_event = eat_keyword(edit words, "on")
  if not is_event and not eat_keyword(edit words, "when") {
    fail @expected("on or when", edit words)
  }

  var triggers = List<Trigger>()
  loop {
    triggers.push(if is_event { @read_event(edit words) } else { @read_turn(edit words) })
    if not words.eat_token(",") { return triggers }
  }
}

fn Parser.read_event(self, edit words: Scanner) -> Trigger {
  name = @read_name(edit words)
  if not @rules.events.has(name) { fail @mistake("no event above this line is named {name}") }

  :event(name)
}

fn Parser.read_turn(self, edit words: Scanner) -> Trigger {
  name = @read_condition_name(edit words)
  turn = Turn.from_name(peek_word(words)) else fail @expected("starts, ends or lapses", edit words)
  _ = eat_word(edit words)
  if turn is :lapses
      and @rules.conditions.any(other => other.name == name and other.lapse is none) {
    fail @mistake("{name} never lapses")
  }

  :turn(name, turn)
}

fn Parser.read_guard(self, edit words: Scanner) -> Guard? {
  claim if succeeds { rules.only_names(result, @rules.conditions) }

  must_hold = eat_keyword(edit words, "while")
  if not must_hold and not eat_keyword(edit words, "unless") { return none }

  Guard { condition: @read_condition_name(edit words), must_hold }
}

fn Parser.read_length(self, edit words: Scanner) -> Length {
  count = parse_count(peek_word(words))
    else fail @expected("a number from 1 to {u32.max_value()}", edit words)
  _ = eat_word(edit words)
  unit = Unit.from_name(peek_word(words).trim_suffix("s"))
    else fail @expected("days, weeks, months or years", edit words)
  _ = eat_word(edit words)
  Length { count, unit }
}

fn parse_count(word: Str) -> Count? { Count.of(try word.parse_digits(10)) }

fn Parser.read_name(self, edit words: Scanner) -> Text {
  name = eat_word(edit words)
  if name.is_empty() { fail @expected("a name", edit words) }

  name
}

fn Parser.read_new_name(self, edit words: Scanner) -> Text {
  name = @read_name(edit words)
  if @rules.events.has(name) or @has_condition(name) { fail @mistake("{name} is named twice") }

  name
}

fn Parser.read_condition_name(self, edit words: Scanner) -> Text {
  name = @read_name(edit words)
  if not @has_condition(name) { fail @mistake("no condition above this one is named {name}") }

  name
}

fn Parser.has_condition(self, name: Str) -> Bool {
  @rules.conditions.any(condition => condition.name == name)
}

fn Parser.finish_condition(edit self) {
  condition = @current.take() else return
  if flaw_among_lines(condition) is some(problem) {
    fail Mistake { line: @current_line, message: "{condition.name} {problem}" }
  }

  @rules.add(condition)
}

// Finds lines that could never do anything, given the condition's others, since their author must
// have meant something else. `read_clause` has already refused a line that contradicts itself.
fn flaw_among_lines(condition: Condition) -> Str? {
  if not condition.has_verb(:starts) { return "has nothing that starts it" }
  if condition.lapse is none {
    if condition.has_verb(:renews) { return "has no lapse to renew" }
    if not condition.paused_by.is_empty() { return "has no lapse to pause" }
  }

  if condition.clauses.any(clause => is_always_undone(clause, condition)) {
    return "is started and ended by the same thing"
  }

  none
}

// A start undoes a plain end on the same day, and `always ends` undoes a start.
fn is_always_undone(clause: Clause, condition: Condition) -> Bool {
  stronger: Verb = match clause.verb {
    :ends => :starts
    :starts => :always_ends
    :always_ends | :renews => return false
  }

  rivals = condition.clauses.filter(
    other => other.verb == stronger and clause.trigger.sets_off(other.trigger)
  )
  if rivals.is_empty() { return false }

  // The clause only wins on a day when it applies and no rival does, which needs all of these.
  var needs = [clause.guard, clause.trigger.implied_guard()].filter_map(guard => guard)
  for rival in rivals {
    guard = rival.guard else return true
    needs.push(guard.opposite())
  }

  needs.any(guard => needs.has(guard.opposite()))
}

fn Parser.mistake(self, message: Str) -> Mistake { Mistake { line: @line, message } }

fn Parser.expected(self, wanted: Str, edit words: Scanner) -> Mistake {
  if words.skip_to_token() is none { return @mistake("expected {wanted}, but the line ends") }

  @mistake("expected {wanted}, but found \"{words.rest.trim()}\"")
}

fn Parser.never_applies(self, trigger: Trigger) -> Mistake {
  :turn(name, turn) = trigger else panic("no guard contradicts an event")
  guard = if turn is :starts { "unless" } else { "while" }
  @mistake("\"when {name} {turn.name} {guard} {name}\" can never apply")
}

// Names may be in any language.
fn is_in_word(char: Char) -> Bool {
  char is 'a'..='z' | 'A'..='Z' | '0'..='9' | '_' | '-'
    or (Int(char) > 127 and not char.is_space() and not char.is_unsafe_to_print())
}

fn eat_word(edit words: Scanner) -> Text {
  _ = words.skip_to_token()
  words.eat_chars_while(is_in_word)
}

fn peek_word(words: Scanner) -> Text {
  var ahead = copy words
  eat_word(edit ahead)
}

fn eat_keyword(edit words: Scanner, keyword: Str) -> Bool {
  peek_word(words) == keyword and words.eat_token(keyword)
}
