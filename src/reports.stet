// Puts the answers into words.
import unicode
import ./calendar { Day, DayOrEnd, date }
import ./clashes { Clash }
import ./difference { Span }
import ./impact { Change, Impact, Moves }
import ./look_alikes
import ./names { Vendor }
import ./notes { Note, Telling }
import ./office { Holding, Office, Standing }
import ./periods { Cause, Period }
import ./places { Stay }
import ./rules { Condition }
import ./signals
import ./timeline { periods_of }

const period_columns: List<Text> = ["first day", "last day", "started by", "ended by"]

pub fn check(office: Office) -> Text {
  conditions = office.rules.conditions.size.with_noun("condition")
  var text = "No mistakes in {conditions} and {office.notes.size.with_noun("note")}.\n"
  for group in look_alikes.groups(office.notes) {
    names = group.map(first => "{first.vendor.name} (note {first.number})")
    text += "These may be one vendor: {names.join(", ")}\n"
  }

  text
}

pub fn timeline_of(office: Office, vendor: Vendor) -> Text {
  derived = office.timeline(vendor)
  var rows: List<List<Text>> = [["condition"] + period_columns]
  for condition in office.rules.conditions {
    held = periods_of(derived, condition.name).list
    if held.is_empty() { rows.push([condition.name, "never"]) }
    for period in held {
      rows.push([condition.name] + period_cells(period, condition, office.today))
    }
  }

  heading = "{vendor.name}, as known on {date(office.today)}"
  stays = places.of_vendor(office.rules, office.notes, vendor)
  "{heading}\n{unicode.format_table(rows, [])}{stays_text(stays)}"
}

fn stays_text(stays: [Stay]) -> Text {
  if stays.is_empty() { return "" }

  var rows: List<List<Text>> = [["place", "first day", "last day"]]
  for stay in stays { rows.push([stay.place.name] + span_cells(stay.span)) }

  "\n{unicode.format_table(rows, [])}"
}

pub fn status(office: Office, standings: [Standing], day: Day) -> Text {
  var rows: List<List<Text>> = [
    ["vendor"] + office.rules.conditions.map(condition => condition.name),
  ]
  for standing in standings {
    rows.push([standing.vendor.name] + standing.holdings.map(holding_text))
  }

  "Standing on {date(day)}, as known on {date(office.today)}\n{unicode.format_table(rows, [])}"
}

table holding_text(holding: Holding) -> Text {
  Holding { holds: true, as_known_then: true }   => "yes"
  Holding { holds: true, as_known_then: false }  => "yes (no, as known then)"
  Holding { holds: false, as_known_then: true }  => "no (yes, as known then)"
  Holding { holds: false, as_known_then: false } => "no"
}

pub fn places_on(office: Office, day: Day) -> Text {
  occupancy = office.occupancy(day)
  var rows: List<List<Text>> = [["place", "held by"]]
  for holders in occupancy.places {
    rows.push([holders.place.name, holders_text(holders.vendors)])
  }

  if not occupancy.without_place.is_empty() {
    rows.push(["(no place)", names_text(occupancy.without_place)])
  }

  "Places on {date(day)}, as known on {date(office.today)}\n{unicode.format_table(rows, [])}"
}

fn holders_text(vendors: [Vendor]) -> Text {
  match vendors {
    [] => "nobody"
    [only] => only.name
    else => "{names_text(vendors)} (CLASH)"
  }
}

fn names_text(vendors: [Vendor]) -> Text { vendors.map(vendor => vendor.name).join(", ") }

pub fn clashes_in(office: Office) -> Text {
  found = office.clashes()
  var rows: List<List<Text>> = [["place", "vendors", "first day", "last day"]]
  for clash in found {
    rows.push([clash.place.name, names_text([clash.first, clash.second])] + span_cells(clash.span))
  }

  listing = if found.is_empty() { Text("None.\n") } else { unicode.format_table(rows, []) }
  "Clashes, as known on {date(office.today)}\n{listing}"
}

pub fn notes_about(office: Office, vendor: Vendor) -> Text {
  listed = notes.about(office.notes, vendor)
  canceled = notes.cancellations(listed)
  var rows: List<List<Text>> = [["note", "recorded", "says", "remark"]]
  for note in listed {
    mark: Text = match canceled.get(note.number) {
      some(:withdrawn) => " [withdrawn]"
      some(:corrected_by(number)) => " [corrected by note {number}]"
      none => ""
    }

    rows.push(["{note.number}", "{date(note.recorded)}", content_text(note) + mark, note.remark])
  }

  "{vendor.name}, as known on {date(office.today)}\n{unicode.format_table(rows, [])}"
}

pub fn effect_of(effect: Impact) -> Text {
  note = effect.note
  "Note {note.number} about {note.vendor.name}, recorded on {date(note.recorded)}: {content_text(note)}\n{changes_text(effect)}"
}

// The answer to the command that added the note.
pub fn recorded(effect: Impact) -> Text {
  (some(was), some(now)) = (effect.corrected, effect.note.telling()) else return effect_of(effect)
  (right, wrong) = (dated_text(now), dated_text(was))
  "Corrected for {effect.note.vendor.name}: {right} (was {wrong})\n{changes_text(effect)}"
}

fn changes_text(effect: Impact) -> Text {
  var changes = ""
  for change in effect.changes { changes += change_text(change, effect) }

  if effect.moves is some(moves) { changes += moves_text(moves, effect.note.vendor) }

  if changes.is_empty() { "It changes nothing in the timeline.\n" } else { changes }
}

fn change_text(change: Change, effect: Impact) -> Text {
  (condition, today) = (change.condition, effect.note.recorded)
  var text = "\n{condition.name}\n"
  for span in change.gained { text += "  gains {span_text(span)}\n" }
  for span in change.lost { text += "  LOSES {span_text(span)}\n" }

  was = periods_of(effect.before, condition.name)
  now = periods_of(effect.after, condition.name)
  var rows: List<List<Text>> = [[""] + period_columns]
  for period in was.list.filter(each => now.on(each.from) != each) {
    rows.push(["was"] + period_cells(period, condition, today))
  }

  for period in now.list.filter(each => was.on(each.from) != each) {
    rows.push(["now"] + period_cells(period, condition, today))
  }

  for line in unicode.format_table(rows, []).lines() { text += "  {line}\n" }

  text
}

fn moves_text(moves: Moves, vendor: Vendor) -> Text {
  var text = "\nplaces\n"
  for stay in moves.gained {
    text += "  gains {stay.place.name}, {span_text(stay.span)}\n"
  }

  for stay in moves.lost {
    text += "  LOSES {stay.place.name}, {span_text(stay.span)}\n"
  }

  for clash in moves.caused { text += "  CLASH with {clash_text(clash, vendor)}\n" }
  for clash in moves.cleared { text += "  no clash now with {clash_text(clash, vendor)}\n" }

  text
}

fn clash_text(clash: Clash, vendor: Vendor) -> Text {
  "{clash.other_than(vendor).name} at {clash.place.name}, {span_text(clash.span)}"
}

fn span_text(span: Span) -> Text {
  if span.until == calendar.end { return "every day from {date(span.from)}" }

  "{date(span.from)} to {date(span.until - 1)} ({(span.until - span.from).with_noun("day")})"
}

fn content_text(note: Note) -> Text {
  match note.content {
    :tells(told) => {
      text = dated_text(told) + lateness_text(note.recorded - told.day)
      if told.corrects is some(number) { "{text}, correcting note {number}" } else { text }
    }
    :withdraws(number) => "note {number} was wrong"
  }
}

fn dated_text(told: Telling) -> Text { "{told.event_text()} on {date(told.day)}" }

fn lateness_text(days_late: Int) -> Text {
  if days_late == 0 { return "" }

  " ({days_late.abs().with_noun("day")} {if days_late > 0 { "late" } else { "ahead" }})"
}

fn period_cells(period: Period, condition: Condition, today: Day) -> List<Text> {
  var ending = match period.ending {
    :open => ""
    :ended(cause) => cause_text(cause)
    :lapsed(counted_from) => lapse_text(condition, counted_from, period.until)
  }

  if period.ending is not :open and period.until > today { ending += " (to come)" }

  ["{date(period.from)}", last_day_text(period.until), cause_text(period.started_by), ending]
}

fn span_cells(span: Span) -> List<Text> { ["{date(span.from)}", last_day_text(span.until)] }

fn last_day_text(until: DayOrEnd) -> Text {
  if until == calendar.end { "no end" } else { "{date(until - 1)}" }
}

fn cause_text(cause: Cause) -> Text {
  match cause {
    :note(number, event) => "{event} (note {number})"
    :turn(condition, :starts) => "start of {condition}"
    :turn(condition, :ends) => "end of {condition}"
    :turn(condition, :lapses) => "lapse of {condition}"
  }
}

fn lapse_text(condition: Condition, counted_from: Day, until: DayOrEnd) -> Text {
  length = condition.lapse else panic("only a condition that has a lapse lapses")
  paused = until - counted_from - signals.term(length, counted_from)
  text = "lapse, {length} from {date(counted_from)}"
  if paused == 0 { text } else { "{text} plus {paused.with_noun("paused day")}" }
}
