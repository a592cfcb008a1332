// The office's notes. Each has the day that it was recorded, apart from the day that it tells of.
import ./calendar { Day }
import ./names { Place, Vendor }

pub type Content = tells(Telling) | withdraws(number: Int)

// What a note says happened. If it `corrects` a note, this is what that one should have said.
pub data Telling { event: Text, day: Day, place: Place? = none, corrects: Int? = none }

// The event as the notes file and the answers give it, such as "spot_given at library".
pub fn Telling.event_text(self) -> Text {
  if @place is some(named) { "{@event} at {named.name}" } else { @event }
}

pub data Note { number: Int, recorded: Day, vendor: Vendor, content: Content, remark: Text = "" }

// Returns none for a withdrawal.
pub fn Note.telling(self) -> read Telling? {
  if @content is :tells(told) { told } else { none }
}

pub fn Note.place(self) -> Place? { @telling()?.place }

// Returns what the note says happened, for the rules to work on, or none for a withdrawal.
pub fn Note.event(self) -> Event? {
  told = try @telling()
  Event { name: told.event, day: told.day, note_number: @number, place: told.place }
}

// Returns the number of the note that this one withdraws or corrects, which then no longer counts.
pub fn Note.cancels(self) -> Int? {
  match @content {
    :tells(told) => told.corrects
    :withdraws(number) => number
  }
}

// Notes are only ever added, so a wrong one is withdrawn or corrected by a later one.
pub type Notebook { pub readonly notes: List<Note> = [], canceled: Set<Int> = Set() }
  claim every number: Int {
    @canceled.has(number) == any note in @notes { note.cancels() == number }
  }
  claim every at, note in @notes { note.number == at + 1 }
  claim every at in 1..@notes.size { @notes[at - 1].recorded <= @notes[at].recorded }
  // A withdrawal or a correction is among the same vendor's notes as the one that it cancels, so it
  // can't be missed.
  claim every at, note in @notes {
    if note.cancels() is some(number) {
      1 <= number <= at and @notes[number - 1].vendor.key == note.vendor.key
    }
  }
  // No note is canceled twice, so two corrections can't make two events out of one.
  claim every i in 0..@notes.size {
    every j in i + 1..@notes.size {
      @notes[i].cancels() is none or @notes[i].cancels() != @notes[j].cancels()
    }
  }
  // A correction tells of the same event as the note that it corrects, on another day or elsewhere.
  claim every note in @notes {
    if note.content is :tells(now) and now.corrects is some(number) {
      @notes.get(number - 1)?.content is some(:tells(was))
        and was.event == now.event
        and (was.day != now.day or was.place?.key != now.place?.key)
    }
  }

pub type Refusal =
  | wrong_number(expected: Int)
  | recorded_before(latest: Day)
  | no_such_note(Int)
  | is_a_withdrawal(Int)
  | other_vendor(Int)
  | already_withdrawn(Int)
  | already_corrected(number: Int, correction: Int)
  | other_event(Int)
  | no_change(Int)

pub Refusal is Shown {
  fn text(self) -> Text {
    match self {
      :wrong_number(expected) => "this should be note {expected}"
      :recorded_before(latest) => {
        "the last note was recorded on {calendar.date(latest)}, so the next can't be recorded earlier"
      }
      :no_such_note(number) => "there's no note {number}"
      :is_a_withdrawal(number) =>
        "note {number} is a withdrawal. To undo it, record the event again"
      :other_vendor(number) => "note {number} is about another vendor"
      :already_withdrawn(number) => "note {number} is already withdrawn"
      :already_corrected(number, correction) => "note {number} was corrected by note {correction}"
      :other_event(number) => "note {number} tells of another event"
      :no_change(number) => "neither the day nor the place of note {number} would change"
    }
  }
}

pub fn Notebook.new() -> Notebook { Notebook {} }

pub fn Notebook.next_number(self) -> Int { @notes.size + 1 }

pub fn Notebook.note(self, number: Int) -> Note fails Refusal {
  if not 1 <= number <= @notes.size { fail Refusal.no_such_note(number) }

  @notes[number - 1]
}

// Returns what note `number` tells, if a new note about `vendor` may withdraw or correct it. Staff
// are only told the first reason that it may not, so the order of these tests matters.
pub fn Notebook.telling_to_cancel(self, number: Int, vendor: Vendor) -> Telling fails Refusal {
  target = @note(number)
  told = target.telling() else fail Refusal.is_a_withdrawal(number)
  if target.vendor.key != vendor.key { fail Refusal.other_vendor(number) }
  if not @canceled.has(number) { return told }

  later = @notes.first_where(note => note.cancels() == number) else panic("a note canceled it")
  if later.content is :withdraws(_) { fail Refusal.already_withdrawn(number) }
  fail Refusal.already_corrected(number, later.number)
}

pub fn Notebook.add(edit self, note: Note) fails Refusal {
  claim @notes == if succeeds { old @notes + [note] } else { old @notes }

  if note.number != @next_number() { fail Refusal.wrong_number(@next_number()) }
  if @notes.last() is some(last) and note.recorded < last.recorded {
    fail Refusal.recorded_before(last.recorded)
  }

  if note.cancels() is some(number) {
    was = @telling_to_cancel(number, note.vendor)
    if note.content is :tells(now) {
      if now.event != was.event { fail Refusal.other_event(number) }
      if now.day == was.day and now.place?.key == was.place?.key { fail Refusal.no_change(number) }
    }

    @canceled.add(number)
  }

  @notes.push(note)
}

// Returns what the office knew at the end of `day`.
pub fn known_on(notes: [Note], day: Day) -> List<Note> {
  claim every note: Note {
    result.has(note) == (notes.has(note) and note.recorded <= day)
  }

  notes.filter(note => note.recorded <= day)
}

pub fn about(notes: [Note], vendor: Vendor) -> List<Note> {
  notes.filter(note => note.vendor.key == vendor.key)
}

// Returns the vendor as their first note spells them, or none if they have no notes.
pub fn first_spelling(notes: [Note], vendor: Vendor) -> Vendor? {
  notes.first_where(note => note.vendor.key == vendor.key)?.vendor
}

// Something that happened. It leaves out when the office heard of it, so that can't matter.
pub data Event { name: Text, day: Day, note_number: Int, place: Place? = none }

pub spec fn tells_of(notes: [Note], event: Event) -> Bool {
  (any note in notes { note.event() == event })
    and not any note in notes { note.cancels() == event.note_number }
}

// Returns the events whose notes haven't been withdrawn or corrected.
pub fn events(notes: [Note]) -> List<Event> {
  claim every event: Event { result.has(event) == tells_of(notes, event) }

  canceled = cancellations(notes)
  var found = List<Event>()
  for at, note in notes {
    invariant every event: Event {
      found.has(event)
        == (not canceled.has(event.note_number) and any i in 0..at { notes[i].event() == event })
    }

    if not canceled.has(note.number) and note.event() is some(event) { found.push(event) }
  }

  found
}

// `noted.arrival_is_ignored` covers the days and the places. This adds the rest of an event: the
// number of its note, which a period cites, and its place even if nobody comes to have that.
pub proof fn lateness_changes_no_event(late: [Note], on_time: [Note], event: Event) {
  require late.size == on_time.size
  require every at, note in late {
    on_time[at] == Note { ..note, recorded: on_time[at].recorded }
  }

  claim events(late).has(event) == events(on_time).has(event)
}

pub type Cancellation = withdrawn | corrected_by(number: Int)

// Says what became of each note that no longer counts, by its number.
pub fn cancellations(notes: [Note]) -> Map<Int, Cancellation> {
  claim every number: Int {
    result.has(number) == any note in notes { note.cancels() == number }
  }

  var found = Map<Int, Cancellation>()
  for note in notes {
    number = note.cancels() else continue
    found[number] = if note.content is :withdraws(_) {
      :withdrawn
    } else {
      :corrected_by(note.number)
    }
  }

  found
}
