// What the office knew at the end of one day. Every answer is worked out from this alone.
import ./calendar { Day }
import ./notes { Note, Vendor }
import ./rules { Rules }
import ./timeline { Timeline }

pub type Office {
  pub readonly rules: Rules,
  pub readonly notes: List<Note>,
  pub readonly today: Day,
}
  claim every note in @notes { note.recorded <= @today }

pub fn Office.new(take rules: Rules, all_notes: [Note], today: Day) -> Office {
  Office { rules, notes: notes.known_on(all_notes, today), today }
}

pub proof fn later_notes_change_nothing(
  rules: Rules,
  known: [Note],
  later: [Note],
  all: [Note],
  day: Day,
) {
  require all == known + later, every note in later { note.recorded > day }
  claim identical(Office.new(rules, all, day), Office.new(rules, known, day))
}

// Finds a vendor, as their first note spells them.
pub fn Office.vendor(self, typed: Str) -> Vendor? {
  wanted = try Vendor.named(typed)
  @notes.first_where(note => note.vendor.key == wanted.key)?.vendor
}

pub fn Office.timeline(self, vendor: Vendor) -> Timeline {
  timeline.derive(@rules, notes.events(notes.about(@notes, vendor)))
}
