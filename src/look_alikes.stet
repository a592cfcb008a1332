// Finds vendors who may be one person, written in more than one way.
import text_search
import unicode
import ./names { Vendor }
import ./notes { Note }

// Returns each group of look-alike vendors as their first notes. The groups, and the notes in each,
// are in the order of `all`.
pub fn groups(all: [Note]) -> List<List<Note>> {
  var seen = Set<Text>()
  var firsts = List<Note>()
  for note in all {
    if seen.add(note.vendor.key) { firsts.push(note) }
  }

  firsts.group_by(note => bare_name(note.vendor)).values().filter(group => group.size > 1)
}

// Returns the name without its case, accents, punctuation and spaces.
fn bare_name(vendor: Vendor) -> Text {
  var bare = ""
  for char in text_search.fold(vendor.key).chars {
    if not is_left_out(char) { bare.push_char(char) }
  }

  bare
}

fn is_left_out(char: Char) -> Bool {
  match unicode.category(char) {
    :connector_punctuation | :dash_punctuation | :open_punctuation | :close_punctuation => true
    :initial_punctuation | :final_punctuation | :other_punctuation | :space_separator => true
    // People type an apostrophe as a lone accent, such as ` or ´, or as a letter, such as ʼ or ʻ.
    :modifier_symbol => true
    :modifier_letter => char is '\u{2b9}'..='\u{2bf}'
    // `fold` leaves some rare accents. A script's own marks, such as Hindi's vowels, are spelling.
    :nonspacing_mark => unicode.script(char) is :inherited
    else => false
  }
}
