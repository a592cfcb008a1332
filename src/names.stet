// The names of vendors and places: which can be used, and which spellings are the same.
import unicode
import ./mistake { Refused }

// Two spellings are the same vendor if they have the same key.
pub type Vendor { pub readonly name: Text, pub readonly key: Text }

pub fn Vendor.named(typed: Str) -> Vendor? {
  (name, key) = try name_and_key(typed)
  Vendor { name, key }
}

pub fn Vendor.parse(typed: Str) -> Vendor { Vendor.named(typed) else fail bad_name("vendor") }

// Somewhere to sell. Its spellings match as a vendor's do.
pub type Place { pub readonly name: Text, pub readonly key: Text }

pub fn Place.named(typed: Str) -> Place? {
  (name, key) = try name_and_key(typed)
  Place { name, key }
}

pub fn Place.parse(typed: Str) -> Place { Place.named(typed) else fail bad_name("place") }

fn bad_name(owner: Str) -> Refused {
  Refused { message: "the {owner}'s name is blank, or can't be printed" }
}

// Returns none for a name that's blank or can't be printed.
fn name_and_key(typed: Str) -> (Text, Text)? {
  name = unicode.words(without_direction_marks(typed)).join(" ")
  key = name_key(name)
  if key.is_empty() or name.chars.any(char => char.is_unsafe_to_print()) { return none }

  (name, key)
}

// These come with pasted Arabic and Hebrew names. If they were shown, they could turn a row around.
// `named` and `parse` remove them, so other code needs this only for text that isn't yet a name.
pub fn without_direction_marks(name: Str) -> Text {
  if name.is_ascii() { return name }

  var kept = ""
  kept.reserve(name.size)
  for char in name.chars {
    if not is_direction_mark(char) { kept.push_char(char) }
  }

  kept
}

pub fn has_direction_marks(text: Str) -> Bool { text.chars.any(is_direction_mark) }

fn is_direction_mark(char: Char) -> Bool {
  char is '\u{61c}' | '\u{200e}' | '\u{200f}' | '\u{202a}'..='\u{202e}' | '\u{2066}'..='\u{2069}'
}

// Turkish pairs I with ı and İ with i, where other languages pair I with i. So for case not to
// count, all four have to be one letter.
fn name_key(name: Str) -> Text {
  var visible = ""
  visible.reserve(name.size)
  for char in name.chars {
    if not unicode.is_default_ignorable(char) { visible.push_char(char) }
  }

  folded = unicode.name_key(visible.words().list().join(" "))
  unicode.nfc(folded.replace("ı", "i").replace("i\u{307}", "i"))
}
