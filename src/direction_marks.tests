// Makes names as they may be pasted, for the tests of the commands and of the notes file.

const direction_marks =
  "\u{61c}\u{200e}\u{200f}\u{202a}\u{202b}\u{202c}\u{202d}\u{202e}\u{2066}\u{2067}\u{2068}\u{2069}"

// Returns the name with each direction mark in each position, and then with all of them everywhere.
pub fn marked_spellings(name: Str) -> List<Text> {
  letters = name.char_list().map(char => "{char}")
  var spellings = List<Text>()
  for mark in direction_marks.chars {
    for at in 0..=letters.size {
      spellings.push("{letters[..at].join("")}{mark}{letters[at..].join("")}")
    }
  }

  spellings.push("{direction_marks}{letters.join(direction_marks)}{direction_marks}")
  spellings
}
