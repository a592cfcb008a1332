// A mistake on one line of the rules or the notes.
pub data Mistake { line: Int, message: Text }
