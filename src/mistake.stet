// The ways in which staff are told that something is wrong.

// A mistake on one line of the rules or the notes.
pub data Mistake { line: Int, message: Text }

// A command that can't be carried out, and why.
pub data Refused { message: Text }
