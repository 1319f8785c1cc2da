// What's wrong with an input, in words for the person who wrote it.

// The failure of anything that reads a piece of one line.
pub data Mistake { message: Text }
