// Small helpers that the tests of several modules share.

// Joins lines as the player reads them, whichever way they were wrapped.
pub fn flowed(lines: [Text]) -> Text { lines.join(" ").words().list().join(" ") }
