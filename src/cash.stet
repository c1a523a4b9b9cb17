// The numbers that the planner works with. Money is in whole units of one currency. The upper
// bounds are far beyond any real machine, and are there so that sums can't overflow.

pub type Amount = Int where 1 <= it <= 1_000_000_000_000

// The face value of a banknote.
pub type Note = Int where 1 <= it <= 1_000_000_000

pub type NoteCount = Int where 0 <= it <= 1_000_000
pub type PositiveCount = NoteCount where it >= 1
