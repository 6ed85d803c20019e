// The numbers that the search, its tracer and its memory pass around. Each has a type of its own,
// so that one can't be taken for another.

// A time in a search, which is how many items it has taken up.
pub type Time = distinct Int

// One of a trace's entries, which stands for all the dead ends that read the same.
pub type EntryId = distinct Int

// One of the times that a search with memory met a dead end.
pub type MeetingId = distinct Int
