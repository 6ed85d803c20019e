// Going in a circle is no way around a dead end. So a circle that's a blocker brings with it every
// dead end inside the task that's going round, and this works out which those are.
//
// Paths can be as long as the search, but they share their outer tasks. So each walk along one
// stops at the first level that an earlier walk has seen.

import ./numbers { EntryId, MeetingId, Time }
import ./paths { AttemptId, Slot, TaskPath }

// One of the times that a dead end was met. If it's a circle, that began when the search was first
// in the situation that it has come back to.
pub data Meeting<Task: Owned> {
  entry: EntryId,
  within: TaskPath<Task>,
  circle_began_at: Time? = none,
}

// A circle that the search hasn't got past. If memory has spared a search that would have gone
// round it again, `spared_within` is where, and `closed_at` is when.
data Circle<Task: Owned> {
  within: TaskPath<Task>,
  began_at: Time,
  closed_at: Time,
  spared_within: TaskPath<Task>? = none,
}

// Only a search with memory can meet a circle, so for any other this stays empty.
pub type CircleLog<Task: Owned + Copy + Shown> {
  // A meeting's id is its position.
  meetings: List<Meeting<Task>> = [],
  // These are in the order that they closed.
  circles: List<Circle<Task>> = [],
}

pub fn CircleLog.new() -> CircleLog<Task> { CircleLog {} }

pub fn CircleLog.add(edit self, take meeting: Meeting<Task>) { @meetings.push(meeting) }

pub fn CircleLog.last_id(self) -> MeetingId? {
  if @meetings.is_empty() { none } else { MeetingId(@meetings.size - 1) }
}

pub fn CircleLog.meeting(self, id: MeetingId) -> read Meeting<Task> { @meetings[Int(id)] }

// Notes that a circle has closed, where the search has never got any further.
pub fn CircleLog.blame(edit self, take within: TaskPath<Task>, began_at: Time, now: Time) {
  @circles.push(Circle { within, began_at, closed_at: now })
}

// Notes that a search from `spared_within` would have been blocked as at an earlier meeting. That
// only matters here if it was a circle.
pub fn CircleLog.blame_again(edit self, id: MeetingId, spared_within: TaskPath<Task>, now: Time) {
  began_at = @meeting(id).circle_began_at else return
  @circles.push(Circle { within: @meeting(id).within, began_at, closed_at: now, spared_within })
}

// Notes that the search has got past the circles that closed after some time.
pub fn CircleLog.clear_after(edit self, time: Time) {
  while @circles.last() is some(circle) and circle.closed_at > time { _ = @circles.pop() }
}

// Returns the first path of each entry that was met inside a task that's going round.
pub fn CircleLog.dead_ends_inside(self) -> Map<EntryId, TaskPath<Task>> {
  var found = Map<EntryId, TaskPath<Task>>()
  if @circles.is_empty() { return found }

  slots = going_round(@circles)
  var known = Map<AttemptId, Bool>()
  for meeting in @meetings {
    if not found.has(meeting.entry) and is_inside(meeting.within, slots, edit known) {
      found[meeting.entry] = meeting.within
    }
  }

  found
}

// A task around a circle.
data Outer<Task: Owned> { task: Task, slot: Slot }

// Returns the tasks around the circles that were taken up on the way round, or print like one that
// was. That covers a recursion from its start, and not just from where it began to repeat.
fn going_round<Task: Owned + Copy + Shown>(circles: [Circle<Task>]) -> Set<Slot> {
  var around = Map<AttemptId, Outer<Task>>(), on_the_way = Set<Text>()

  // The circle that goes furthest back has to be the first to see a level.
  for circle in circles.sorted_by(each => each.began_at) {
    for id in add_levels(circle.within, edit around) {
      if id is :begun_at(time) and time > circle.began_at { on_the_way.add("{around[id].task}") }
    }
  }

  for circle in circles {
    if circle.spared_within is some(path) { _ = add_levels(path, edit around) }
  }

  Set.of(around.filter_map((_, outer) => if on_the_way.has("{outer.task}") {
    some(outer.slot)
  } else {
    none
  }))
}

// Returns the ids of the levels that are new.
fn add_levels<Task: Owned + Copy>(
  take path: TaskPath<Task>,
  edit seen: Map<AttemptId, Outer<Task>>,
) -> List<AttemptId> {
  var added = List<AttemptId>()
  while path.pop() is some(level) and not seen.has(level.id) {
    added.push(level.id)
    seen[level.id] = Outer { task: level.attempt.task, slot: path.slot_of(level) }
  }

  added
}

// Whether a path goes through any of some slots. `known` has the answer for each level that has
// been seen.
fn is_inside<Task: Owned + Copy>(
  take path: TaskPath<Task>,
  slots: Set<Slot>,
  edit known: Map<AttemptId, Bool>,
) -> Bool {
  var unknown = List<AttemptId>(), answer = false
  while path.pop() is some(level) {
    answer = slots.has(path.slot_of(level)) or known.get(level.id) == true
    if answer or known.has(level.id) { break }
    unknown.push(level.id)
  }

  for id in unknown { known[id] = answer }
  answer
}
