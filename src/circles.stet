// Works out which dead ends are inside a task that's going in a circle.
//
// Paths can be as long as the search, but they share their outer tasks. So each walk along one
// stops at the first level that an earlier walk has seen.

import ./paths { Level, Slot, TaskPath }

// One of the times that a dead end was met. `entry` is the tracer's entry for it. For a circle,
// `back_to` is when the search was first in the situation that it has come back to.
pub data Meeting<Task: Owned> { entry: Size, within: TaskPath<Task>, back_to: Size? }

// A circle that the search hasn't got past. If memory has spared a search that would have gone
// round it again, `spared_within` is where.
pub data Circle<Task: Owned> {
  within: TaskPath<Task>,
  back_to: Size,
  since: Size,
  spared_within: TaskPath<Task>? = none,
}

// Returns the first path of each entry that was met inside a task that's going round.
pub fn dead_ends_inside<Task: Owned + Copy + Shown>(
  circles: [Circle<Task>],
  meetings: [Meeting<Task>],
) -> Map<Size, TaskPath<Task>> {
  var found = Map<Size, TaskPath<Task>>()
  if circles.is_empty() { return found }

  slots = going_round(circles)
  var known = Map<Int, Bool>()
  for meeting in meetings {
    if not found.has(meeting.entry) and is_inside(meeting.within, slots, edit known) {
      found[meeting.entry] = meeting.within
    }
  }

  found
}

// Returns the tasks around the circles that were taken up on the way round, or print like one that
// was. That covers a recursion from its start, and not just from where it began to repeat.
fn going_round<Task: Owned + Copy + Shown>(circles: [Circle<Task>]) -> Set<Slot> {
  var around = Map<Int, Level<Task>>(), on_the_way = Set<Text>()

  // The circle that goes furthest back has to be the first to see a level.
  for circle in circles.sorted_by(each => each.back_to) {
    for number in add_levels(circle.within, edit around) {
      if number > circle.back_to { on_the_way.add("{around[number].attempt.task}") }
    }
  }

  for circle in circles {
    if circle.spared_within is some(path) { _ = add_levels(path, edit around) }
  }

  Set.of(around.filter_map((_, level) => if on_the_way.has("{level.attempt.task}") {
    some(level.slot)
  } else {
    none
  }))
}

// Returns the numbers of the levels that are new.
fn add_levels<Task: Owned + Copy>(
  take path: TaskPath<Task>,
  edit seen: Map<Int, Level<Task>>,
) -> List<Int> {
  var added = List<Int>()
  while path.pop() is some(level) and not seen.has(level.number) {
    added.push(level.number)
    seen[level.number] = level
  }

  added
}

// Whether a path goes through any of some slots. `known` has the answer for each level that has
// been seen.
fn is_inside<Task: Owned + Copy>(
  take path: TaskPath<Task>,
  slots: Set<Slot>,
  edit known: Map<Int, Bool>,
) -> Bool {
  var unknown = List<Int>(), answer = false
  while path.pop() is some(level) {
    answer = slots.has(level.slot) or known.get(level.number) == true
    if answer or known.has(level.number) { break }
    unknown.push(level.number)
  }

  for number in unknown { known[number] = answer }
  answer
}
