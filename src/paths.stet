// The tasks around an item. Copies share them, so that every item and dead end can have its own
// path.

import ./numbers { Time }
import ./stack { Stack }

// A recursive method can make a path thousands of tasks long, so its text only shows its ends.
const tasks_at_each_end = 4

// A task, and the method that was being tried for it.
pub data Attempt<Task: Owned> { task: Task, method: Text }

Attempt<Task: Owned + Shown> is Shown {
  fn text(self) -> Text { "{@task}: {@method}" }
}

// Tells one attempt from another. The search began it at some time, or else it's at some position
// in an old plan.
pub type AttemptId = begun_at(Time) | in_old_plan(Size)

pub data Level<Task: Owned> {
  attempt: Attempt<Task>,
  id: AttemptId,
  // How many items wait behind the task.
  waiting: Size,
  // If this is past the path's outer end, that end, so that showing it doesn't take a long walk.
  outer_end: Stack<Level<Task>>,
}

// Where a task stands: the attempt that it's a part of, and how many items wait
// behind it. That's the same however often the search takes it up, and whether it's kept or
// replanned.
pub data Slot { parent: AttemptId?, waiting: Size }

pub type TaskPath<Task: Owned> { levels: Stack<Level<Task>> = Stack() }

pub fn TaskPath.new() -> TaskPath<Task> { TaskPath {} }

pub fn TaskPath.size(self) -> Size { @levels.size() }

pub fn TaskPath.innermost<Task: Owned + Copy>(self) -> read Attempt<Task>? {
  (try @levels.peek()).attempt
}

pub fn TaskPath.push<Task: Owned + Copy>(
  edit self,
  take attempt: Attempt<Task>,
  id: AttemptId,
  waiting: Size,
) {
  claim @size() == (old self).size() + 1

  outer_end = if @size() == tasks_at_each_end { @levels } else { @outer_end() }
  @levels.push(Level { attempt, id, waiting, outer_end })
}

// Returns the slot of a level that's directly under this path.
pub fn TaskPath.slot_of<Task: Owned + Copy>(self, level: Level<Task>) -> Slot {
  Slot { parent: @levels.peek()?.id, waiting: level.waiting }
}

fn TaskPath.outer_end<Task: Owned + Copy>(self) -> Stack<Level<Task>> {
  @levels.peek()?.outer_end else Stack()
}

pub fn TaskPath.pop<Task: Owned + Copy>(edit self) -> Level<Task>? { @levels.pop() }

pub fn TaskPath.outermost_first<Task: Owned + Copy>(self) -> List<Attempt<Task>> {
  @levels.bottom_first().map(level => level.attempt)
}

// This takes no longer for a long path.
pub fn TaskPath.abridged<Task: Owned + Copy + Shown>(self) -> Text {
  hidden = @size() - 2 * tasks_at_each_end
  if hidden <= 1 { return labels(@levels.bottom_first()) }

  inner_end = @levels.top_items(tasks_at_each_end).reversed()
  "{labels(@outer_end().bottom_first())} > ({hidden.with_commas()} more) > {labels(inner_end)}"
}

fn labels<Task: Owned + Shown>(levels: [Level<Task>]) -> Text {
  levels.map(level => "{level.attempt}").join(" > ")
}
