// The tasks around an item. Copies share them, so that every item and dead end can have its own
// path.

import ./stack { Stack }

// A task, and the method that was being tried for it.
pub data Attempt<Task: Owned> { task: Task, method: Text }

Attempt<Task: Owned + Shown> is Shown {
  fn text(self) -> Text { "{@task}: {@method}" }
}

// `number` tells one attempt from another. It's the tracer's time when that began, or is negative
// for one that an old plan has.
pub data Level<Task: Owned> { attempt: Attempt<Task>, number: Int, slot: Slot }

// Where a task stands: the number of the attempt that it's a part of, and how many items wait
// behind it. That's the same however often the search takes it up, and whether it's kept or
// replanned.
pub data Slot { parent: Int?, waiting: Size }

pub type TaskPath<Task: Owned> { levels: Stack<Level<Task>> = Stack() }

pub fn TaskPath.new() -> TaskPath<Task> { TaskPath {} }

pub fn TaskPath.size(self) -> Size { @levels.size() }

pub fn TaskPath.innermost<Task: Owned + Copy>(self) -> read Attempt<Task>? {
  (try @levels.peek()).attempt
}

pub fn TaskPath.push<Task: Owned + Copy>(
  edit self,
  take attempt: Attempt<Task>,
  number: Int,
  waiting: Size,
) {
  claim @size() == (old self).size() + 1

  slot = Slot { parent: @levels.peek()?.number, waiting }
  @levels.push(Level { attempt, number, slot })
}

pub fn TaskPath.pop<Task: Owned + Copy>(edit self) -> Level<Task>? { @levels.pop() }

pub fn TaskPath.outermost_first<Task: Owned + Copy>(self) -> List<Attempt<Task>> {
  @levels.bottom_first().map(level => level.attempt)
}
