// The tasks around an item. Copies share them, so that every item and dead end can have its own
// path.

import ./stack { Stack }

// A task, and the method that was being tried for it.
pub data Attempt<Task: Owned> { task: Task, method: Text }

Attempt<Task: Owned + Shown> is Shown {
  fn text(self) -> Text { "{@task}: {@method}" }
}

pub type TaskPath<Task: Owned> { attempts: Stack<Attempt<Task>> = Stack() }

pub fn TaskPath.new() -> TaskPath<Task> { TaskPath {} }

pub fn TaskPath.size(self) -> Size { @attempts.size() }

pub fn TaskPath.innermost<Task: Owned + Copy>(self) -> read Attempt<Task>? { @attempts.peek() }

pub fn TaskPath.push<Task: Owned + Copy>(edit self, take attempt: Attempt<Task>) {
  claim @size() == (old self).size() + 1

  @attempts.push(attempt)
}

pub fn TaskPath.pop<Task: Owned + Copy>(edit self) -> Attempt<Task>? { @attempts.pop() }

pub fn TaskPath.outermost_first<Task: Owned + Copy>(self) -> List<Attempt<Task>> {
  @attempts.bottom_first()
}
