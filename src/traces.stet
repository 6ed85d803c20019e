// Why there's no plan, as data and in words.

import ./domain { Item }
import ./paths { Attempt, TaskPath }

pub type NoPlan<Task: Owned + Copy + Shown, Action: Owned + Copy + Shown> =
  // Every alternative failed, so a larger budget won't help.
  | exhausted(Trace<Task, Action>)
  // There may be a plan, but the budget ran out first.
  | out_of_steps(Trace<Task, Action>)

pub data Trace<Task: Owned + Copy + Shown, Action: Owned + Copy + Shown> {
  // The dead ends that the search never got past, in the order that they were first met, but with
  // circles last. If the budget ran out, the place where it did comes before them. Getting further
  // when the same task is broken down another time doesn't count. Nor does going in a circle, so if
  // one is here, so is each dead end inside the task that's going round.
  blockers: List<DeadEnd<Task, Action>>,
  // The dead ends that it found a way around. They show why a better method wasn't used.
  avoided: List<DeadEnd<Task, Action>>,
  steps: Size,
}

pub type DeadEnd<Task: Owned + Copy + Shown, Action: Owned + Copy + Shown> {
  pub readonly cause: Cause<Task, Action>,
  pub readonly times: Size,
  // If this was in a task after one that's being added, that's the new task, and a method for it
  // that led here.
  pub readonly after_adding: Attempt<Task>?,
  within: TaskPath<Task>,
}

pub type Cause<Task: Owned, Action: Owned> =
  | no_method(Task)
  // When a task is added, a later one keeps its method. This one has no items, and its task is no
  // longer offered any such method. The path ends with it.
  | no_longer_holds(Attempt<Task>)
  | refused(Action, Text)
  | stopped_before(Item<Task, Action>)
  // A search with memory came back to a situation that it was still searching. This is the first
  // task that there was to do.
  | circle(Task)

pub fn dead_end<Task: Owned + Copy + Shown, Action: Owned + Copy + Shown>(
  take cause: Cause<Task, Action>,
  times: Size,
  take within: TaskPath<Task>,
  take after_adding: Attempt<Task>?,
) -> DeadEnd<Task, Action> {
  DeadEnd { cause, times, within, after_adding }
}

// Returns the tasks that were stuck here, from the outermost in. If it was met several times,
// that's for one of them, and for a blocker, one that the search never got past.
pub fn DeadEnd.path(self) -> List<Attempt<Task>> { @within.outermost_first() }

pub fn NoPlan.details(self) -> read Trace<Task, Action> {
  match self {
    :exhausted(details) | :out_of_steps(details) => details
  }
}

// Returns a report of several lines, which lists up to `limit` dead ends of each kind and counts
// the rest. It takes time by its own length, however deep they are.
pub fn NoPlan.explain(self, limit: Size = 10) -> Text {
  var report = @verdict()
  report.add(section("stuck on", @details().blockers, limit))
  report.add(section("worked around", @details().avoided, limit))
  report
}

fn NoPlan.verdict(self) -> Text {
  steps = @details().steps.with_noun("step", "steps")
  match self {
    :exhausted(_) => "no plan: every alternative failed, in {steps}"
    :out_of_steps(_) => "no plan yet: the budget of {steps} ran out"
  }
}

fn section<Task: Owned + Copy + Shown, Action: Owned + Copy + Shown>(
  title: Str,
  dead_ends: [DeadEnd<Task, Action>],
  limit: Size,
) -> Text {
  if dead_ends.is_empty() { return "" }

  var text = "\n{title}:"
  for each in dead_ends.first_items(limit) {
    text.add("\n  {each.cause}")
    if each.times > 1 { text.add(" ({each.times.with_commas()} times)") }
    if each.within.size() > 0 { text.add("\n    in {each.within.abridged()}") }
    if each.after_adding is some(way) { text.add("\n    after adding {way}") }
  }

  if dead_ends.size > limit {
    text.add("\n  and {(dead_ends.size - limit).with_commas()} more")
  }

  text
}

// One line, for a log.
NoPlan<Task: Owned + Copy + Shown, Action: Owned + Copy + Shown> is Shown {
  fn text(self) -> Text {
    first = @details().blockers.first() else return @verdict()
    "{@verdict()} ({first.cause})"
  }
}

Cause<Task: Owned + Shown, Action: Owned + Shown> is Shown {
  fn text(self) -> Text {
    match self {
      :no_method(task) => "no method applies to {task}"
      :no_longer_holds(kept) => "{kept.task}'s \"{kept.method}\" no longer holds"
      :refused(action, reason) => "{action} was refused: {reason}"
      :stopped_before(:task(task)) => "stopped before {task}"
      :stopped_before(:action(action)) => "stopped before {action}"
      :circle(task) => "{task} is going in a circle"
    }
  }
}
