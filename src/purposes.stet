// What tells planning, repair and adding apart. They're all one search, which does the items on its
// agenda, and then follows an old plan if there is one.

import ./goals { Keeping }

// Each of these lists has an item for each node of the old plan.
pub type Purpose =
  // There's no old plan.
  | planning
  // The old plan's tasks may be planned afresh. These are the scopes that start at each node,
  // widest first.
  | repairing(List<List<Scope>>)
  // A new task comes first, and the old plan's tasks can only be kept. These say which of them have
  // lapsed: they have no items, and wouldn't hold even without the new task.
  | adding(List<Bool>)

// A stretch of the old plan that a repair may plan afresh.
pub type Scope =
  // One task, until the search has got through it. If these lasted longer, each task that worked
  // would double the cost of a later dead end.
  | task
  // One task, for as long as the search goes on.
  | lasting_task
  // Every task from here to the end of the plan.
  | rest

// How far a try has departed from the old plan, which decides what it does with the next old task.
pub type Stage =
  // So far it's the old plan, so the task is kept without asking.
  | as_before
  // An earlier task has been replanned or added. This one is kept, but if its method has no items,
  // that has to be checked.
  | after_a_change
  // No more tasks are kept.
  | afresh

pub fn Purpose.first_stage(self) -> Stage {
  match self {
    :planning => :afresh
    :repairing(_) => :as_before
    :adding(_) => :after_a_change
  }
}

pub fn Purpose.scopes_at(self, at: Size) -> [Scope] {
  if self is :repairing(scopes) { scopes[at] } else { [] }
}

// Whether an old task that doesn't work is a dead end, as opposed to one to plan afresh.
pub fn Purpose.are_old_tasks_fixed(self) -> Bool { self is :adding(_) }

// Whether the old task at a position is kept even though its method doesn't hold.
pub fn Purpose.excuses(self, at: Size) -> Bool { self is :adding(lapsed) and lapsed[at] }

// A purpose and a stage in the terms of a goal, which is how the search's claims see them.
pub spec fn Purpose.keeping(self, stage: Stage) -> Keeping {
  match stage {
    :as_before => :any_task
    :after_a_change => if self is :adding(_) { :every_task } else { :tasks_with_items }
    :afresh => :no_task
  }
}

pub spec fn Purpose.lapsed(self, stage: Stage) -> [Bool] {
  if stage == :after_a_change and self is :adding(lapsed) { lapsed } else { [] }
}
