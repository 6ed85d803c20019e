// Catches the answer of a call that finds no plan, and reads its trace.

import htn { NoPlan, Trace }

pub fn failure<Answer, Task: Owned + Copy + Shown, Action: Owned + Copy + Shown>(
  search: fn() -> Answer fails NoPlan<Task, Action>,
) -> NoPlan<Task, Action> {
  _ = search() catch why { return why }
  panic("there's a plan")
}

pub fn exhausted<Answer, Task: Owned + Copy + Shown, Action: Owned + Copy + Shown>(
  search: fn() -> Answer fails NoPlan<Task, Action>,
) -> Trace<Task, Action> {
  :exhausted(details) = failure(search) else panic("the budget ran out")
  details
}

pub fn blockers<Task: Owned + Copy + Shown, Action: Owned + Copy + Shown>(
  details: Trace<Task, Action>,
) -> List<Text> {
  details.blockers.map(each => "{each.cause}")
}
