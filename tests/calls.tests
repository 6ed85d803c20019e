// Makes each of the planner's calls with memory or without, so that one test can try both. Without
// memory, the key goes unused.

import htn { Apply, KeyOf, Methods, Plan }

pub fn plan<State: Owned + Copy, Task: Owned + Copy + Shown + Key, Action: Owned + Copy + Shown + Key, StateKey: Owned + Copy + Key>(
  with_memory: Bool,
  state: State,
  tasks: [Task],
  methods: Methods<State, Task, Action>,
  apply: Apply<State, Action>,
  key: KeyOf<State, StateKey>,
  budget: Size,
) -> Plan<Task, Action> {
  if with_memory {
    htn.plan_with_memory(state, tasks, methods, apply, key, budget)
  } else {
    htn.plan(state, tasks, methods, apply, budget)
  }
}

pub fn repair<State: Owned + Copy, Task: Owned + Copy + Shown + Key, Action: Owned + Copy + Shown + Key, StateKey: Owned + Copy + Key>(
  with_memory: Bool,
  state: State,
  edit current: Plan<Task, Action>,
  methods: Methods<State, Task, Action>,
  apply: Apply<State, Action>,
  key: KeyOf<State, StateKey>,
  budget: Size,
) -> htn.Repair {
  if with_memory {
    htn.repair_with_memory(state, edit current, methods, apply, key, budget)
  } else {
    htn.repair(state, edit current, methods, apply, budget)
  }
}

pub fn add_task<State: Owned + Copy, Task: Owned + Copy + Shown + Key, Action: Owned + Copy + Shown + Key, StateKey: Owned + Copy + Key>(
  with_memory: Bool,
  state: State,
  edit current: Plan<Task, Action>,
  task: Task,
  methods: Methods<State, Task, Action>,
  apply: Apply<State, Action>,
  key: KeyOf<State, StateKey>,
  budget: Size,
) {
  if with_memory {
    htn.add_task_with_memory(state, edit current, task, methods, apply, key, budget)
  } else {
    htn.add_task(state, edit current, task, methods, apply, budget)
  }
}
