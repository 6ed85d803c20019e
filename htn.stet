// A hierarchical task planner. It turns a list of tasks into a sequence of actions, by breaking the
// tasks down in order and backtracking at dead ends.
//
// You bring types for states, tasks and actions, and two pure functions: `methods` offers ways to
// break down a task, and `apply` applies an action or says why it can't.

pub module

import ./src/domain
import ./src/plans
import ./src/search { Search }
import ./src/traces

pub type Item<Task: Owned, Action: Owned> = domain.Item<Task, Action>
pub type Method<Task: Owned, Action: Owned> = domain.Method<Task, Action>
pub type Applied<State: Owned> = domain.Applied<State>
pub type Methods<State: Owned, Task: Owned, Action: Owned> = domain.Methods<State, Task, Action>
pub type Apply<State: Owned, Action: Owned> = domain.Apply<State, Action>

pub type Plan<Task: Owned + Copy + Shown, Action: Owned + Copy + Shown> = plans.Plan<Task, Action>
pub type Node<Task: Owned, Action: Owned> = plans.Node<Task, Action>
pub type NodeKind<Task: Owned, Action: Owned> = plans.NodeKind<Task, Action>

pub type NoPlan<Task: Owned + Copy + Shown, Action: Owned + Copy + Shown> =
  traces.NoPlan<Task, Action>

pub type Trace<Task: Owned + Copy + Shown, Action: Owned + Copy + Shown> =
  traces.Trace<Task, Action>

pub type DeadEnd<Task: Owned + Copy + Shown, Action: Owned + Copy + Shown> =
  traces.DeadEnd<Task, Action>

pub type Cause<Task: Owned, Action: Owned> = traces.Cause<Task, Action>
pub type Attempt<Task: Owned> = traces.Attempt<Task>

// Returns the first plan that does all the tasks, trying methods in the order that they're offered.
// The budget is in steps, and a step takes up one task or one action.
pub fn plan<State: Owned + Copy, Task: Owned + Copy + Shown, Action: Owned + Copy + Shown>(
  state: State,
  tasks: [Task],
  methods: Methods<State, Task, Action>,
  apply: Apply<State, Action>,
  budget: Size,
) -> Plan<Task, Action> fails NoPlan<Task, Action> {
  Search<State, Task, Action>.new(state, tasks).run(methods, apply, budget)
}
