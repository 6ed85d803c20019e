// A hierarchical task planner. It turns a list of tasks into a sequence of actions, by breaking the
// tasks down in order and backtracking at dead ends.
//
// You bring types for states, tasks and actions, and two pure functions: `methods` offers ways to
// break down a task, and `apply` applies an action or says why it can't. To have the search
// remember where it has been, bring a third: `key` returns what matters about a state.

pub module

import ./src/additions
import ./src/domain
import ./src/goals {
  does, finishes, inserts, is_faithful, redoes, started, surrounds, top_level, unfinished,
  unstarted,
}
import ./src/paths
import ./src/plans
import ./src/repairs
import ./src/search { Search }
import ./src/traces

pub type Item<Task: Owned, Action: Owned> = domain.Item<Task, Action>
pub type Method<Task: Owned, Action: Owned> = domain.Method<Task, Action>
pub type Applied<State: Owned> = domain.Applied<State>
pub type Methods<State: Owned, Task: Owned, Action: Owned> = domain.Methods<State, Task, Action>
pub type Apply<State: Owned, Action: Owned> = domain.Apply<State, Action>
pub type KeyOf<State: Owned, StateKey: Owned> = domain.KeyOf<State, StateKey>

pub type Plan<Task: Owned + Copy + Shown, Action: Owned + Copy + Shown> = plans.Plan<Task, Action>
pub type Node<Task: Owned, Action: Owned> = plans.Node<Task, Action>
pub type NodeKind<Task: Owned, Action: Owned> = plans.NodeKind<Task, Action>

pub type NoPlan<Task: Owned + Copy + Shown, Action: Owned + Copy + Shown> =
  traces.NoPlan<Task, Action>

pub type Trace<Task: Owned + Copy + Shown, Action: Owned + Copy + Shown> =
  traces.Trace<Task, Action>

pub type DeadEnd<Task: Owned + Copy + Shown, Action: Owned + Copy + Shown> =
  traces.DeadEnd<Task, Action>

pub type Cause<Task: Owned, Action: Owned> = traces.Cause<Task, Action>
pub type Attempt<Task: Owned> = paths.Attempt<Task>

pub type Repair = unchanged | repaired

// Returns the first plan that does all the tasks, trying methods in the order that they're offered.
// The budget is in steps, and a step takes up one task or one action.
pub fn plan<State: Owned + Copy, Task: Owned + Copy + Shown, Action: Owned + Copy + Shown>(
  state: State,
  tasks: [Task],
  methods: Methods<State, Task, Action>,
  apply: Apply<State, Action>,
  budget: Size,
) -> Plan<Task, Action> fails NoPlan<Task, Action> {
  claim if succeeds { works(state, result, apply) }
  claim if succeeds { identical(top_level(result.nodes), tasks) }
  claim if succeeds { does(state, tasks, result.nodes, methods, apply) }
  claim if fails :exhausted(_) {
    every nodes: List<Node<Task, Action>> { not does(state, tasks, nodes, methods, apply) }
  }

  claim if succeeds { result.steps <= budget }
  claim if fails :out_of_steps(details) { details.steps == budget }

  search = Search<State, Task, Action>.new(state, tasks, :planning)
  draft = search.run(methods, apply, budget)
  prove does(state, tasks, draft.nodes, methods, apply)
  plans.of(draft, was_under_way: false)
}

// Plans as `plan` does, but turns back from any situation that it has been in before. A situation
// is a state's key, with all the tasks and actions that are still to do.
//
// The key has to be faithful, or plans may be missed: states that share it get the same methods and
// refusals, and each action takes them to states that share a key again.
pub fn plan_with_memory<State: Owned + Copy, Task: Owned + Copy + Shown + Key, Action: Owned + Copy + Shown + Key, StateKey: Owned + Copy + Key>(
  state: State,
  tasks: [Task],
  methods: Methods<State, Task, Action>,
  apply: Apply<State, Action>,
  key: KeyOf<State, StateKey>,
  budget: Size,
) -> Plan<Task, Action> fails NoPlan<Task, Action> {
  claim if succeeds { works(state, result, apply) }
  claim if succeeds { identical(top_level(result.nodes), tasks) }
  claim if succeeds { does(state, tasks, result.nodes, methods, apply) }
  claim if is_faithful(key, methods, apply) and fails :exhausted(_) {
    every nodes: List<Node<Task, Action>> { not does(state, tasks, nodes, methods, apply) }
  }

  claim if succeeds { result.steps <= budget }
  claim if fails :out_of_steps(details) { details.steps == budget }

  search = Search<State, Task, Action>.new(state, tasks, :planning)
  draft = search.run_with_memory(methods, apply, key, budget)
  prove does(state, tasks, draft.nodes, methods, apply)
  plans.of(draft, was_under_way: false)
}

// Makes the rest of a plan work from `state`, which is how the world is now. If it already does,
// nothing changes, whatever the budget. Otherwise the smallest task around the first refused action
// is planned again, and then wider ones. As a last resort, all that isn't done is planned afresh. A
// failure leaves the plan as it was.
//
// A task that's under way may be planned again, so methods should skip what the state shows is
// done. After a task that's planned again, a method with no items is kept only if its task is
// still offered one, by any name.
pub fn repair<State: Owned + Copy, Task: Owned + Copy + Shown, Action: Owned + Copy + Shown>(
  state: State,
  edit current: Plan<Task, Action>,
  methods: Methods<State, Task, Action>,
  apply: Apply<State, Action>,
  budget: Size,
) -> Repair fails NoPlan<Task, Action> {
  claim if succeeds { works(state, current, apply) }
  claim works(state, old current, apply) == (succeeds and result == :unchanged)
  claim if fails or result == :unchanged { identical(current, old current) }
  claim if succeeds and result == :repaired {
    redoes(state, old current, current.nodes, methods, apply)
      and identical(top_level(current.nodes), top_level(unfinished(old current.nodes, 0)))
  }

  claim if fails :exhausted(_) {
    every kept: Size {
      every nodes: List<Node<Task, Action>> {
        not finishes(state, old current, kept, nodes, methods, apply)
      }
    }
  }

  claim if succeeds and result == :repaired { current.steps <= budget }
  claim if fails :out_of_steps(details) { details.steps == budget }

  broken = plans.find_broken(current, state, apply) else return :unchanged
  current = repairs.replan(state, current, broken, methods, apply, budget)
  :repaired
}

// Repairs as `repair` does, with the memory that `plan_with_memory` has. It doesn't matter how the
// plan was made.
pub fn repair_with_memory<State: Owned + Copy, Task: Owned + Copy + Shown + Key, Action: Owned + Copy + Shown + Key, StateKey: Owned + Copy + Key>(
  state: State,
  edit current: Plan<Task, Action>,
  methods: Methods<State, Task, Action>,
  apply: Apply<State, Action>,
  key: KeyOf<State, StateKey>,
  budget: Size,
) -> Repair fails NoPlan<Task, Action> {
  claim if succeeds { works(state, current, apply) }
  claim works(state, old current, apply) == (succeeds and result == :unchanged)
  claim if fails or result == :unchanged { identical(current, old current) }
  claim if succeeds and result == :repaired {
    redoes(state, old current, current.nodes, methods, apply)
      and identical(top_level(current.nodes), top_level(unfinished(old current.nodes, 0)))
  }

  claim if succeeds and result == :repaired { current.steps <= budget }
  claim if fails :out_of_steps(details) { details.steps == budget }

  broken = plans.find_broken(current, state, apply) else return :unchanged
  current = repairs.replan_with_memory(state, current, broken, methods, apply, key, budget)
  :repaired
}

// Slips a task into a plan, straight after the last task that has been started, or else at the
// front. `state` is how the world is now. Finished tasks are left out, and the others keep their
// breakdowns, so the new task is done in the first way with which the rest of the plan works. If
// no action is left, every task is finished. A failure leaves the plan as it was.
//
// This repairs nothing, so if the plan may be broken, call `repair` first.
pub fn add_task<State: Owned + Copy, Task: Owned + Copy + Shown, Action: Owned + Copy + Shown>(
  state: State,
  edit current: Plan<Task, Action>,
  task: Task,
  methods: Methods<State, Task, Action>,
  apply: Apply<State, Action>,
  budget: Size,
) fails NoPlan<Task, Action> {
  claim if succeeds { works(state, current, apply) }
  claim if succeeds {
    surrounds(started(old current), task, unstarted(old current), current.nodes)
  }

  claim if succeeds {
    inserts(state, old current, task, current.nodes, methods, apply)
  }

  claim if succeeds and (old current).next() is none { identical(top_level(current.nodes), [task]) }
  claim if fails { identical(current, old current) }
  claim if fails :exhausted(_) {
    every nodes: List<Node<Task, Action>> {
      not inserts(state, old current, task, nodes, methods, apply)
    }
  }

  claim if succeeds { current.steps <= budget }
  claim if fails :out_of_steps(details) { details.steps == budget }

  current = additions.add(state, current, task, methods, apply, budget)
  proof goals.inserting_keeps_the_others(state, old current, task, current.nodes, methods, apply)
}

// Adds a task as `add_task` does, with the memory that `plan_with_memory` has.
pub fn add_task_with_memory<State: Owned + Copy, Task: Owned + Copy + Shown + Key, Action: Owned + Copy + Shown + Key, StateKey: Owned + Copy + Key>(
  state: State,
  edit current: Plan<Task, Action>,
  task: Task,
  methods: Methods<State, Task, Action>,
  apply: Apply<State, Action>,
  key: KeyOf<State, StateKey>,
  budget: Size,
) fails NoPlan<Task, Action> {
  claim if succeeds { works(state, current, apply) }
  claim if succeeds {
    surrounds(started(old current), task, unstarted(old current), current.nodes)
  }

  claim if succeeds {
    inserts(state, old current, task, current.nodes, methods, apply)
  }

  claim if succeeds and (old current).next() is none { identical(top_level(current.nodes), [task]) }
  claim if fails { identical(current, old current) }
  claim if succeeds { current.steps <= budget }
  claim if fails :out_of_steps(details) { details.steps == budget }

  current = additions.add_with_memory(state, current, task, methods, apply, key, budget)
  proof goals.inserting_keeps_the_others(state, old current, task, current.nodes, methods, apply)
}

// Whether each of a plan's remaining actions is accepted when its turn comes.
pub spec fn works<State: Owned + Copy, Task: Owned + Copy + Shown, Action: Owned + Copy + Shown>(
  state: State,
  current: Plan<Task, Action>,
  apply: Apply<State, Action>,
) -> Bool {
  domain.replay(state, plans.to_do(current.nodes), apply) is not none
}
