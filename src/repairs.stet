// Decides which parts of a broken plan may be planned again.
//
// A repair is an ordinary search that starts by following the old plan. As it enters a task, it
// notes that replanning that task is an alternative. So when an action is refused, backtracking
// replans the smallest task around it, and then each wider one.
//
// That doesn't go back into the tasks that it has got through, so it can miss a repair. As a last
// resort it keeps what has been done, and plans everything else afresh.

import ./domain { Apply, KeyOf, Methods }
import ./goals { finishes, is_restart_point, next_action, redoes }
import ./old_plans { OldNode, Progress, is_well_noted, nodes_of, skip_no_action }
import ./plans { Node, Plan }
import ./purposes { Scope }
import ./search { Search }
import ./traces { NoPlan }

// Returns a replacement for a plan whose first refused action is at `broken`. Finished tasks are
// left out, so nothing can start them again.
pub fn replan<State: Owned + Copy, Task: Owned + Copy + Shown, Action: Owned + Copy + Shown>(
  state: State,
  current: Plan<Task, Action>,
  broken: Size,
  methods: Methods<State, Task, Action>,
  apply: Apply<State, Action>,
  budget: Size,
) -> Plan<Task, Action> fails NoPlan<Task, Action> {
  claim if succeeds { redoes(state, current, result.nodes, methods, apply) }
  claim if fails :exhausted(_) {
    every kept: Size {
      every plan: List<Node<Task, Action>> {
        not finishes(state, current, kept, plan, methods, apply)
      }
    }
  }

  PreparedRepair { search, working, is_under_way } = prepare(state, current, broken)
  prove every kept: Size {
    every plan: List<Node<Task, Action>> {
      if finishes(state, current, kept, plan, methods, apply) {
        search.will_try(plan, methods, apply)
      }
    }
  } by {
    prove search.is_waiting(search.last_resort(kept))
  }

  plans.of(search.run(methods, apply, budget, free_steps: working), is_under_way)
}

// The same, by a search that remembers where it has been.
pub fn replan_with_memory<State: Owned + Copy, Task: Owned + Copy + Shown + Key, Action: Owned + Copy + Shown + Key, StateKey: Owned + Copy + Key>(
  state: State,
  current: Plan<Task, Action>,
  broken: Size,
  methods: Methods<State, Task, Action>,
  apply: Apply<State, Action>,
  key: KeyOf<State, StateKey>,
  budget: Size,
) -> Plan<Task, Action> fails NoPlan<Task, Action> {
  claim if succeeds { redoes(state, current, result.nodes, methods, apply) }

  PreparedRepair { search, working, is_under_way } = prepare(state, current, broken)
  plans.of(search.run_with_memory(methods, apply, key, budget, free_steps: working), is_under_way)
}

// `working` is how many nodes come before the refused action.
data PreparedRepair<State: Owned + Copy, Task: Owned + Copy + Shown, Action: Owned + Copy + Shown> {
  search: Search<State, Task, Action>,
  working: Size,
  is_under_way: Bool,
}

fn prepare<State: Owned + Copy, Task: Owned + Copy + Shown, Action: Owned + Copy + Shown>(
  state: State,
  current: Plan<Task, Action>,
  broken: Size,
) -> PreparedRepair<State, Task, Action> {
  Progress { finished, is_under_way } = old_plans.progress(current)
  working = broken - finished
  old_nodes = old_plans.note(current.nodes[finished..])
  scopes = list_scopes(old_nodes, working, is_under_way)
  last_resorts: List<Size> = if is_under_way { restart_points(old_nodes) } else { [0] }
  search = Search<State, Task, Action>.new(state, [], :repairing(scopes), old_nodes, last_resorts)
  PreparedRepair { search, working, is_under_way }
}

// Returns the scopes that start at each node, widest first. `is_under_way` is about the first task.
fn list_scopes<Task: Owned + Copy, Action: Owned + Copy>(
  old_nodes: [OldNode<Task, Action>],
  broken: Size,
  is_under_way: Bool,
) -> List<List<Scope>> {
  require broken < old_nodes.size

  var scopes = List.filled(old_nodes.size, List<Scope>())
  for at, each in old_nodes {
    if each.node.kind is :task(_, _) {
      is_lasting = at < broken < each.end or (at == 0 and is_under_way)
      scopes[at].push(if is_lasting { :lasting_task } else { :task })
    }
  }

  // Past a top-level task, the repair widens to all those that haven't been started. Starting over
  // on one that's under way could repeat its actions, so for another's sake that comes later.
  second = old_nodes[0].end
  if is_under_way and second < old_nodes.size and old_nodes[second].end < old_nodes.size {
    scopes[second].insert(0, :rest)
  }

  // The last resort would only repeat this.
  if not is_under_way and second == old_nodes.size { scopes[0].clear() }
  scopes
}

// Returns the positions from which everything can be planned afresh without skipping an action or
// restarting a finished task: the tasks around the next action, and what's between it and the last
// action that was done.
fn restart_points<Task: Owned + Copy, Action: Owned + Copy>(
  old_nodes: [OldNode<Task, Action>],
) -> List<Size> {
  proved require is_well_noted(old_nodes)
  claim skip_no_action(result, old_nodes)
  claim every at in 0..old_nodes.size {
    result.has(at) == is_restart_point(nodes_of(old_nodes), at)
  }

  next = old_nodes.find_where(each => each.node.kind is :action(_)) else panic("one was refused")
  last_done = old_nodes[..next].find_last_where(each => each.node.kind is :done(_)) else -1
  prove next == next_action(nodes_of(old_nodes))

  var points = List<Size>()
  for at in 0..next + 1 {
    invariant skip_no_action(points, old_nodes) and every point in points { point < at }

    if at > last_done or old_nodes[at].end > next { points.push(at) }
  }

  points
}
